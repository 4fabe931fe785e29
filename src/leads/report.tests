import ./dealer { InquiryError }
import ./samples { inquiry, noon, plan_with, share }

test "inquiries are dealt in order of time, and ties in the order given" {
  var plan = plan_with([share("Ana", "East", 100)])
  plan.agents["Ana"].daily_cap = 2
  late = noon(4) + 1h
  report = deal_month(plan, [inquiry(3, late), inquiry(2, late), inquiry(1, noon(4))])
  expect report.assignments.map(assignment => assignment.inquiry.id) == ["q1", "q3"]
  expect report.unassigned == [Unassigned { inquiry: inquiry(2, late), reason: :at_cap }]
  expect report.total_credit == 333.33
}

test "an overlap that was sold twice over is credited to both buyers of it" {
  plan = plan_with([share("Ana", "East", 100), share("Ben", "West", 100)])
  inquiries = List.filled_by(10, number => Inquiry { ..inquiry(number, noon(4)), area: "middle" })
  report = deal_month(plan, inquiries)
  expect report.statements.map(statement => statement.credit) == [500, 500]
  expect report.total_credit == 1000
}

test "a month with no inquiries owes nothing" {
  report = deal_month(plan_with([share("Ana", "East", 100)]), [])
  expect report.assignments.is_empty() and report.unassigned.is_empty() and report.total_credit == 0
}

test "the report hands on every buyer's latest agent" {
  var plan = plan_with([share("Ana", "East", 100)])
  plan.buyers = Map.of_pairs([("Kim", "Ben"), ("buyer 1", "Cy")])
  plan.agents["Cy"].daily_cap = 0
  expect deal_month(plan, [inquiry(1, noon(4)), inquiry(2, noon(4))]).buyers
    == Map<Text, Text>.of_pairs([("Kim", "Ben"), ("buyer 1", "Ana"), ("buyer 2", "Ana")])
}

test "one bad inquiry fails the month" {
  expect deal_month(plan_with([]), [inquiry(1, noon(4)), inquiry(1, noon(5))]) fails InquiryError {
    id: "q1",
    problem: :repeated_id,
  }
}

test "a former agent's buyer is handed on only once they have a new agent, who then keeps them" {
  var plan = plan_with([share("Ana", "East", 50), share("Ben", "East", 50)])
  plan.buyers = Map.of_pairs([("buyer 1", "Dee"), ("buyer 2", "Dee"), ("buyer 3", "Cy")])
  plan.former_agents = ["Dee"]
  report = deal_month(plan, [
    inquiry(1, noon(4)),
    Inquiry { ..inquiry(2, noon(4)), area: "west" },
    inquiry(3, noon(4)),
    Inquiry { ..inquiry(4, noon(4)), buyer: "buyer 1" },
  ])
  expect report.assignments.map(made => "{made.agent} {made.is_kept}")
    == ["Ana false", "Cy true", "Ana true"]
  expect report.buyers == Map<Text, Text>.of_pairs([("buyer 1", "Ana"), ("buyer 3", "Cy")])
}
