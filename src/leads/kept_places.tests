// A capped agent's last place of the day is kept for a better lead.
import ./agents { Absence, Weekday }
import ./dealer { Dealer }
import ./logbook { Inquiry }
import ./plans { Handover, Hold, Leads, Plan, Share }
import ./report { Report, deal_month }
import ./samples {
  credits, deal_many, from_kim, halves, hourly, inquiry, noon, plan_with, share, shift, simple_plan,
}

// Ana has 50% and a cap of 2. She has one place left on the 5th, and is as far behind on hot leads
// as this many unassigned ones put her.
fn with_one_place_left(take plan: Plan, missed: Int) -> Dealer {
  plan.agents["Ana"].daily_cap = 2
  plan.held_over.push(Handover { agent: "Ana", at: noon(5) })
  var dealer = Dealer.new(plan)
  for number in 0..missed {
    _ = dealer.deal(Inquiry { ..inquiry(number, noon(4)), language: "vi" })
  }

  dealer
}

test "a last place is kept only from a poorer lead, by a share that's a whole lead behind" {
  (missed, grade, cold_points, expected) = each(
    (1, "cold", 1, "ABBB"),
    (2, "cold", 1, "BBBB"),
    (2, "cold", 5, "ABBB"),
    (2, "hot", 1, "ABBB"),
  )
  var plan = halves()
  plan.grades["cold"] = cold_points
  var dealer = with_one_place_left(plan, missed)
  expect deal_many(edit dealer, 4, at: noon(5), grade: grade) == expected
}

test "if every share keeps its last place, the ranking decides" {
  var plan = plan_with([share("Ben", "East", 40), share("Ana", "East", 50)])
  plan.agents["Ben"].daily_cap = 2
  plan.held_over = [Handover { agent: "Ben", at: noon(5) }]
  var dealer = with_one_place_left(plan, missed: 3)
  expect deal_many(edit dealer, 3, at: noon(5), grade: "cold") == "AB-"
}

test "a returning buyer takes a place that would be kept" {
  var dealer =
    with_one_place_left(Plan { ..halves(), buyers: Map.of_pairs([("kim", "Ana")]) }, missed: 2)
  expect dealer.deal(Inquiry { ..from_kim(2, noon(5)), grade: "cold" })
    == :kept("Ana", "East", none)
}

test "a lead that the limit on bursts or a floor sends to a share takes its kept place" {
  var plan = halves()
  plan.agents["Ben"].absences = [Absence { kind: :outage, from: noon(2), until: noon(3) }]
  var dealer = with_one_place_left(plan, missed: 2)
  expect deal_many(edit dealer, 8, at: noon(5), grade: "cold") == "BBBBBBAB"
}

// Each day's five inquiries from noon are hot, and the others are cold. Ana has a cap.
fn graded_month(take plan: Plan, daily_cap: Int) -> Report {
  plan.grades = Map.of_pairs([("hot", 5), ("cold", 1)])
  plan.agents["Ana"].daily_cap = daily_cap
  var inquiries = hourly(744)
  for number in 0..744 {
    if not (12 <= number % 24 <= 16) { inquiries[number].grade = "cold" }
  }

  deal_month(plan, inquiries)
}

fn anas_hot_and_cold(month: Report) -> List<Leads> {
  month.statements[0].grades.map(tally => Leads(tally.received))
}

test "an agent whose cap would fill with the morning's cold leads keeps a place for a hot one" {
  month = graded_month(simple_plan([20, 80]), daily_cap: 3)
  expect anas_hot_and_cold(month) == [30, 63] and credits(month)[0] == 43.84
}

test "no place is kept of a cap of 1, or from a lead that nobody else can take" {
  expect anas_hot_and_cold(graded_month(simple_plan([20, 80]), daily_cap: 1)) == [0, 31]
  expect anas_hot_and_cold(graded_month(simple_plan([20]), daily_cap: 3)) == [0, 93]
}

test "a place is kept from the night's held leads too" {
  plan = Plan {
    ..simple_plan([30, 30], [shift(Weekday.all, "09:00", "18:00")]),
    hold: Hold { hours: 48 },
  }

  expect anas_hot_and_cold(graded_month(plan, daily_cap: 8)) == [31, 223]
}

test "an agent's other share can take the place that one of them kept" {
  var plan = simple_plan([50, 50])
  plan.grades = Map.of_pairs([("hot", 5), ("cold", 1)])
  plan.neighborhoods["West"] = ["west"]
  plan.shares += plan.shares.map(bought => Share { ..bought, neighborhood: "West" })
  plan.agents["Ana"].daily_cap = 2
  var inquiries = hourly(7)
  for number in 0..2 { inquiries[number].language = "fr" }
  for number in 2..6 { inquiries[number].grade = "cold" }
  inquiries[5].area = "west"

  month = deal_month(plan, inquiries)
  expect month.unassigned.map(left => left.inquiry.id) == ["q0", "q1"]
  expect month.assignments.map(made => made.agent) == ["Ana", "Ben", "Ben", "Ana", "Ben"]
  expect month.assignments[3].neighborhood == "West"
}
