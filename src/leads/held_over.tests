// Leads that are held past the month's end, and what they do to the next month.
import time
import ./agents { Absence, AbsenceKind, Name }
import ./dealer { InquiryError }
import ./logbook { Obstacle }
import ./plans { Handover, Hold, Plan }
import ./report { Report, deal_month }
import ./samples {
  asking_at, credits, from_kim, handovers, night_of, office, office_hours, office_with_kim, on,
  reasons, share,
}

// February 1 is a Monday.
fn in_february(day: Int, hour: Int) -> Moment { on(31 + day, hour) }

// This copies what README.md says to.
fn february_after(january: Report, plan: Plan) -> Plan {
  Plan {
    ..plan,
    month: time.YearMonth { year: 2027, month: 2 },
    buyers: Map.of(january.buyers.entry_list(), entry => (Name(entry.key), Name(entry.value))),
    held_over: january.held_over,
  }
}

test "the last night's inquiries are held until the 1st" {
  month = deal_month(office(), night_of(31))
  opens = in_february(1, 9)
  expect handovers(month) == [("Ana", opens), ("Ben", opens), ("Ana", opens), ("Ben", opens)]
  expect credits(month) == [0, 0]
  expect month.held_over == ["Ana", "Ben", "Ana", "Ben"].map(agent => Handover { agent, at: opens })
}

test "with no hold, the last night's inquiries are unassigned and credited" {
  month = deal_month(Plan { ..office(), hold: Hold {} }, night_of(31))
  expect reasons(month) == List.filled(4, Obstacle.off_hours) and credits(month) == [500, 500]
  expect month.held_over.is_empty()
}

test "at the month's end, a buyer still waits no longer than the plan's hours" {
  month = deal_month(office(), asking_at([on(30, 9) - each(1m, 1us), on(30, 9)]))
  expect handovers(month) == [("Ana", in_february(1, 9))]
  expect month.assignments[0].inquiry.id == "q1" and reasons(month) == [:off_hours]
}

test "a longer hold spans the last weekend" {
  month = deal_month(Plan { ..office(), hold: Hold { hours: 168 } }, asking_at([on(29, 18)]))
  expect handovers(month) == [("Ana", in_february(1, 9))]
}

test "a returning buyer waits for their agent into the next month" {
  month = deal_month(office_with_kim(), [from_kim(0, on(31, 20))])
  expect handovers(month) == [("Ana", in_february(1, 9))] and month.assignments[0].is_kept
  expect month.buyers["kim"] == "Ana"
}

test "a lead that's held over isn't in the next month's report or statements" {
  january = deal_month(office_with_kim(), [from_kim(0, on(31, 20))])
  month = deal_month(february_after(january, office_with_kim()), [from_kim(1, in_february(2, 10))])
  expect handovers(month) == [("Ana", none)] and month.assignments[0].is_kept
  expect month.unassigned.is_empty() and month.held_over.is_empty()
  tally = month.statements[0].grades[0]
  expect tally.received == 1 and tally.earned == 0.5
}

fn away_on_the_first(kind: AbsenceKind, until: Moment) -> Report {
  var plan = office()
  plan.agents["Ana"].absences = [Absence { kind, from: in_february(1, 0), until }]
  deal_month(plan, night_of(31))
}

test "an outage after the month puts an opening off" {
  opens = in_february(1, 9)
  back = in_february(1, 10) + 30m
  expect handovers(away_on_the_first(:outage, back))
    == [("Ana", back), ("Ben", opens), ("Ana", back), ("Ben", opens)]
}

test "a pause after the month puts an opening off, and the agent still earns" {
  month = away_on_the_first(:pause, in_february(2, 0))
  expect handovers(month) == List.filled(4, (Text("Ben"), some(in_february(1, 9))))
  expect credits(month) == [500, 0]
}

test "an inquiry after the month is still refused" {
  expect deal_month(office(), asking_at([on(31, 20), in_february(1, 0)])) fails InquiryError {
    id: "q1",
    problem: :outside_month,
  }
}

// Ana has the whole neighborhood and a cap of 2, and last month left her these handovers.
fn after_december(times: [Moment]) -> Plan {
  held_over = times.map(at => Handover { agent: "Ana", at })
  var plan = Plan { ..office(), shares: [share("Ana", "East", 100)], held_over }
  plan.agents["Ana"].daily_cap = 2
  plan
}

test "a lead that's held over fills its day's cap, even before it's handed over" {
  month = deal_month(after_december([on(4, 16)]), asking_at(List.filled(4, on(4, 10))))
  expect month.assignments.map(made => made.held_until) == [none, on(5, 9), on(5, 9), on(6, 9)]
}

test "leads that are held over fill the cap with no hold too, and may be beyond a lowered one" {
  plan = Plan { ..after_december(List.filled(each(2, 3), on(4, 9))), hold: Hold {} }
  month = deal_month(plan, asking_at([on(4, 10), on(5, 10)]))
  expect reasons(month) == [:at_cap] and month.unassigned[0].inquiry.at == on(4, 10)
}

test "a lead that's held over is counted on its day by this month's clocks" {
  var plan = Plan { ..after_december([on(5, 1), on(5, 2)]), time_zone: "America/Chicago" }
  plan.agents["Ana"].hours = none
  expect handovers(deal_month(plan, asking_at([on(4, 12)]))) == [("Ana", on(5, 6))]
}

test "leads that are held over change nothing else" {
  var plan = Plan { ..office(), former_agents: ["Dee"] }
  plan.agents["Ben"].daily_cap = 2
  held_over = List.filled(
    3,
    each(
      Handover { agent: "Ana", at: on(5, 9) },       // She has no cap.
      Handover { agent: "Ben", at: on(5 - 31, 9) },  // This was left in the plan from December.
      Handover { agent: "Dee", at: on(5, 9) },
    ),
  )
  expect deal_month(Plan { ..plan, held_over }, night_of(4)) == deal_month(plan, night_of(4))
}

test "two months' leads share the caps of the second one's first days" {
  var plan = Plan { ..office(), shares: [share("Ana", "East", 100)] }
  plan.agents["Ana"].daily_cap = 3
  january = deal_month(plan, night_of(31))
  expect january.assignments.map(made => made.held_until)
    == [in_february(1, 9), in_february(1, 9), in_february(1, 9), in_february(2, 9)]

  month = deal_month(february_after(january, plan), asking_at(List.filled(3, in_february(1, 10))))
  expect month.assignments.map(made => made.held_until)
    == [in_february(2, 9), in_february(2, 9), in_february(3, 9)]
}

test "a held lead stands, whatever next month's plan says of its agent" {
  january = deal_month(office(), night_of(31))
  var plan = february_after(january, office())
  match each(0..4) {
    0 => plan.agents["Ana"].absences = [
      Absence { kind: :pause, from: in_february(1, 0), until: in_february(15, 0) },
    ]
    1 => plan.agents["Ana"].hours = [office_hours(from: "12:00")]
    2 => plan.agents["Ana"].daily_cap = 0
    else => {
      _ = plan.agents.swap_remove("Ana")
      plan.shares.retain(bought => bought.agent != "Ana")
      plan.former_agents = ["Ana"]
    }
  }

  // The plan is accepted, and her two leads are neither dealt again nor flagged.
  expect plan.held_over.count(lead => lead.agent == "Ana") == 2
  month = deal_month(plan, [])
  expect month.assignments.is_empty() and month.unassigned.is_empty() and month.held_over.is_empty()
}
