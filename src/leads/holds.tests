// Held leads. A test that's named for a case is one of the owner's worked examples.
import time
import ./agents { Absence, AbsenceKind, Name }
import ./dealer { Dealer, InquiryError }
import ./logbook { Inquiry, Obstacle }
import ./plans { Handover, Hold, Plan }
import ./report { Report, deal_month }
import ./samples { asking_at, credits, from_kim, inquiry, office, office_hours, on, share }

// Lists each lead's agent, and when it's held until.
fn handovers(month: Report) -> List<(Text, Moment?)> {
  month.assignments.map(made => (made.agent, made.held_until))
}

fn the_four_inquiries() -> List<Inquiry> { asking_at([20, 21, 22, 23].map(hour => on(4, hour))) }

fn reasons(month: Report) -> List<Obstacle> { month.unassigned.map(left => left.reason) }

fn with_early_ana(hold: Hold) -> Plan {
  var plan = Plan { ..office(), hold }
  plan.agents["Ana"].hours = [office_hours(from: "08:00")]
  plan
}

test "case 1: agents who open within the grace share the night's inquiries" {
  month = deal_month(with_early_ana(Hold { hours: 48, grace: each(1, 2) }), the_four_inquiries())
  expect handovers(month)
    == [("Ana", on(5, 8)), ("Ben", on(5, 9)), ("Ana", on(5, 8)), ("Ben", on(5, 9))]
  expect month.total_credit == 0
}

test "case 1: with no grace, whoever opens first gets them all" {
  month = deal_month(with_early_ana(Hold { hours: 48, grace: 0 }), the_four_inquiries())
  expect handovers(month) == List.filled(4, (Text("Ana"), some(on(5, 8))))
  expect credits(month) == [0, 500]
}

test "case 1: by default, nothing is held" {
  month = deal_month(with_early_ana(Hold {}), the_four_inquiries())
  expect reasons(month) == List.filled(4, Obstacle.off_hours)
}

test "case 1: there's no grace while anyone can take a lead at once" {
  month = deal_month(with_early_ana(Hold { hours: 48 }), asking_at([on(4, 20), on(5, 8) + 30m]))
  expect handovers(month) == [("Ana", on(5, 8)), ("Ana", none)]
}

test "case 2: a buyer waits up to the plan's hours, and no longer" {
  month = deal_month(office(), asking_at([on(9, 9) - each(1m, 1us), on(9, 9)]))
  expect handovers(month) == [("Ana", on(11, 9))] and month.assignments[0].inquiry.id == "q1"
  expect reasons(month) == [:off_hours]
}

test "the grace doesn't stretch the plan's hours" {
  month = deal_month(with_early_ana(Hold { hours: 12 }), asking_at([on(4, 20), on(4, 20)]))
  expect handovers(month) == [("Ana", on(5, 8)), ("Ana", on(5, 8))]
}

test "the grace runs from the soonest opening of those who speak the language" {
  var plan = with_early_ana(Hold { hours: 48, grace: 0 })
  plan.agents["Ben"].languages.push("es")
  month = deal_month(plan, [Inquiry { ..inquiry(0, on(4, 20)), language: "es" }])
  expect handovers(month) == [("Ben", on(5, 9))]
}

test "case 3: held leads fill the caps of later days, ahead of later inquiries" {
  var plan = Plan { ..office(), shares: [share("Ana", "East", 100)] }
  plan.agents["Ana"].daily_cap = 2
  month = deal_month(plan, asking_at(List.filled_by(7, hour => on(4, 10 + hour)) + [on(5, 10)]))
  expect month.assignments.map(made => made.held_until)
    == [none, none, on(5, 9), on(5, 9), on(6, 9), on(6, 9), on(7, 9)]
  expect reasons(month) == [:at_cap] and month.unassigned[0].inquiry.at == on(4, 16)
  expect credits(month) == [125]
}

// Ben is always available, and Kim is Ana's buyer.
fn with_kim() -> Plan {
  var plan = Plan { ..office(), buyers: Map.of_pairs([("kim", "Ana")]) }
  plan.agents["Ben"].hours = none
  plan
}

test "case 4: a returning buyer waits for their agent, though another is available" {
  month = deal_month(with_kim(), [from_kim(0, on(4, 20)), inquiry(1, on(4, 21))])
  expect handovers(month) == [("Ana", on(5, 9)), ("Ben", none)] and month.assignments[0].is_kept
  expect month.buyers["kim"] == "Ana"
}

test "case 4: a returning buyer moves on if their agent opens too late" {
  plan = Plan { ..with_kim(), hold: Hold { hours: 12 } }
  month = deal_month(plan, [from_kim(0, on(4, 20)), inquiry(1, on(4, 21))])
  expect handovers(month) == [("Ben", none), ("Ben", none)] and month.buyers["kim"] == "Ben"
}

test "case 4: a buyer is their agent's while the lead is still held" {
  month = deal_month(office(), [from_kim(0, on(4, 20)), from_kim(1, on(4, 21))])
  expect handovers(month) == [("Ana", on(5, 9)), ("Ana", on(5, 9))]
  expect month.assignments.map(made => made.is_kept) == [false, true]
}

test "a returning buyer waits out an outage or a later pause, but not a pause that has begun" {
  (kind, from, expected) = each<(AbsenceKind, Moment, (Text, Moment?))>(
    (:outage, on(4, 20), ("Ana", on(5, 11))),
    (:pause, on(4, 20) + 1us, ("Ana", on(5, 11))),
    (:pause, on(4, 20), ("Ben", none)),
  )
  var plan = with_kim()
  plan.agents["Ana"].absences = [Absence { kind, from, until: on(5, 11) }]
  expect handovers(deal_month(plan, [from_kim(0, on(4, 20))])) == [expected]
}

test "a dealer says at once when a returning buyer is handed over, and counts that day's cap" {
  var plan = with_kim()
  plan.agents["Ana"].daily_cap = 1
  var dealer = Dealer.new(plan)
  expect dealer.deal(from_kim(0, on(4, 10))) == :kept("Ana", "East", none)
  expect dealer.deal(from_kim(1, on(4, 11))) == :kept("Ana", "East", on(5, 9))
  expect dealer.deal(from_kim(2, on(5, 10))) == :kept("Ana", "East", on(6, 9))
}

fn after_night_away(kind: AbsenceKind) -> Report {
  var plan = office()
  plan.agents["Ana"].absences = [Absence { kind, from: on(4, 18), until: on(5, 10) + 30m }]
  deal_month(plan, the_four_inquiries())
}

test "case 5: an outage puts an opening off" {
  back = on(5, 10) + 30m
  expect handovers(after_night_away(:outage))
    == [("Ana", back), ("Ben", on(5, 9)), ("Ana", back), ("Ben", on(5, 9))]
}

test "case 5: an agent on a pause has no opening, and earns nothing" {
  month = after_night_away(:pause)
  expect handovers(month) == List.filled(4, (Text("Ben"), some(on(5, 9))))
  expect month.statements[0].grades[0].earned == 0
}

// Ana has the whole neighborhood and a cap of 2, and last month left her these handovers.
fn after_december(times: [Moment]) -> Plan {
  held_over = times.map(at => Handover { agent: "Ana", at })
  var plan = Plan { ..office(), shares: [share("Ana", "East", 100)], held_over }
  plan.agents["Ana"].daily_cap = 2
  plan
}

test "a lead that's held over fills its day's cap, even before it's handed over" {
  month = deal_month(after_december([on(4, 16)]), asking_at(List.filled(4, on(4, 10))))
  expect month.assignments.map(made => made.held_until) == [none, on(5, 9), on(5, 9), on(6, 9)]
}

test "leads that are held over fill the cap with no hold too, and may be beyond a lowered one" {
  plan = Plan { ..after_december(List.filled(each(2, 3), on(4, 9))), hold: Hold {} }
  month = deal_month(plan, asking_at([on(4, 10), on(5, 10)]))
  expect reasons(month) == [:at_cap] and month.unassigned[0].inquiry.at == on(4, 10)
}

test "a lead that's held over is counted on its day by this month's clocks" {
  var plan = Plan { ..after_december([on(5, 1), on(5, 2)]), time_zone: "America/Chicago" }
  plan.agents["Ana"].hours = none
  expect handovers(deal_month(plan, asking_at([on(4, 12)]))) == [("Ana", on(5, 6))]
}

test "leads that are held over change nothing else" {
  var plan = Plan { ..office(), former_agents: ["Dee"] }
  plan.agents["Ben"].daily_cap = 2
  held_over = List.filled(
    3,
    each(
      Handover { agent: "Ana", at: on(5, 9) },       // She has no cap.
      Handover { agent: "Ben", at: on(5 - 31, 9) },  // This was left in the plan from December.
      Handover { agent: "Dee", at: on(5, 9) },
    ),
  )
  expect deal_month(Plan { ..plan, held_over }, the_four_inquiries())
    == deal_month(plan, the_four_inquiries())
}

// From here on, the cases are the owner's for the end of the month. February 1 is a Monday.
fn in_february(day: Int, hour: Int) -> Moment { on(31 + day, hour) }

fn the_last_night() -> List<Inquiry> { asking_at([20, 21, 22, 23].map(hour => on(31, hour))) }

// This copies what README.md says to.
fn february_after(january: Report, plan: Plan) -> Plan {
  Plan {
    ..plan,
    month: time.YearMonth { year: 2027, month: 2 },
    buyers: Map.of(january.buyers.entry_list(), entry => (Name(entry.key), Name(entry.value))),
    held_over: january.held_over,
  }
}

test "month's end, case 1: the last night's inquiries are held until the 1st" {
  month = deal_month(office(), the_last_night())
  opens = in_february(1, 9)
  expect handovers(month) == [("Ana", opens), ("Ben", opens), ("Ana", opens), ("Ben", opens)]
  expect credits(month) == [0, 0]
  expect month.held_over == ["Ana", "Ben", "Ana", "Ben"].map(agent => Handover { agent, at: opens })
}

test "month's end, case 1: with no hold, they're unassigned and credited" {
  month = deal_month(Plan { ..office(), hold: Hold {} }, the_last_night())
  expect reasons(month) == List.filled(4, Obstacle.off_hours) and credits(month) == [500, 500]
  expect month.held_over.is_empty()
}

test "month's end, case 2: a buyer still waits no longer than the plan's hours" {
  month = deal_month(office(), asking_at([on(30, 9) - each(1m, 1us), on(30, 9)]))
  expect handovers(month) == [("Ana", in_february(1, 9))]
  expect month.assignments[0].inquiry.id == "q1" and reasons(month) == [:off_hours]
}

test "month's end, case 2: a longer hold spans the last weekend" {
  month = deal_month(Plan { ..office(), hold: Hold { hours: 168 } }, asking_at([on(29, 18)]))
  expect handovers(month) == [("Ana", in_february(1, 9))]
}

test "month's end, case 3: a returning buyer waits for their agent into the next month" {
  month = deal_month(with_kim(), [from_kim(0, on(31, 20))])
  expect handovers(month) == [("Ana", in_february(1, 9))] and month.assignments[0].is_kept
  expect month.buyers["kim"] == "Ana"
}

test "month's end, case 4: the lead isn't in the next month's report or statements" {
  january = deal_month(with_kim(), [from_kim(0, on(31, 20))])
  month = deal_month(february_after(january, with_kim()), [from_kim(1, in_february(2, 10))])
  expect handovers(month) == [("Ana", none)] and month.assignments[0].is_kept
  expect month.unassigned.is_empty() and month.held_over.is_empty()
  tally = month.statements[0].grades[0]
  expect tally.received == 1 and tally.earned == 0.5
}

fn away_on_the_first(kind: AbsenceKind, until: Moment) -> Report {
  var plan = office()
  plan.agents["Ana"].absences = [Absence { kind, from: in_february(1, 0), until }]
  deal_month(plan, the_last_night())
}

test "month's end, case 5: an outage after the month puts an opening off" {
  opens = in_february(1, 9)
  back = in_february(1, 10) + 30m
  expect handovers(away_on_the_first(:outage, back))
    == [("Ana", back), ("Ben", opens), ("Ana", back), ("Ben", opens)]
}

test "month's end, case 5: so does a pause that hasn't begun, and the agent still earns" {
  month = away_on_the_first(:pause, in_february(2, 0))
  expect handovers(month) == List.filled(4, (Text("Ben"), some(in_february(1, 9))))
  expect credits(month) == [500, 0]
}

test "month's end, case 7: an inquiry after the month is still refused" {
  expect deal_month(office(), asking_at([on(31, 20), in_february(1, 0)])) fails InquiryError {
    id: "q1",
    problem: :outside_month,
  }
}

test "two months' leads share the caps of the second one's first days" {
  var plan = Plan { ..office(), shares: [share("Ana", "East", 100)] }
  plan.agents["Ana"].daily_cap = 3
  january = deal_month(plan, the_last_night())
  expect january.assignments.map(made => made.held_until)
    == [in_february(1, 9), in_february(1, 9), in_february(1, 9), in_february(2, 9)]

  month = deal_month(february_after(january, plan), asking_at(List.filled(3, in_february(1, 10))))
  expect month.assignments.map(made => made.held_until)
    == [in_february(2, 9), in_february(2, 9), in_february(3, 9)]
}

test "a held lead stands, whatever next month's plan says of its agent" {
  january = deal_month(office(), the_last_night())
  var plan = february_after(january, office())
  match each(0..4) {
    0 => plan.agents["Ana"].absences = [
      Absence { kind: :pause, from: in_february(1, 0), until: in_february(15, 0) },
    ]
    1 => plan.agents["Ana"].hours = [office_hours(from: "12:00")]
    2 => plan.agents["Ana"].daily_cap = 0
    else => {
      _ = plan.agents.swap_remove("Ana")
      plan.shares.retain(bought => bought.agent != "Ana")
      plan.former_agents = ["Ana"]
    }
  }

  // The plan is accepted, and her two leads are neither dealt again nor flagged.
  expect plan.held_over.count(lead => lead.agent == "Ana") == 2
  month = deal_month(plan, [])
  expect month.assignments.is_empty() and month.unassigned.is_empty() and month.held_over.is_empty()
}
