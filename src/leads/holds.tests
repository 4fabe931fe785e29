// Leads that are held until an agent's opening.
import ./agents { Absence, AbsenceKind }
import ./logbook { Inquiry, Obstacle }
import ./plans { Hold, Plan }
import ./report { Report, deal_month }
import ./samples {
  asking_at, credits, handovers, inquiry, night_of, office, office_hours, on, reasons, share,
}

fn with_early_ana(hold: Hold) -> Plan {
  var plan = Plan { ..office(), hold }
  plan.agents["Ana"].hours = [office_hours(from: "08:00")]
  plan
}

test "agents who open within the grace share the night's inquiries" {
  month = deal_month(with_early_ana(Hold { hours: 48, grace: each(1, 2) }), night_of(4))
  expect handovers(month)
    == [("Ana", on(5, 8)), ("Ben", on(5, 9)), ("Ana", on(5, 8)), ("Ben", on(5, 9))]
  expect month.total_credit == 0
}

test "with no grace, whoever opens first gets them all" {
  month = deal_month(with_early_ana(Hold { hours: 48, grace: 0 }), night_of(4))
  expect handovers(month) == List.filled(4, (Text("Ana"), some(on(5, 8))))
  expect credits(month) == [0, 500]
}

test "by default, nothing is held" {
  month = deal_month(with_early_ana(Hold {}), night_of(4))
  expect reasons(month) == List.filled(4, Obstacle.off_hours)
}

test "there's no grace while anyone can take a lead at once" {
  month = deal_month(with_early_ana(Hold { hours: 48 }), asking_at([on(4, 20), on(5, 8) + 30m]))
  expect handovers(month) == [("Ana", on(5, 8)), ("Ana", none)]
}

test "a buyer waits up to the plan's hours, and no longer" {
  month = deal_month(office(), asking_at([on(9, 9) - each(1m, 1us), on(9, 9)]))
  expect handovers(month) == [("Ana", on(11, 9))] and month.assignments[0].inquiry.id == "q1"
  expect reasons(month) == [:off_hours]
}

test "the grace doesn't stretch the plan's hours" {
  month = deal_month(with_early_ana(Hold { hours: 12 }), asking_at([on(4, 20), on(4, 20)]))
  expect handovers(month) == [("Ana", on(5, 8)), ("Ana", on(5, 8))]
}

test "the grace runs from the soonest opening of those who speak the language" {
  var plan = with_early_ana(Hold { hours: 48, grace: 0 })
  plan.agents["Ben"].languages.push("es")
  month = deal_month(plan, [Inquiry { ..inquiry(0, on(4, 20)), language: "es" }])
  expect handovers(month) == [("Ben", on(5, 9))]
}

test "held leads fill the caps of later days, ahead of later inquiries" {
  var plan = Plan { ..office(), shares: [share("Ana", "East", 100)] }
  plan.agents["Ana"].daily_cap = 2
  month = deal_month(plan, asking_at(List.filled_by(7, hour => on(4, 10 + hour)) + [on(5, 10)]))
  expect month.assignments.map(made => made.held_until)
    == [none, none, on(5, 9), on(5, 9), on(6, 9), on(6, 9), on(7, 9)]
  expect reasons(month) == [:at_cap] and month.unassigned[0].inquiry.at == on(4, 16)
  expect credits(month) == [125]
}

fn after_night_away(kind: AbsenceKind) -> Report {
  var plan = office()
  plan.agents["Ana"].absences = [Absence { kind, from: on(4, 18), until: on(5, 10) + 30m }]
  deal_month(plan, night_of(4))
}

test "an outage puts an opening off" {
  back = on(5, 10) + 30m
  expect handovers(after_night_away(:outage))
    == [("Ana", back), ("Ben", on(5, 9)), ("Ana", back), ("Ben", on(5, 9))]
}

test "an agent on a pause has no opening, and earns nothing" {
  month = after_night_away(:pause)
  expect handovers(month) == List.filled(4, (Text("Ben"), some(on(5, 9))))
  expect month.statements[0].grades[0].earned == 0
}
