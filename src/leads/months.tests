// The owner's worked examples. Each is January 2027 in UTC, with one area and one grade.
import ./agents { Absence, AbsenceKind, Agent }
import ./report { Report, deal_month }
import ./samples {
  away_for, credits, hourly, in_two_languages, leads, office_hours, on, simple_plan, working,
}

test "a minute's outage holds a rival back all month, and a minute's pause doesn't" {
  (kind, expected) = each((AbsenceKind.pause, [151, 149]), (AbsenceKind.outage, [199, 101]))
  var plan = simple_plan([50, 50])
  plan.agents["Ana"].languages.push("es")
  plan.agents["Ana"].absences = [Absence { kind, from: on(1, 0) + 10m, until: on(1, 0) + 11m }]
  expect leads(deal_month(plan, in_two_languages(300))) == expected
}

test "what's missed in an outage is caught up gradually" {
  var plan = simple_plan([50, 50])
  plan.agents["Ana"].absences = away_for(:outage, 100)
  month = deal_month(plan, hourly(300))
  expect leads(month, from: 100) == [135, 65] and credits(month) == [50, 0]
  initials = month.assignments.map(made => made.agent[..1]).join("")
  expect initials.contains("A".repeat(6)) and not initials.contains("A".repeat(7))
}

test "two outages are caught up together, and don't shut out the agent who stayed" {
  var plan = simple_plan([40, 20, 40])
  for name in ["Ana", "Cy"] { plan.agents[name].absences = away_for(:outage, 100) }
  expect leads(deal_month(plan, hourly(300)), from: 100) == [90, 21, 89]
}

// Ana has 40% and starts the month on a pause, Ben has 20% and is always there, and Cy has 40%.
fn after_pause_beside(cy: Agent, days: Int) -> Report {
  var plan = simple_plan([40, 20, 40])
  plan.agents["Ana"].absences = away_for(:pause, 24 * days)
  plan.agents["Cy"] = cy
  deal_month(plan, hourly(744))
}

test "an agent who took what a capped rival couldn't isn't shut out after a pause" {
  month = after_pause_beside(Agent { languages: ["en"], daily_cap: 2 }, days: 21)
  expect leads(month, from: 21 * 24) == [178, 42, 20]
}

test "nor is one who took what came outside a rival's hours" {
  month = after_pause_beside(working([office_hours()]), days: 14)
  afterward = month.assignments.filter(made => made.inquiry.at >= on(15, 0))
  initials = afterward.map(made => made.agent[..1]).join("")
  expect initials.split('B').map(run => run.size).max() == 19
}

test "nor do two agents who come back from pauses take it all between them" {
  var plan = simple_plan([30, 10, 30, 30])
  for name in ["Ana", "Cy"] { plan.agents[name].absences = away_for(:pause, 14 * 24) }
  plan.agents["Di"].daily_cap = 2
  expect leads(deal_month(plan, hourly(744)), from: 14 * 24) == [174, 27, 173, 34]
}

test "a minute's pause, whoever takes it, holds nobody back from leads that they're owed" {
  var plan = simple_plan([50, 50])
  plan.agents["Ana"].languages.push("es")
  plan.agents[each("Ana", "Ben")].absences = [
    Absence { kind: :pause, from: on(1, 0) + 10m, until: on(1, 0) + 11m },
  ]
  expect leads(deal_month(plan, in_two_languages(300))) == [151, 149]
}
