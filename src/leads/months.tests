// The owner's worked examples. Each is January 2027 in UTC, with one area and one grade.
import ./accounts { Tally }
import ./agents { Absence, AbsenceKind, Agent, Weekday }
import ./logbook { Inquiry }
import ./plans { Hold, Leads, Plan }
import ./report { Report, deal_month }
import ./samples { credits, hourly, office_hours, on, shift, simple_plan, working }

fn in_two_languages(count: Int) -> List<Inquiry> {
  var inquiries = hourly(count)
  for number in 0..count {
    inquiries[number].language = if number % 2 == 0 { "en" } else { "es" }
  }

  inquiries
}

fn away_for(kind: AbsenceKind, hours: Int) -> List<Absence> {
  [Absence { kind, from: on(1, 0), until: on(1, hours) }]
}

// Counts the leads of each share's agent, from this hour on.
fn leads(month: Report, from: Int = 0) -> List<Int> {
  month.statements.map(
    statement => month.assignments.count(
      made => made.agent == statement.share.agent and made.inquiry.at >= on(1, from)
    )
  )
}

test "an agent with fewer languages isn't held back" {
  var plan = simple_plan([50, 50])
  plan.agents["Ana"].languages.push("es")
  if each(false, true) {
    plan.agents["Ben"].absences = [Absence { kind: :outage, from: on(1, -48), until: on(1, 0) }]
  }

  month = deal_month(plan, in_two_languages(300))
  expect leads(month) == [151, 149] and credits(month) == [0, 3.33]
}

test "a minute's outage holds a rival back all month, and a minute's pause doesn't" {
  (kind, expected) = each((AbsenceKind.pause, [151, 149]), (AbsenceKind.outage, [199, 101]))
  var plan = simple_plan([50, 50])
  plan.agents["Ana"].languages.push("es")
  plan.agents["Ana"].absences = [Absence { kind, from: on(1, 0) + 10m, until: on(1, 0) + 11m }]
  expect leads(deal_month(plan, in_two_languages(300))) == expected
}

test "an agent with shorter hours isn't held back" {
  var plan = simple_plan([50, 50])
  plan.agents["Ben"].hours = [shift(Weekday.all, "08:00", "20:00")]
  month = deal_month(plan, hourly(720))
  expect leads(month) == [362, 358] and credits(month) == [0, 2.78]
}

test "what's missed in an outage is caught up gradually" {
  var plan = simple_plan([50, 50])
  plan.agents["Ana"].absences = away_for(:outage, 100)
  month = deal_month(plan, hourly(300))
  expect leads(month, from: 100) == [135, 65] and credits(month) == [50, 0]
  initials = month.assignments.map(made => made.agent[..1]).join("")
  expect initials.contains("A".repeat(6)) and not initials.contains("A".repeat(7))
}

test "two outages are caught up together, and don't shut out the agent who stayed" {
  var plan = simple_plan([40, 20, 40])
  for name in ["Ana", "Cy"] { plan.agents[name].absences = away_for(:outage, 100) }
  expect leads(deal_month(plan, hourly(300)), from: 100) == [90, 21, 89]
}

test "a pause isn't won back, and the statements count whole leads" {
  var plan = simple_plan([50, 50])
  plan.agents["Ana"].absences = away_for(:pause, 100)
  month = deal_month(plan, hourly(300))
  expect leads(month, from: 100) == [100, 100] and credits(month) == [0, 0]
  expect month.statements.map(statement => statement.grades[0]) == [
    Tally { grade: "hot", points: 1, earned: 100, waived: 50, received: 100 },
    Tally { grade: "hot", points: 1, earned: 150, received: 200 },
  ]
}

test "nor is it where part of the neighborhood is unsold" {
  var plan = simple_plan([30, 30])
  plan.agents["Ana"].absences = away_for(:pause, 100)
  expect leads(deal_month(plan, hourly(300)), from: 100) == [100, 100]
}

test "those who cover a pause divide its leads by size, and keep their places" {
  var plan = simple_plan([40, 20, 40])
  plan.agents["Ana"].absences = away_for(:pause, 90)
  month = deal_month(plan, hourly(290))
  expect leads(month) == [80, 30 + 40, 60 + 80] and leads(month, from: 90) == [80, 40, 80]
}

test "an agent who covers two pauses keeps their place" {
  var plan = simple_plan([40, 20, 40])
  for name in ["Ana", "Cy"] { plan.agents[name].absences = away_for(:pause, 100) }
  expect leads(deal_month(plan, hourly(300)), from: 100) == [80, 40, 80]
}

// A pause from the month's first moment until this day begins.
fn paused_until(day: Int) -> List<Absence> { away_for(:pause, 24 * (day - 1)) }

test "when most inquiries come after hours, the rest are still divided by size" {
  month = deal_month(simple_plan([35, 65], [office_hours()]), hourly(744))
  expect leads(month) == [59, 109] and credits(month) == [270.70, 503.49]
  expect month.unassigned.size == 576
}

test "so are they when some buyers ask in a language that nobody speaks" {
  var inquiries = hourly(744)
  for number in 0..744 by 4 { inquiries[number].language = "fr" }
  expect leads(deal_month(simple_plan([10, 90]), inquiries)) == [56, 502]
}

test "the unsold part still makes up for unassigned inquiries, once nobody is owed a lead" {
  month = deal_month(simple_plan([40, 10], [shift(Weekday.all, "07:00", "21:00")]), hourly(744))
  expect leads(month) == [328, 106] and credits(month) == [0, 0]
  expect leads(deal_month(simple_plan([40, 10], [office_hours()]), hourly(744))) == [151, 17]
}

test "what went unassigned during a pause isn't made up from the agent who paused" {
  var plan = simple_plan([50, 50], [office_hours()])
  plan.agents["Ana"].absences = paused_until(15)
  expect leads(deal_month(plan, hourly(744)), from: 14 * 24) == [44, 44]
}

// Ana has 40% and is on a pause, Ben has 20% and is always there, and Cy has 40%.
fn after_pause_beside(cy: Agent, until: Int) -> Report {
  var plan = simple_plan([40, 20, 40])
  plan.agents["Ana"].absences = paused_until(until)
  plan.agents["Cy"] = cy
  deal_month(plan, hourly(744))
}

test "an agent who took what a capped rival couldn't isn't shut out after a pause" {
  month = after_pause_beside(Agent { languages: ["en"], daily_cap: 2 }, until: 22)
  expect leads(month, from: 21 * 24) == [178, 42, 20]
}

test "nor is one who took what came outside a rival's hours" {
  month = after_pause_beside(working([office_hours()]), until: 15)
  afterward = month.assignments.filter(made => made.inquiry.at >= on(15, 0))
  initials = afterward.map(made => made.agent[..1]).join("")
  expect initials.split('B').map(run => run.size).max() == 19
}

test "nor do two agents who come back from pauses take it all between them" {
  var plan = simple_plan([30, 10, 30, 30])
  for name in ["Ana", "Cy"] { plan.agents[name].absences = paused_until(15) }
  plan.agents["Di"].daily_cap = 2
  expect leads(deal_month(plan, hourly(744)), from: 14 * 24) == [174, 27, 173, 34]
}

test "a minute's pause, whoever takes it, holds nobody back from leads that they're owed" {
  var plan = simple_plan([50, 50])
  plan.agents["Ana"].languages.push("es")
  plan.agents[each("Ana", "Ben")].absences = [
    Absence { kind: :pause, from: on(1, 0) + 10m, until: on(1, 0) + 11m },
  ]
  expect leads(deal_month(plan, in_two_languages(300))) == [151, 149]
}

// Each day's five inquiries from noon are hot, and the others are cold. Ana has a cap.
fn graded_month(take plan: Plan, daily_cap: Int) -> Report {
  plan.grades = Map.of_pairs([("hot", 5), ("cold", 1)])
  plan.agents["Ana"].daily_cap = daily_cap
  var inquiries = hourly(744)
  for number in 0..744 {
    if not (12 <= number % 24 <= 16) { inquiries[number].grade = "cold" }
  }

  deal_month(plan, inquiries)
}

fn anas_hot_and_cold(month: Report) -> List<Leads> {
  month.statements[0].grades.map(tally => Leads(tally.received))
}

test "an agent whose cap would fill with the morning's cold leads keeps a place for a hot one" {
  month = graded_month(simple_plan([20, 80]), daily_cap: 3)
  expect anas_hot_and_cold(month) == [30, 63] and credits(month)[0] == 43.84
}

test "no place is kept of a cap of 1, or from a lead that nobody else can take" {
  expect anas_hot_and_cold(graded_month(simple_plan([20, 80]), daily_cap: 1)) == [0, 31]
  expect anas_hot_and_cold(graded_month(simple_plan([20]), daily_cap: 3)) == [0, 93]
}

test "a place is kept from the night's held leads too" {
  plan = Plan {
    ..simple_plan([30, 30], [shift(Weekday.all, "09:00", "18:00")]),
    hold: Hold { hours: 48 },
  }

  expect anas_hot_and_cold(graded_month(plan, daily_cap: 8)) == [31, 223]
}
