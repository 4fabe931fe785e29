// The limit on bursts and the floors, in the leads that are dealt after an absence.
import ./agents { Absence, AbsenceKind, Agent, Name }
import ./dealer { Dealer }
import ./logbook { Inquiry }
import ./plans { Plan }
import ./report { Report, deal_month }
import ./samples {
  asking_at, away_for, credits, deal_many, hourly, in_two_languages, inquiry, leads, moment, noon,
  office, office_hours, on, plan_with, share, shift, simple_plan, working,
}

// Ana has 20% and Ben has 80%, and Ben takes 50 leads while she's away.
fn after_absence(kind: AbsenceKind, limit: CatchUp, anas_languages: List<Name> = ["en"]) -> Dealer {
  var plan = plan_with([share("Ana", "East", 20), share("Ben", "East", 80)])
  plan.catch_up = limit
  plan.agents["Ana"].languages = anas_languages
  plan.agents["Ana"].absences = [Absence { kind, from: noon(4), until: noon(5) }]
  var dealer = Dealer.new(plan)
  expect deal_many(edit dealer, 50) == "B".repeat(50)
  dealer
}

test "after an outage, a short burst is followed by one lead in three" {
  var dealer = after_absence(:outage, CatchUp {})
  expect deal_many(edit dealer, 15, at: noon(5)) == "AAA" + "BBA".repeat(4)
}

test "after a pause, there's nothing to catch up on" {
  var dealer = after_absence(:pause, CatchUp {})
  expect deal_many(edit dealer, 15, at: noon(5)) == "BBABB".repeat(3)
}

test "the limit delays a catch-up, and doesn't cancel it" {
  var dealer = after_absence(:outage, CatchUp {})
  _ = deal_many(edit dealer, 100, at: noon(5))
  expect dealer.accounts.map(account => account.total_deficit()) == [0, 0]
}

test "a plan can loosen the limit" {
  var dealer = after_absence(:outage, CatchUp { burst: 100 })
  expect deal_many(edit dealer, 14, at: noon(5)) == "A".repeat(13) + "B"
}

test "an agent at the limit still takes a lead that nobody else can" {
  var dealer = after_absence(:outage, CatchUp {}, anas_languages: ["en", "es"])
  expect deal_many(edit dealer, 3, at: noon(5)) == "AAA"
  expect dealer.deal(Inquiry { ..inquiry(99, noon(5)), language: "es" })
    == :dealt("Ana", "East", none)
}

test "if every eligible agent is at the limit, the one furthest behind gets the lead" {
  (missed_by_ana, expected) = each((10, "BA"), (20, "AB"))
  var plan = plan_with([
    share("Ana", "East", 20),
    share("Ben", "West", 30),
    share("Cy", "East", 80),
    share("Cy", "West", 70),
  ])
  plan.catch_up = CatchUp { factor: 1, burst: 1 }
  for (name, day) in [("Ana", 4), ("Ben", 4), ("Cy", 6)] {
    plan.agents[name].absences = [Absence { kind: :outage, from: noon(day), until: noon(day + 1) }]
  }

  var dealer = Dealer.new(plan)
  _ = deal_many(edit dealer, missed_by_ana)
  _ = deal_many(edit dealer, 10, area: "west")

  // Each of them reaches the limit against Cy, and then they meet while he's away.
  expect deal_many(edit dealer, 1, at: noon(5)) == "A"
  expect deal_many(edit dealer, 1, at: noon(5), area: "west") == "B"
  expect dealer.accounts[0].burst == 0.8 and dealer.accounts[1].burst == 0.7
  expect deal_many(edit dealer, 2, at: noon(6), area: "middle") == expected
}

test "what's missed in an outage is caught up gradually" {
  var plan = simple_plan([50, 50])
  plan.agents["Ana"].absences = away_for(:outage, 100)
  month = deal_month(plan, hourly(300))
  expect leads(month, from: 100) == [135, 65] and credits(month) == [50, 0]
  initials = month.assignments.map(made => made.agent[..1]).join("")
  expect initials.contains("A".repeat(6)) and not initials.contains("A".repeat(7))
}

test "held leads are limited if an outage ends by their agent's opening" {
  var plan = office()
  plan.agents["Ana"].absences = [Absence { kind: :outage, from: on(4, 0), until: on(5, 9) }]
  month = deal_month(plan, asking_at(List.filled(20, on(4, 10)) + List.filled(12, on(4, 20))))
  expect month.assignments.map(made => made.agent[..1]).join("") == "B".repeat(20) + "AAAAAABAABAA"
  expect month.assignments.map(made => made.held_until)
    == List<Moment?>.filled(20, none) + List.filled(12, some(on(5, 9)))
  expect credits(month) == [187.5, 0]
}

test "two agents who come back together don't take every lead between them" {
  var plan =
    plan_with([share("Ana", "East", 40), share("Ben", "East", 20), share("Cy", "East", 40)])
  kind = each(AbsenceKind.all)
  absence = Absence { kind, from: noon(4), until: noon(5) }
  for name in ["Ana", "Cy"] { plan.agents[name].absences = [absence] }
  var dealer = Dealer.new(plan)
  expect deal_many(edit dealer, 50) == "B".repeat(50)

  expect deal_many(edit dealer, 45, at: noon(5)) == match kind {
    // Ben's floor is 20 in 180, and he can fall two leads short of it.
    :outage => "AC".repeat(9) + "BACACACAC".repeat(3)
    :pause => "ACBAC".repeat(9)
  }
}

test "an agent who bought all of an oversold area doesn't take every lead when she's back" {
  var plan = plan_with([share("Ana", "East", 100), share("Ben", "West", 50)])
  plan.agents["Ana"].absences = [Absence { kind: :outage, from: noon(4), until: noon(5) }]
  var dealer = Dealer.new(plan)
  expect deal_many(edit dealer, 30, area: "middle") == "B".repeat(30)
  expect deal_many(edit dealer, 25, at: noon(5), area: "middle")
    == "A".repeat(10) + "BAAAA".repeat(3)
}

test "two outages are caught up together, and don't shut out the agent who stayed" {
  var plan = simple_plan([40, 20, 40])
  for name in ["Ana", "Cy"] { plan.agents[name].absences = away_for(:outage, 100) }
  expect leads(deal_month(plan, hourly(300)), from: 100) == [90, 21, 89]
}

test "until someone is back from an absence, an agent who's ahead has no floor" {
  var plan =
    plan_with([share("Ana", "West", 40), share("Ben", "East", 20), share("Cy", "West", 40)])
  plan.agents["Ana"].absences = [
    Absence { kind: each(AbsenceKind.all), from: noon(5), until: noon(6) },
  ]
  var dealer = Dealer.new(plan)
  expect deal_many(edit dealer, 30) == "B".repeat(30)
  expect deal_many(edit dealer, 30, area: "middle") == "AC".repeat(15)
}

test "only an absence that ended after the month's first moment, by the plan's clocks, sets a limit" {
  (time_zone, first_moment) = each(
    ("America/Chicago", moment("2027-01-01T00:00:00-06:00")),
    ("Asia/Tokyo", moment("2027-01-01T00:00:00+09:00")),
  )
  (kind, until, expected) = each(
    (AbsenceKind.outage, first_moment, "BBBBBBBB"),
    (AbsenceKind.pause, first_moment, "BBBBBBBB"),
    (AbsenceKind.outage, first_moment + 1ms, "BBBBBBAB"),
    (AbsenceKind.pause, first_moment + 1ms, "BBBBBBBA"),  // Ben is owed the first of these.
  )
  var plan = Plan { ..plan_with([share("Ana", "West", 50), share("Ben", "East", 50)]), time_zone }
  plan.agents["Ana"].absences = [Absence { kind, from: until - 24h, until }]
  var dealer = Dealer.new(plan)
  expect deal_many(edit dealer, 20, area: "west") == "A".repeat(20)
  expect deal_many(edit dealer, 8, area: "middle") == expected
}

// Ana and Ben are rivals in the middle, and Cy, who's back from an outage, only works on Mondays.
fn beside_cy() -> Dealer {
  var plan =
    plan_with([share("Ana", "West", 40), share("Ben", "East", 40), share("Cy", "East", 20)])
  plan.agents["Cy"].hours = [shift([:mon], "00:00", "00:00")]
  plan.agents["Cy"].absences = [Absence { kind: :outage, from: noon(2), until: noon(3) }]
  plan.catch_up.factor = 1
  var dealer = Dealer.new(plan)
  expect deal_many(edit dealer, 30, area: "west") == "A".repeat(30)
  dealer
}

test "a lead that the agent who's back can't take isn't limited, and changes no burst" {
  var dealer = beside_cy()
  expect deal_many(edit dealer, 5, at: noon(4), area: "middle") == "BCBCB"
  bursts = dealer.accounts.map(account => account.burst)
  expect bursts == [0, 1, 1.2] and dealer.accounts[0].drought == 2
  expect deal_many(edit dealer, 10, at: noon(5), area: "middle") == "B".repeat(10)
  expect dealer.accounts.map(account => account.burst) == bursts
}

test "a lead that isn't limited still makes up for one that a share was short of its floor" {
  var dealer = beside_cy()
  expect deal_many(edit dealer, 5, at: noon(4), area: "middle") == "BCBCB"
  if each(false, true) {
    expect deal_many(edit dealer, 1, at: noon(5), area: "west") == "A"
    expect deal_many(edit dealer, 1, at: noon(11), area: "middle") == "B"
  } else {
    expect deal_many(edit dealer, 1, at: noon(11), area: "middle") == "A"
  }
}

test "a minute's outage holds a rival back all month, and a minute's pause doesn't" {
  (kind, expected) = each((AbsenceKind.pause, [151, 149]), (AbsenceKind.outage, [199, 101]))
  var plan = simple_plan([50, 50])
  plan.agents["Ana"].languages.push("es")
  plan.agents["Ana"].absences = [Absence { kind, from: on(1, 0) + 10m, until: on(1, 0) + 11m }]
  expect leads(deal_month(plan, in_two_languages(300))) == expected
}

test "a minute's pause, whoever takes it, holds nobody back from leads that they're owed" {
  var plan = simple_plan([50, 50])
  plan.agents["Ana"].languages.push("es")
  plan.agents[each("Ana", "Ben")].absences = [
    Absence { kind: :pause, from: on(1, 0) + 10m, until: on(1, 0) + 11m },
  ]
  expect leads(deal_month(plan, in_two_languages(300))) == [151, 149]
}

// Ana has 40% and starts the month on a pause, Ben has 20% and is always there, and Cy has 40%.
fn after_pause_beside(cy: Agent, days: Int) -> Report {
  var plan = simple_plan([40, 20, 40])
  plan.agents["Ana"].absences = away_for(:pause, 24 * days)
  plan.agents["Cy"] = cy
  deal_month(plan, hourly(744))
}

test "an agent who took what a capped rival couldn't isn't shut out after a pause" {
  month = after_pause_beside(Agent { languages: ["en"], daily_cap: 2 }, days: 21)
  expect leads(month, from: 21 * 24) == [178, 42, 20]
}

test "an agent who took what came outside a rival's hours isn't shut out after a pause" {
  month = after_pause_beside(working([office_hours()]), days: 14)
  afterward = month.assignments.filter(made => made.inquiry.at >= on(15, 0))
  initials = afterward.map(made => made.agent[..1]).join("")
  expect initials.split('B').map(run => run.size).max() == 19
}

test "two agents who come back from pauses don't take every lead between them" {
  var plan = simple_plan([30, 10, 30, 30])
  for name in ["Ana", "Cy"] { plan.agents[name].absences = away_for(:pause, 14 * 24) }
  plan.agents["Di"].daily_cap = 2
  expect leads(deal_month(plan, hourly(744)), from: 14 * 24) == [174, 27, 173, 34]
}

test "an outage that lies wholly inside a pause still holds a rival back all month" {
  var plan = simple_plan([50, 50])
  plan.agents["Ana"].languages.push("es")
  plan.agents["Ana"].absences = [
    Absence { kind: :pause, from: on(1, 0) + 10m, until: on(1, 0) + 20m },
    Absence { kind: :outage, from: on(1, 0) + 12m, until: on(1, 0) + 13m },
  ]
  month = deal_month(plan, in_two_languages(300))
  expect leads(month) == [199, 101] and credits(month) == [0, 163.33]
}
