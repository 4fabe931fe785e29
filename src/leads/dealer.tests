import ./agents { Absence }
import ./plans { CatchUp }
import ./samples { deal_many, from_kim, halves, inquiry, moment, noon, plan_with, share, shift }

// The time limits here are for `stet test --coverage`, which replays the rules at each deal.

test "a bad inquiry is refused, and changes nothing" {
  var dealer = Dealer.new(halves())
  _ = dealer.deal(inquiry(1, noon(4)))
  accounts = dealer.accounts
  expect dealer.deal(inquiry(1, noon(5))) fails InquiryError { problem: :repeated_id, .. }
  expect dealer.deal(Inquiry { ..inquiry(2, noon(4)), grade: "tepid" }) fails InquiryError {
    problem: :unknown_grade,
    ..,
  }

  for at in [
    "2027-01-01T05:59:59Z", "2027-02-01T06:00:00Z", "0000-01-01T00:00:00Z", "9999-12-31T23:59:59Z",
  ] {
    expect dealer.deal(inquiry(2, moment(at))) fails InquiryError { problem: :outside_month, .. }
  }

  expect dealer.accounts == accounts and dealer.logbook.entries.size == 1
}

test "a dealer needs a valid plan and a real time zone" {
  expect Dealer.new(plan_with([share("Zed", "East", 10)])) fails PlanError.unknown_agent("Zed")
  expect Dealer.new(Plan { ..halves(), time_zone: "Mars" }) fails PlanError.unknown_time_zone(
    "Mars"
  )
}

test "a returning buyer stays with their agent, and counts toward the share" {
  var dealer = Dealer.new(halves())
  expect dealer.deal(from_kim(0, noon(4))) == :dealt("Ana", "East", none)
  for number in 1..3 {
    expect dealer.deal(from_kim(number, noon(4))) == :kept("Ana", "East", none)
  }

  expect deal_many(edit dealer, 4) == "BBBA"
}

test "a buyer from an earlier month stays too, in any area and any language" {
  var dealer = Dealer.new(Plan { ..halves(), buyers: Map.of_pairs([("kim", "Cy")]) })
  expect dealer.deal(Inquiry { ..from_kim(0, noon(4)), language: "vi" }) == :kept("Cy", none, none)
  expect dealer.accounts.map(account => account.behind_in_all()) == [0.5, 0.5]
}

test "a buyer whose agent is at their cap moves to another, and stays there" {
  var plan = Plan { ..halves(), buyers: Map.of_pairs([("kim", "Ana")]) }
  plan.agents["Ana"].daily_cap = 1
  var dealer = Dealer.new(plan)
  expect dealer.deal(from_kim(0, noon(4))) == :kept("Ana", "East", none)
  expect dealer.deal(from_kim(1, noon(4))) == :dealt("Ben", "East", none)
  expect dealer.deal(from_kim(2, noon(5))) == :kept("Ben", "East", none)
}

test "an unassigned inquiry doesn't cost a buyer their agent" {
  var plan = plan_with([share("Ana", "East", 50)])
  plan.agents["Ana"].absences = [Absence { kind: :pause, from: noon(5), until: noon(6) }]
  var dealer = Dealer.new(plan)
  expect dealer.deal(from_kim(0, noon(4))) == :dealt("Ana", "East", none)
  expect dealer.deal(from_kim(1, noon(5))) == :unassigned(:away)
  expect dealer.deal(from_kim(2, noon(6))) == :kept("Ana", "East", none)
}

// Ana has 20% and Ben has 80%, and Ben takes 50 leads while she's away.
fn after_absence(kind: AbsenceKind, limit: CatchUp) -> Dealer {
  var plan = plan_with([share("Ana", "East", 20), share("Ben", "East", 80)])
  plan.catch_up = limit
  plan.agents["Ana"].absences = [Absence { kind, from: noon(4), until: noon(5) }]
  var dealer = Dealer.new(plan)
  expect deal_many(edit dealer, 50) == "B".repeat(50)
  dealer
}

test "after an outage, a short burst is followed by one lead in three" {
  set_time_limit(120s)
  var dealer = after_absence(:outage, CatchUp {})
  expect deal_many(edit dealer, 15, at: noon(5)) == "AAA" + "BBA".repeat(4)
}

test "after a pause, there's nothing to catch up on" {
  set_time_limit(120s)
  var dealer = after_absence(:pause, CatchUp {})
  expect deal_many(edit dealer, 15, at: noon(5)) == "BBABB".repeat(3)
}

test "the limit delays a catch-up, and doesn't cancel it" {
  set_time_limit(120s)
  var dealer = after_absence(:outage, CatchUp {})
  _ = deal_many(edit dealer, 100, at: noon(5))
  expect dealer.accounts.map(account => account.behind_in_all()) == [0, 0]
}

test "a plan can loosen the limit" {
  set_time_limit(120s)
  var dealer = after_absence(:outage, CatchUp { burst: 100 })
  expect deal_many(edit dealer, 14, at: noon(5)) == "A".repeat(13) + "B"
}

test "an agent at the limit still takes a lead that nobody else can" {
  set_time_limit(120s)
  var dealer = after_absence(:outage, CatchUp {})
  dealer.plan.agents["Ana"].languages.push("es")
  expect deal_many(edit dealer, 3, at: noon(5)) == "AAA"
  expect dealer.deal(Inquiry { ..inquiry(99, noon(5)), language: "es" })
    == :dealt("Ana", "East", none)
}

test "if every eligible agent is at the limit, the one furthest behind gets the lead" {
  set_time_limit(120s)
  (missed_by_ana, expected) = each((10, "BA"), (20, "AB"))
  var plan = plan_with([
    share("Ana", "East", 20),
    share("Ben", "West", 30),
    share("Cy", "East", 80),
    share("Cy", "West", 70),
  ])
  plan.catch_up = CatchUp { factor: 1, burst: 1 }
  for (name, day) in [("Ana", 4), ("Ben", 4), ("Cy", 6)] {
    plan.agents[name].absences = [Absence { kind: :outage, from: noon(day), until: noon(day + 1) }]
  }

  var dealer = Dealer.new(plan)
  _ = deal_many(edit dealer, missed_by_ana)
  _ = deal_many(edit dealer, 10, area: "west")

  // Each of them reaches the limit against Cy, and then they meet while he's away.
  expect deal_many(edit dealer, 1, at: noon(5)) == "A"
  expect deal_many(edit dealer, 1, at: noon(5), area: "west") == "B"
  expect dealer.accounts[0].burst == 0.8 and dealer.accounts[1].burst == 0.7
  expect deal_many(edit dealer, 2, at: noon(6), area: "middle") == expected
}

test "two agents who come back together don't take every lead between them" {
  set_time_limit(120s)
  var plan =
    plan_with([share("Ana", "East", 40), share("Ben", "East", 20), share("Cy", "East", 40)])
  kind = each(AbsenceKind.all)
  absence = Absence { kind, from: noon(4), until: noon(5) }
  for name in ["Ana", "Cy"] { plan.agents[name].absences = [absence] }
  var dealer = Dealer.new(plan)
  expect deal_many(edit dealer, 50) == "B".repeat(50)

  expect deal_many(edit dealer, 45, at: noon(5)) == match kind {
    // Ben's floor is 20 in 180, and he can fall two leads short of it.
    :outage => "AC".repeat(9) + "BACACACAC".repeat(3)
    :pause => "ACBAC".repeat(9)
  }
}

test "nor does an agent who bought all of an oversold area" {
  set_time_limit(120s)
  var plan = plan_with([share("Ana", "East", 100), share("Ben", "West", 50)])
  plan.agents["Ana"].absences = [Absence { kind: :outage, from: noon(4), until: noon(5) }]
  var dealer = Dealer.new(plan)
  expect deal_many(edit dealer, 30, area: "middle") == "B".repeat(30)
  expect deal_many(edit dealer, 25, at: noon(5), area: "middle")
    == "A".repeat(10) + "BAAAA".repeat(3)
}

test "until someone is back from an absence, an agent who's ahead has no floor" {
  set_time_limit(120s)
  var plan =
    plan_with([share("Ana", "West", 40), share("Ben", "East", 20), share("Cy", "West", 40)])
  plan.agents["Ana"].absences = [
    Absence { kind: each(AbsenceKind.all), from: noon(5), until: noon(6) },
  ]
  var dealer = Dealer.new(plan)
  expect deal_many(edit dealer, 30) == "B".repeat(30)
  expect deal_many(edit dealer, 30, area: "middle") == "AC".repeat(15)
}

test "only an absence that ended after the month's first moment, by the plan's clocks, sets a limit" {
  set_time_limit(120s)
  (time_zone, first_moment) = each(
    ("America/Chicago", moment("2027-01-01T00:00:00-06:00")),
    ("Asia/Tokyo", moment("2027-01-01T00:00:00+09:00")),
  )
  (kind, until, expected) = each(
    (AbsenceKind.outage, first_moment, "BBBBBBBB"),
    (AbsenceKind.pause, first_moment, "BBBBBBBB"),
    (AbsenceKind.outage, first_moment + 1ms, "BBBBBBAB"),
    (AbsenceKind.pause, first_moment + 1ms, "BBBBBBBA"),  // Ben is owed the first of these.
  )
  var plan = Plan { ..plan_with([share("Ana", "West", 50), share("Ben", "East", 50)]), time_zone }
  plan.agents["Ana"].absences = [Absence { kind, from: until - 24h, until }]
  var dealer = Dealer.new(plan)
  expect deal_many(edit dealer, 20, area: "west") == "A".repeat(20)
  expect deal_many(edit dealer, 8, area: "middle") == expected
}

// Ana and Ben are rivals in the middle, and Cy, who's back from an outage, only works on Mondays.
fn beside_cy() -> Dealer {
  var plan =
    plan_with([share("Ana", "West", 40), share("Ben", "East", 40), share("Cy", "East", 20)])
  plan.agents["Cy"].hours = [shift([:mon], "00:00", "00:00")]
  plan.agents["Cy"].absences = [Absence { kind: :outage, from: noon(2), until: noon(3) }]
  plan.catch_up.factor = 1
  var dealer = Dealer.new(plan)
  expect deal_many(edit dealer, 30, area: "west") == "A".repeat(30)
  dealer
}

test "a lead that the agent who's back can't take isn't limited, and changes no burst" {
  set_time_limit(120s)
  var dealer = beside_cy()
  expect deal_many(edit dealer, 5, at: noon(4), area: "middle") == "BCBCB"
  bursts = dealer.accounts.map(account => account.burst)
  expect bursts == [0, 1, 1.2] and dealer.accounts[0].drought == 2
  expect deal_many(edit dealer, 10, at: noon(5), area: "middle") == "B".repeat(10)
  expect dealer.accounts.map(account => account.burst) == bursts
}

test "a lead that isn't limited still makes up for one that a share was short of its floor" {
  set_time_limit(120s)
  var dealer = beside_cy()
  expect deal_many(edit dealer, 5, at: noon(4), area: "middle") == "BCBCB"
  if each(false, true) {
    expect deal_many(edit dealer, 1, at: noon(5), area: "west") == "A"
    expect deal_many(edit dealer, 1, at: noon(11), area: "middle") == "B"
  } else {
    expect deal_many(edit dealer, 1, at: noon(11), area: "middle") == "A"
  }
}
