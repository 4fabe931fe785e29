// A returning buyer stays with their agent.
import ./agents { Absence, AbsenceKind }
import ./dealer { Dealer }
import ./logbook { Inquiry }
import ./plans { Hold, Plan, Share }
import ./report { deal_month }
import ./samples {
  deal_many, from_kim, halves, handovers, inquiry, noon, office, office_with_kim, on, plan_with,
  share, simple_plan,
}

test "a returning buyer stays with their agent, and counts toward the share" {
  var dealer = Dealer.new(halves())
  expect dealer.deal(from_kim(0, noon(4))) == :dealt("Ana", "East", none)
  for number in 1..3 {
    expect dealer.deal(from_kim(number, noon(4))) == :kept("Ana", "East", none)
  }

  expect deal_many(edit dealer, 4) == "BBBA"
}

test "a buyer from an earlier month stays too, in any area and any language" {
  var dealer = Dealer.new(Plan { ..halves(), buyers: Map.of_pairs([("kim", "Cy")]) })
  expect dealer.deal(Inquiry { ..from_kim(0, noon(4)), language: "vi" }) == :kept("Cy", none, none)
  expect dealer.accounts.map(account => account.total_deficit()) == [0.5, 0.5]
}

test "a buyer whose agent is at their cap moves to another, and stays there" {
  var plan = Plan { ..halves(), buyers: Map.of_pairs([("kim", "Ana")]) }
  plan.agents["Ana"].daily_cap = 1
  var dealer = Dealer.new(plan)
  expect dealer.deal(from_kim(0, noon(4))) == :kept("Ana", "East", none)
  expect dealer.deal(from_kim(1, noon(4))) == :dealt("Ben", "East", none)
  expect dealer.deal(from_kim(2, noon(5))) == :kept("Ben", "East", none)
}

test "an unassigned inquiry doesn't cost a buyer their agent" {
  var plan = plan_with([share("Ana", "East", 50)])
  plan.agents["Ana"].absences = [Absence { kind: :pause, from: noon(5), until: noon(6) }]
  var dealer = Dealer.new(plan)
  expect dealer.deal(from_kim(0, noon(4))) == :dealt("Ana", "East", none)
  expect dealer.deal(from_kim(1, noon(5))) == :unassigned(:away)
  expect dealer.deal(from_kim(2, noon(6))) == :kept("Ana", "East", none)
}

test "a returning buyer waits for their agent, though another is available" {
  month = deal_month(office_with_kim(), [from_kim(0, on(4, 20)), inquiry(1, on(4, 21))])
  expect handovers(month) == [("Ana", on(5, 9)), ("Ben", none)] and month.assignments[0].is_kept
  expect month.buyers["kim"] == "Ana"
}

test "a returning buyer moves on if their agent opens too late" {
  plan = Plan { ..office_with_kim(), hold: Hold { hours: 12 } }
  month = deal_month(plan, [from_kim(0, on(4, 20)), inquiry(1, on(4, 21))])
  expect handovers(month) == [("Ben", none), ("Ben", none)] and month.buyers["kim"] == "Ben"
}

test "a buyer is their agent's while the lead is still held" {
  month = deal_month(office(), [from_kim(0, on(4, 20)), from_kim(1, on(4, 21))])
  expect handovers(month) == [("Ana", on(5, 9)), ("Ana", on(5, 9))]
  expect month.assignments.map(made => made.is_kept) == [false, true]
}

test "a returning buyer waits out an outage or a later pause, but not a pause that has begun" {
  (kind, from, expected) = each<(AbsenceKind, Moment, (Text, Moment?))>(
    (:outage, on(4, 20), ("Ana", on(5, 11))),
    (:pause, on(4, 20) + 1us, ("Ana", on(5, 11))),
    (:pause, on(4, 20), ("Ben", none)),
  )
  var plan = office_with_kim()
  plan.agents["Ana"].absences = [Absence { kind, from, until: on(5, 11) }]
  expect handovers(deal_month(plan, [from_kim(0, on(4, 20))])) == [expected]
}

test "a dealer says at once when a returning buyer is handed over, and counts that day's cap" {
  var plan = office_with_kim()
  plan.agents["Ana"].daily_cap = 1
  var dealer = Dealer.new(plan)
  expect dealer.deal(from_kim(0, on(4, 10))) == :kept("Ana", "East", none)
  expect dealer.deal(from_kim(1, on(4, 11))) == :kept("Ana", "East", on(5, 9))
  expect dealer.deal(from_kim(2, on(5, 10))) == :kept("Ana", "East", on(6, 9))
}

test "a returning buyer's lead counts toward their agent's share that ranks highest" {
  var plan = Plan { ..simple_plan([40]), buyers: Map.of_pairs([("kim", "Ana")]) }
  plan.neighborhoods["West"] = ["east"]
  plan.shares.push(Share { ..share("Ana", "West", 60), price: 600 })
  month = deal_month(plan, List.filled_by(5, number => from_kim(number, on(1, number))))
  expect month.assignments.all(made => made.is_kept)
  expect month.assignments.map(made => made.neighborhood)
    == ["West", "East", "West", "East", "West"]
}

test "a buyer's agent is the last who was given an inquiry of theirs, even one out of order" {
  var plan = simple_plan([50, 50])
  plan.agents["Ana"].absences = [Absence { kind: :outage, from: on(4, 0), until: on(5, 0) }]
  inquiries = [from_kim(0, on(5, 12)), from_kim(1, on(4, 12)), from_kim(2, on(6, 12))]

  var dealer = Dealer.new(plan)
  expect dealer.agent_of("kim") is none
  expect dealer.deal(inquiries[0]) == :dealt("Ana", "East", none)
  expect dealer.agent_of("kim") == "Ana"
  expect dealer.deal(inquiries[1]) == :dealt("Ben", "East", none)
  expect dealer.agent_of("kim") == "Ben"
  expect dealer.deal(inquiries[2]) == :kept("Ben", "East", none)
  expect dealer.agent_of("kim") == "Ben"

  // `deal_month` puts them in order first.
  expect deal_month(plan, inquiries).assignments.map(made => "{made.agent} {made.is_kept}")
    == ["Ben false", "Ben true", "Ben true"]
}
