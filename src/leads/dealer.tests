import ./agents { Absence }
import ./samples { deal_many, from_kim, halves, inquiry, moment, noon, plan_with, share }

// The time limits here are for `stet test --coverage`, which replays the rules at each deal.

test "a bad inquiry is refused, and changes nothing" {
  var dealer = Dealer.new(halves())
  _ = dealer.deal(inquiry(1, noon(4)))
  accounts = dealer.accounts
  expect dealer.deal(inquiry(1, noon(5))) fails InquiryError { problem: :repeated_id, .. }
  expect dealer.deal(Inquiry { ..inquiry(2, noon(4)), grade: "tepid" }) fails InquiryError {
    problem: :unknown_grade,
    ..,
  }

  for at in [
    "2027-01-01T05:59:59Z", "2027-02-01T06:00:00Z", "0000-01-01T00:00:00Z", "9999-12-31T23:59:59Z",
  ] {
    expect dealer.deal(inquiry(2, moment(at))) fails InquiryError { problem: :outside_month, .. }
  }

  expect dealer.accounts == accounts and dealer.logbook.entries.size == 1
}

test "a dealer needs a valid plan and a real time zone" {
  expect Dealer.new(plan_with([share("Zed", "East", 10)])) fails PlanError.unknown_agent("Zed")
  expect Dealer.new(Plan { ..halves(), time_zone: "Mars" }) fails PlanError.unknown_time_zone(
    "Mars"
  )
}

test "a returning buyer stays with their agent, and counts toward the share" {
  var dealer = Dealer.new(halves())
  expect dealer.deal(from_kim(0, noon(4))) == :dealt("Ana", "East", none)
  for number in 1..3 {
    expect dealer.deal(from_kim(number, noon(4))) == :kept("Ana", "East", none)
  }

  expect deal_many(edit dealer, 4) == "BBBA"
}

test "a buyer from an earlier month stays too, in any area and any language" {
  var dealer = Dealer.new(Plan { ..halves(), buyers: Map.of_pairs([("kim", "Cy")]) })
  expect dealer.deal(Inquiry { ..from_kim(0, noon(4)), language: "vi" }) == :kept("Cy", none, none)
  expect dealer.accounts.map(account => account.behind_in_all()) == [0.5, 0.5]
}

test "a buyer whose agent is at their cap moves to another, and stays there" {
  var plan = Plan { ..halves(), buyers: Map.of_pairs([("kim", "Ana")]) }
  plan.agents["Ana"].daily_cap = 1
  var dealer = Dealer.new(plan)
  expect dealer.deal(from_kim(0, noon(4))) == :kept("Ana", "East", none)
  expect dealer.deal(from_kim(1, noon(4))) == :dealt("Ben", "East", none)
  expect dealer.deal(from_kim(2, noon(5))) == :kept("Ben", "East", none)
}

test "an unassigned inquiry doesn't cost a buyer their agent" {
  var plan = plan_with([share("Ana", "East", 50)])
  plan.agents["Ana"].absences = [Absence { kind: :pause, from: noon(5), until: noon(6) }]
  var dealer = Dealer.new(plan)
  expect dealer.deal(from_kim(0, noon(4))) == :dealt("Ana", "East", none)
  expect dealer.deal(from_kim(1, noon(5))) == :unassigned(:away)
  expect dealer.deal(from_kim(2, noon(6))) == :kept("Ana", "East", none)
}
