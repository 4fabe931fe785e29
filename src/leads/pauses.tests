// A pause earns nothing and isn't won back, and covering one puts nobody back in line.
import ./accounts { Tally }
import ./agents { Absence, AbsenceKind }
import ./dealer { Dealer }
import ./plans { Hundredths, Leads, Plan, Share }
import ./report { deal_month }
import ./samples {
  away_for, credits, deal_many, from_kim, halves, hourly, leads, noon, office_hours, plan_with,
  share, simple_plan,
}

test "an agent who's away gets nothing, and earns unless they asked for the pause" {
  kind = each(AbsenceKind.all)
  var plan = halves()
  plan.agents["Ana"].absences = [Absence { kind, from: noon(4), until: noon(5) }]
  var dealer = Dealer.new(plan)
  expect deal_many(edit dealer, 4) == "BBBB"
  expect dealer.accounts[0].tallies()[0].earned == if kind is :pause { 0 } else { 2 }
}

fn pausing(agent: Str, shares: [Share]) -> Plan {
  var plan = plan_with(shares)
  plan.agents[agent].absences = [Absence { kind: :pause, from: noon(4), until: noon(5) }]
  plan
}

test "a lead during a pause counts as the shares of its area that aren't paused, up to one lead" {
  (area, percent, weight) = each(
    ("east", 20, Leads(0.3)),
    ("middle", 20, Leads(0.5)),
    ("middle", 90, Leads(1)),
    ("west", 20, Leads(1)),  // Nobody who covers the west is paused.
  )
  var dealer = Dealer.new(pausing("Ana", [
    share("Ana", "East", 40),
    share("Ben", "East", 30),
    share("Cy", "West", Hundredths(percent)),
  ]))
  _ = deal_many(edit dealer, 1, area: area)
  expect dealer.accounts.sum(account => account.balances[0].counted) == weight
  expect dealer.accounts.sum(account => account.tallies()[0].received) == 1
}

test "covering a pause doesn't lose an agent a tie on another grade" {
  var dealer = Dealer.new(pausing("Ben", halves().shares))
  expect deal_many(edit dealer, 4, grade: "cold") == "AAAA"
  expect deal_many(edit dealer, 2, at: noon(5)) == "AB"
}

test "a returning buyer during a pause doesn't put their agent back" {
  var dealer = Dealer.new(pausing("Ben", halves().shares))
  expect dealer.deal(from_kim(0, noon(4))) == :dealt("Ana", "East", none)
  for number in 1..6 {
    expect dealer.deal(from_kim(number, noon(4))) == :kept("Ana", "East", none)
  }

  expect deal_many(edit dealer, 4, at: noon(5)) == "ABAB"
}

test "a lead during a pause is a whole one toward a cap" {
  var plan = pausing("Ben", halves().shares)
  plan.agents["Ana"].daily_cap = 2
  var dealer = Dealer.new(plan)
  expect deal_many(edit dealer, 4) == "AA--"
}

test "an outage is still caught up if it came during someone else's pause" {
  var plan =
    pausing("Ana", [share("Ana", "East", 40), share("Ben", "East", 20), share("Cy", "East", 40)])
  plan.agents["Ben"].absences = [Absence { kind: :outage, from: noon(4), until: noon(5) }]
  var dealer = Dealer.new(plan)
  expect deal_many(edit dealer, 20) == "C".repeat(20)

  // Ben missed four leads, and they come from Cy, who got them.
  afterward = deal_many(edit dealer, 50, at: noon(5))
  expect ["A", "B", "C"].map(initial => afterward.count(initial)) == [20, 10 + 4, 20 - 4]
}

test "a pause isn't won back, and the statements count whole leads" {
  var plan = simple_plan([50, 50])
  plan.agents["Ana"].absences = away_for(:pause, 100)
  month = deal_month(plan, hourly(300))
  expect leads(month, from: 100) == [100, 100] and credits(month) == [0, 0]
  expect month.statements.map(statement => statement.grades[0]) == [
    Tally { grade: "hot", points: 1, earned: 100, waived: 50, received: 100 },
    Tally { grade: "hot", points: 1, earned: 150, received: 200 },
  ]
}

test "a pause isn't won back where part of the neighborhood is unsold" {
  var plan = simple_plan([30, 30])
  plan.agents["Ana"].absences = away_for(:pause, 100)
  expect leads(deal_month(plan, hourly(300)), from: 100) == [100, 100]
}

test "those who cover a pause divide its leads by size, and keep their places" {
  var plan = simple_plan([40, 20, 40])
  plan.agents["Ana"].absences = away_for(:pause, 90)
  month = deal_month(plan, hourly(290))
  expect leads(month) == [80, 30 + 40, 60 + 80] and leads(month, from: 90) == [80, 40, 80]
}

test "an agent who covers two pauses keeps their place" {
  var plan = simple_plan([40, 20, 40])
  for name in ["Ana", "Cy"] { plan.agents[name].absences = away_for(:pause, 100) }
  expect leads(deal_month(plan, hourly(300)), from: 100) == [80, 40, 80]
}

test "what went unassigned during a pause isn't made up from the agent who paused" {
  var plan = simple_plan([50, 50], [office_hours()])
  plan.agents["Ana"].absences = away_for(:pause, 14 * 24)
  expect leads(deal_month(plan, hourly(744)), from: 14 * 24) == [44, 44]
}

test "time that's both a pause and an outage counts as a pause" {
  var plan = simple_plan([50, 50])
  plan.agents["Ana"].absences = away_for(:pause, 100) + away_for(:outage, 100)
  month = deal_month(plan, hourly(300))
  expect month.statements[0].grades
    == [Tally { grade: "hot", points: 1, earned: 100, waived: 50, received: 100 }]
  expect leads(month) == [100, 200] and credits(month) == [0, 0]
}
