// Which eligible share a lead goes to when nobody has been away.
import ./agents { Absence, Weekday }
import ./dealer { Dealer }
import ./report { deal_month }
import ./samples {
  credits, deal_many, halves, hourly, in_two_languages, leads, office_hours, on, plan_with, share,
  shift, simple_plan,
}

test "leads follow the shares, evenly spread" {
  var dealer = Dealer.new(plan_with([
    share("Ana", "East", 50),
    share("Ben", "East", 30),
    share("Cy", "East", 20),
  ]))
  expect deal_many(edit dealer, 20) == "ABCAABACBA".repeat(2)
}

test "when hot and cold inquiries alternate, nobody gets only the cold ones" {
  var dealer = Dealer.new(halves()), hot = "", cold = ""
  for _ in 0..4 {
    hot.add(deal_many(edit dealer, 1, grade: "hot"))
    cold.add(deal_many(edit dealer, 1, grade: "cold"))
  }

  expect hot == "ABAB" and cold == "BABA"
}

test "an overlap is shared, and the rest of each neighborhood isn't" {
  var dealer = Dealer.new(plan_with([share("Ana", "East", 75), share("Ben", "West", 25)]))
  expect deal_many(edit dealer, 8, area: "middle") == "AABAAABA"
  expect deal_many(edit dealer, 2, area: "east") == "AA"
    and deal_many(edit dealer, 2, area: "west") == "BB"
}

test "a lead counts toward just one of an agent's overlapping shares" {
  var dealer = Dealer.new(plan_with([share("Ana", "East", 40), share("Ana", "West", 60)]))
  _ = deal_many(edit dealer, 10, area: "middle")
  expect dealer.accounts.map(account => account.tallies()[0].received) == [4, 6]
}

test "an agent with fewer languages isn't held back" {
  var plan = simple_plan([50, 50])
  plan.agents["Ana"].languages.push("es")
  if each(false, true) {
    plan.agents["Ben"].absences = [Absence { kind: :outage, from: on(1, -48), until: on(1, 0) }]
  }

  month = deal_month(plan, in_two_languages(300))
  expect leads(month) == [151, 149] and credits(month) == [0, 3.33]
}

test "an agent with shorter hours isn't held back" {
  var plan = simple_plan([50, 50])
  plan.agents["Ben"].hours = [shift(Weekday.all, "08:00", "20:00")]
  month = deal_month(plan, hourly(720))
  expect leads(month) == [362, 358] and credits(month) == [0, 2.78]
}

test "when most inquiries come after hours, the rest are still divided by size" {
  month = deal_month(simple_plan([35, 65], [office_hours()]), hourly(744))
  expect leads(month) == [59, 109] and credits(month) == [270.70, 503.49]
  expect month.unassigned.size == 576
}

test "when some buyers ask in a language that nobody speaks, the rest are divided by size" {
  var inquiries = hourly(744)
  for number in 0..744 by 4 { inquiries[number].language = "fr" }
  expect leads(deal_month(simple_plan([10, 90]), inquiries)) == [56, 502]
}

test "the unsold part still makes up for unassigned inquiries, once nobody is owed a lead" {
  month = deal_month(simple_plan([40, 10], [shift(Weekday.all, "07:00", "21:00")]), hourly(744))
  expect leads(month) == [328, 106] and credits(month) == [0, 0]
  expect leads(deal_month(simple_plan([40, 10], [office_hours()]), hourly(744))) == [151, 17]
}
