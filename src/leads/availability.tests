// Caps, and the reason that's given when nobody can take an inquiry.
import ./agents { Absence }
import ./dealer { Dealer }
import ./logbook { Inquiry }
import ./samples { deal_many, halves, inquiry, moment, noon, plan_with, share, shift }

test "a cap covers all of an agent's shares, and starts again at local midnight" {
  var plan = plan_with([share("Ana", "East", 50), share("Ana", "West", 50)])
  plan.agents["Ana"].daily_cap = 2
  var dealer = Dealer.new(plan)
  expect deal_many(edit dealer, 1) == "A" and deal_many(edit dealer, 2, area: "west") == "A-"
  expect deal_many(edit dealer, 1, at: moment("2027-01-05T05:59:59Z")) == "-"
  expect deal_many(edit dealer, 3, at: moment("2027-01-05T06:00:00Z")) == "AA-"

  // A late arrival still counts against its own day.
  expect deal_many(edit dealer, 1, at: noon(4)) == "-"
}

test "an unassigned inquiry is explained by the agent who came closest" {
  var plan = halves()
  plan.agents["Ana"].absences = [Absence { kind: :outage, from: noon(4), until: noon(9) }]
  plan.agents["Ana"].languages.push("es")
  plan.agents["Ben"].daily_cap = 0
  plan.agents["Ben"].hours = [shift([:mon], "00:00", "00:00")]
  var dealer = Dealer.new(plan)
  expect dealer.deal(Inquiry { ..inquiry(1, noon(4)), area: "west" }) == :unassigned(:no_share)
  expect dealer.deal(Inquiry { ..inquiry(2, noon(4)), language: "vi" }) == :unassigned(:language)
  expect dealer.deal(Inquiry { ..inquiry(3, noon(4)), language: "es" }) == :unassigned(:away)
  expect dealer.deal(inquiry(4, noon(5))) == :unassigned(:off_hours)
  expect dealer.deal(inquiry(5, noon(4))) == :unassigned(:at_cap)
}
