// Caps, and the reason that's given when nobody can take an inquiry.
import ./agents { Absence }
import ./dealer { Dealer }
import ./logbook { Inquiry }
import ./plans { Hold, Plan }
import ./report { deal_month }
import ./samples {
  asking_at, credits, deal_many, halves, handovers, inquiry, moment, noon, office_hours, on,
  plan_with, reasons, share, shift, simple_plan,
}

test "a cap covers all of an agent's shares, and starts again at local midnight" {
  var plan = plan_with([share("Ana", "East", 50), share("Ana", "West", 50)])
  plan.agents["Ana"].daily_cap = 2
  var dealer = Dealer.new(plan)
  expect deal_many(edit dealer, 1) == "A" and deal_many(edit dealer, 2, area: "west") == "A-"
  expect deal_many(edit dealer, 1, at: moment("2027-01-05T05:59:59Z")) == "-"
  expect deal_many(edit dealer, 3, at: moment("2027-01-05T06:00:00Z")) == "AA-"

  // A late arrival still counts against its own day.
  expect deal_many(edit dealer, 1, at: noon(4)) == "-"
}

test "an unassigned inquiry is explained by the agent who came closest" {
  var plan = halves()
  plan.agents["Ana"].absences = [Absence { kind: :outage, from: noon(4), until: noon(9) }]
  plan.agents["Ana"].languages.push("es")
  plan.agents["Ben"].daily_cap = 0
  plan.agents["Ben"].hours = [shift([:mon], "00:00", "00:00")]
  var dealer = Dealer.new(plan)
  expect dealer.deal(Inquiry { ..inquiry(1, noon(4)), area: "west" }) == :unassigned(:no_share)
  expect dealer.deal(Inquiry { ..inquiry(2, noon(4)), language: "vi" }) == :unassigned(:language)
  expect dealer.deal(Inquiry { ..inquiry(3, noon(4)), language: "es" }) == :unassigned(:away)
  expect dealer.deal(inquiry(4, noon(5))) == :unassigned(:off_hours)
  expect dealer.deal(inquiry(5, noon(4))) == :unassigned(:at_cap)
}

test "the reason is what stood in the way when the buyer asked, and not the full cap of a later day" {
  var plan = Plan { ..simple_plan([100], [office_hours()]), hold: Hold { hours: 24 } }
  plan.agents["Ana"].daily_cap = 1
  month = deal_month(plan, asking_at([on(4, 20), on(4, 21)]))
  expect handovers(month) == [("Ana", on(5, 9))] and month.assignments[0].inquiry.id == "q0"
  expect reasons(month) == [:off_hours] and credits(month) == [500]
}
