// Held leads. A test that's named for a case is one of the owner's worked examples.
import time
import ./agents { Absence, AbsenceKind, Agent, Shift }
import ./dealer { Dealer }
import ./logbook { Inquiry }
import ./plans { Hold, Plan, Share }
import ./report { Report, deal_month }
import ./samples { inquiry, moment, plan_with, share }

// This is in UTC, on a day of January 2027. The 4th is a Monday.
fn on(day: Int, hour: Int) -> Moment {
  moment("2027-01-01T00:00:00Z") + 24h * (day - 1) + 1h * hour
}

fn weekdays_from(hour: Int) -> List<Shift> {
  from = time.time_of_day(on(1, hour))
  [Shift { days: [:mon, :tue, :wed, :thu, :fri], from, until: time.time_of_day(on(1, 17)) }]
}

// Ana and Ben have half each, and work from 09:00 to 17:00 on weekdays.
fn office() -> Plan {
  agent = Agent { languages: ["en"], hours: weekdays_from(9) }
  Plan {
    ..plan_with(["Ana", "Ben"].map(name => Share { ..share(name, "East", 50), price: 500 })),
    time_zone: "UTC",
    grades: Map.of_pairs([("hot", 1)]),
    neighborhoods: Map.of_pairs([("East", ["east"])]),
    agents: Map.of_pairs([("Ana", agent), ("Ben", agent)]),
    hold: Hold { hours: 48 },
  }
}

fn from_kim(number: Int, at: Moment) -> Inquiry { Inquiry { ..inquiry(number, at), buyer: "kim" } }

// Lists each lead's agent, and when it's held until.
fn handovers(month: Report) -> List<(Text, Moment?)> {
  month.assignments.map(made => (made.agent, made.held_until))
}

// Ben is always available, and Kim is Ana's buyer.
fn with_kim() -> Plan {
  var plan = Plan { ..office(), buyers: Map.of_pairs([("kim", "Ana")]) }
  plan.agents["Ben"].hours = none
  plan
}

test "case 4: a returning buyer waits for their agent, though another is available" {
  month = deal_month(with_kim(), [from_kim(0, on(4, 20)), inquiry(1, on(4, 21))])
  expect handovers(month) == [("Ana", on(5, 9)), ("Ben", none)] and month.assignments[0].is_kept
  expect month.buyers["kim"] == "Ana"
}

test "case 4: a returning buyer moves on if their agent opens too late" {
  plan = Plan { ..with_kim(), hold: Hold { hours: 12 } }
  month = deal_month(plan, [from_kim(0, on(4, 20)), inquiry(1, on(4, 21))])
  expect handovers(month) == [("Ben", none), ("Ben", none)] and month.buyers["kim"] == "Ben"
}

test "a returning buyer waits out an outage or a later pause, but not a pause that has begun" {
  (kind, from, expected) = each<(AbsenceKind, Moment, (Text, Moment?))>(
    (:outage, on(4, 20), ("Ana", on(5, 11))),
    (:pause, on(4, 20) + 1us, ("Ana", on(5, 11))),
    (:pause, on(4, 20), ("Ben", none)),
  )
  var plan = with_kim()
  plan.agents["Ana"].absences = [Absence { kind, from, until: on(5, 11) }]
  expect handovers(deal_month(plan, [from_kim(0, on(4, 20))])) == [expected]
}

test "a dealer says at once when a returning buyer is handed over, and counts that day's cap" {
  var plan = with_kim()
  plan.agents["Ana"].daily_cap = 1
  var dealer = Dealer.new(plan)
  expect dealer.deal(from_kim(0, on(4, 10))) == :kept("Ana", "East", none)
  expect dealer.deal(from_kim(1, on(4, 11))) == :kept("Ana", "East", on(5, 9))
  expect dealer.deal(from_kim(2, on(5, 10))) == :kept("Ana", "East", on(6, 9))
}
