// Small plans and inquiries for the tests, and short ways to read what became of them.
import random
import time
import ./agents { Absence, AbsenceKind, Agent, Shift, Weekday }
import ./dealer { Dealer }
import ./logbook { Inquiry, Obstacle }
import ./plans { Hold, Hundredths, Money, Percent, Plan, Share }
import ./report { Report }

pub fn moment(text: Str) -> Moment { time.parse(text) else panic("not a timestamp") }

// This is in UTC, counting days from January 1, 2027. The 4th is a Monday.
pub fn on(day: Int, hour: Int) -> Moment {
  moment("2027-01-01T00:00:00Z") + 24h * (day - 1) + 1h * hour
}

// Noon in Chicago, whose clocks `plan_with` goes by.
pub fn noon(day: Int) -> Moment { on(day, 18) }

pub fn random_clock(edit rng: random.Rng) -> time.TimeOfDay {
  time.TimeOfDay { hour: rng.below(24), minute: 0, second: 0, ms: 0 }
}

fn clock(text: Str) -> time.TimeOfDay { time.TimeOfDay.read(text) else panic("not a time of day") }

pub fn shift(days: [Weekday], from: Str, until: Str) -> Shift {
  Shift { days: copy days, from: clock(from), until: clock(until) }
}

pub fn office_hours(from: Str = "09:00") -> Shift {
  shift([:mon, :tue, :wed, :thu, :fri], from, "17:00")
}

pub fn working(take hours: List<Shift>) -> Agent { Agent { languages: ["en"], hours } }

// One absence, from the month's first moment in UTC.
pub fn away_for(kind: AbsenceKind, hours: Int) -> List<Absence> {
  [Absence { kind, from: on(1, 0), until: on(1, hours) }]
}

pub fn share(agent: Str, neighborhood: Str, percent: Percent) -> Share {
  Share { agent, neighborhood, percent, price: 1000 }
}

// January 2027 in Chicago, with three grades. Ana, Ben and Cy speak English and are always
// available. East and West overlap in "middle".
pub fn plan_with(shares: [Share]) -> Plan {
  agent = Agent { languages: ["en"] }
  Plan {
    month: time.YearMonth { year: 2027, month: 1 },
    time_zone: "America/Chicago",
    grades: Map.of_pairs([("hot", 5), ("warm", 2), ("cold", 1)]),
    neighborhoods: Map.of_pairs([("East", ["east", "middle"]), ("West", ["middle", "west"])]),
    agents: Map.of_pairs([("Ana", agent), ("Ben", agent), ("Cy", agent)]),
    shares: copy shares,
  }
}

// Ana and Ben have half of the East each.
pub fn halves() -> Plan {
  plan_with([share("Ana", "East", 50), share("Ben", "East", 50)])
}

const names: List<Text> = ["Ana", "Ben", "Cy", "Di"]

// The plan of the owner's worked examples: January 2027 in UTC, with one area and one grade. The
// percentages are Ana's, Ben's, Cy's and Di's, in that order, and each percent costs 10.
pub fn simple_plan(percents: [Int], hours: List<Shift>? = none) -> Plan {
  var plan = Plan {
    ..plan_with([]),
    time_zone: "UTC",
    grades: Map.of_pairs([("hot", 1)]),
    neighborhoods: Map.of_pairs([("East", ["east"])]),
    agents: Map(),
  }

  for at, percent in percents {
    plan.agents[names[at]] = Agent { languages: ["en"], hours }
    plan.shares.push(Share {
      ..share(names[at], "East", Hundredths(percent)),
      price: Money(10 * percent),
    })
  }

  plan
}

// Ana and Ben have half each and work office hours, and a buyer can wait two days.
pub fn office() -> Plan {
  Plan { ..simple_plan([50, 50], [office_hours()]), hold: Hold { hours: 48 } }
}

// The same office, but Ben is always available, and Kim is Ana's buyer.
pub fn office_with_kim() -> Plan {
  var plan = Plan { ..office(), buyers: Map.of_pairs([("kim", "Ana")]) }
  plan.agents["Ben"].hours = none
  plan
}

// A hot inquiry in the east, from a new buyer.
pub fn inquiry(number: Int, at: Moment) -> Inquiry {
  Inquiry { id: "q{number}", at, buyer: "buyer {number}", area: "east", grade: "hot" }
}

pub fn from_kim(number: Int, at: Moment) -> Inquiry {
  Inquiry { ..inquiry(number, at), buyer: "kim" }
}

pub fn asking_at(times: [Moment]) -> List<Inquiry> {
  List.filled_by(times.size, number => inquiry(number, times[number]))
}

// A new buyer asks every hour from the month's first moment in UTC.
pub fn hourly(count: Int) -> List<Inquiry> { asking_at(List.filled_by(count, hour => on(1, hour))) }

// The same, in English and Spanish by turns.
pub fn in_two_languages(count: Int) -> List<Inquiry> {
  var inquiries = hourly(count)
  for number in 0..count {
    inquiries[number].language = if number % 2 == 0 { "en" } else { "es" }
  }

  inquiries
}

// Four new buyers ask after hours, from 20:00 to 23:00.
pub fn night_of(day: Int) -> List<Inquiry> {
  asking_at([20, 21, 22, 23].map(hour => on(day, hour)))
}

pub fn pick(edit rng: random.Rng, words: Str) -> Text {
  choices = words.words().list()
  choices[rng.below(choices.size)]
}

// Deals inquiries from new buyers, and returns the initial of each one's agent, or "-" for none.
pub fn deal_many(
  edit dealer: Dealer,
  count: Int,
  at: Moment = noon(4),
  area: Str = "east",
  grade: Str = "hot",
) -> Text {
  var initials = ""
  for _ in 0..count {
    outcome = dealer.deal(Inquiry { ..inquiry(dealer.logbook.entries.size, at), area, grade })
    initials.add((outcome.agent() else "-")[..1])
  }

  initials
}

// Counts the leads of each share's agent, from this hour on.
pub fn leads(month: Report, from: Int = 0) -> List<Int> {
  month.statements.map(
    statement => month.assignments.count(
      made => made.agent == statement.share.agent and made.inquiry.at >= on(1, from)
    )
  )
}

// Lists each lead's agent, and when it's held until.
pub fn handovers(month: Report) -> List<(Text, Moment?)> {
  month.assignments.map(made => (made.agent, made.held_until))
}

pub fn reasons(month: Report) -> List<Obstacle> { month.unassigned.map(left => left.reason) }

pub fn credits(month: Report) -> List<Money> { month.statements.map(statement => statement.credit) }
