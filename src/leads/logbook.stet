// The inquiries that have been dealt, and where each went.
import time
import ./agents { Name }

pub data Inquiry {
  id: Name,
  at: Moment,
  buyer: Name,
  area: Name,
  grade: Name,
  language: Name? = none,
}

// What keeps an agent from taking a lead. The later cases come closer to taking it.
pub type Obstacle = no_share | language | away | off_hours | at_cap

pub type Outcome =
  | dealt(agent: Text, neighborhood: Text)  // It counts toward their share of that neighborhood.
  | unassigned(Obstacle)

pub fn Outcome.agent(self) -> Str? {
  match self {
    :dealt(agent, _) => agent
    :unassigned(_) => none
  }
}

// `day` is the inquiry's date in the plan's time zone.
pub data Entry { inquiry: Inquiry, day: time.Date, outcome: Outcome }

// The private fields are indexes of `entries`.
pub type Logbook {
  pub readonly entries: List<Entry> = [],
  ids: Set<Text> = Set(),
  daily_counts: Map<(Text, time.Date), Int> = Map(),
}

pub fn Logbook.new() -> Logbook { Logbook {} }

pub fn Logbook.has(self, id: Str) -> Bool { @ids.has(id) }

pub fn Logbook.leads_on(self, agent: Str, day: time.Date) -> Int {
  @daily_counts.get((Text(agent), day)) else 0
}

pub fn Logbook.record(edit self, take entry: Entry) {
  require not @has(entry.inquiry.id)

  @ids.add(entry.inquiry.id)
  if entry.outcome.agent() is some(agent) { @daily_counts.increment((Text(agent), entry.day)) }
  @entries.push(entry)
}
