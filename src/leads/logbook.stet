// The inquiries that have been dealt, and where each went.
import csv
import time
import ./agents { Name }

pub data Inquiry {
  id: Name,
  at: Moment,
  buyer: Name,
  area: Name,
  grade: Name,
  language: Name? = none,
}

pub Inquiry is csv.Csv

// What keeps an agent from taking a lead. The later cases come closer to taking it.
pub type Obstacle = no_share | language | away | off_hours | at_cap

// A lead counts toward the agent's share of `neighborhood`. A returning buyer is `kept` by their
// agent, who may have no share that covers the area.
pub type Outcome =
  | dealt(agent: Text, neighborhood: Text)
  | kept(agent: Text, neighborhood: Text?)
  | unassigned(Obstacle)

pub fn Outcome.agent(self) -> Str? {
  match self {
    :dealt(agent, _) | :kept(agent, _) => agent
    :unassigned(_) => none
  }
}

// `day` is the inquiry's date in the plan's time zone.
pub data Entry { inquiry: Inquiry, day: time.Date, outcome: Outcome }

// The private fields are indexes of `entries`.
pub type Logbook {
  pub readonly entries: List<Entry> = [],
  ids: Set<Text> = Set(),
  daily_counts: Map<(Text, time.Date), Int> = Map(),
  latest_agents: Map<Text, Text> = Map(),
}

pub fn Logbook.new() -> Logbook { Logbook {} }

pub fn Logbook.has(self, id: Str) -> Bool { @ids.has(id) }

pub fn Logbook.leads_on(self, agent: Str, day: time.Date) -> Int {
  @daily_counts.get((Text(agent), day)) else 0
}

// Returns the agent who got the buyer's latest assigned inquiry.
pub fn Logbook.latest_agent(self, buyer: Str) -> Str? { try @latest_agents.get(buyer) }

pub fn Logbook.record(edit self, take entry: Entry) {
  require not @has(entry.inquiry.id)

  @ids.add(entry.inquiry.id)
  if entry.outcome.agent() is some(agent) {
    @daily_counts.increment((Text(agent), entry.day))
    @latest_agents[entry.inquiry.buyer] = agent
  }

  @entries.push(entry)
}
