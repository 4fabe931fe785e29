// The inquiries that have been dealt, and where each went.
import csv
import time
import ./agents { Name }
import ./plans { Share }

pub data Inquiry {
  id: Name,
  at: Moment,
  buyer: Name,
  area: Name,
  grade: Name,
  language: Name? = none,
}

pub Inquiry is csv.Csv

// What keeps an agent from taking a lead. The later cases come closer to taking it.
pub type Obstacle = no_share | language | away | off_hours | at_cap

// A lead counts toward the agent's share of `neighborhood`. A returning buyer is `kept` by their
// agent, who may have no share that covers the area. (That has nothing to do with a kept place.) A
// lead is handed over at once, unless it's `held_until` a later moment.
pub type Outcome =
  | dealt(agent: Text, neighborhood: Text, held_until: Moment?)
  | kept(agent: Text, neighborhood: Text?, held_until: Moment?)
  | unassigned(Obstacle)

pub fn Outcome.agent(self) -> Str? {
  match self {
    :dealt(agent, _, _) | :kept(agent, _, _) => agent
    :unassigned(_) => none
  }
}

pub fn Outcome.held_until(self) -> Moment? {
  match self {
    :dealt(_, _, until) | :kept(_, _, until) => until
    :unassigned(_) => none
  }
}

pub spec fn Outcome.counts_toward(self, share: Share) -> Bool {
  match self {
    :dealt(agent, neighborhood, _) => share.agent == agent and share.neighborhood == neighborhood
    :kept(agent, neighborhood, _) => share.agent == agent and neighborhood == share.neighborhood
    :unassigned(_) => false
  }
}

// `day` is the date of the handover in the plan's time zone, or the inquiry's if it's unassigned.
pub data Entry { inquiry: Inquiry, day: time.Date, outcome: Outcome }

// The private fields are indexes of `entries`.
pub type Logbook {
  pub readonly entries: List<Entry> = [],
  ids: Set<Text> = Set(),
  daily_counts: Map<(Text, time.Date), Int> = Map(),
  latest_agents: Map<Text, Text> = Map(),
}
  // No inquiry is in the logbook twice.
  claim every i in 0..@entries.size {
    every j in 0..i { @entries[i].inquiry.id != @entries[j].inquiry.id }
  }
  claim every id: Text {
    @ids.has(id) == @entries.any(entry => entry.inquiry.id == id)
  }
  claim every key: (Text, time.Date) {
    (@daily_counts.get(key) else 0) == count_leads(@entries, key.0, key.1)
  }
  claim every buyer: Text { @latest_agents.get(buyer) == last_agent(@entries, buyer) }

pub spec fn count_leads(entries: [Entry], agent: Text, day: time.Date) -> Int {
  entries.count(entry => entry.outcome.agent() == agent and entry.day == day)
}

pub spec fn last_agent(entries: [Entry], buyer: Text) -> Text? {
  last = try entries.last()
  if last.inquiry.buyer == buyer and last.outcome.agent() is some(agent) { return Text(agent) }
  last_agent(entries[..entries.size - 1], buyer)
}

pub fn Logbook.new() -> Logbook { Logbook {} }

pub fn Logbook.has(self, id: Str) -> Bool { @ids.has(id) }

pub fn Logbook.leads_on(self, agent: Str, day: time.Date) -> Int {
  claim result == count_leads(@entries, agent, day)

  @daily_counts.get((Text(agent), day)) else 0
}

// Returns the agent who got the buyer's latest assigned inquiry.
pub fn Logbook.latest_agent(self, buyer: Str) -> Text? {
  claim result == last_agent(@entries, buyer)

  try @latest_agents.get(buyer)
}

pub fn Logbook.record(edit self, take entry: Entry) {
  require not @has(entry.inquiry.id)
  claim @entries == old @entries + [old entry]

  @ids.add(entry.inquiry.id)
  if entry.outcome.agent() is some(agent) {
    @daily_counts.increment((Text(agent), entry.day))
    @latest_agents[entry.inquiry.buyer] = agent
  }

  @entries.push(entry)
}
