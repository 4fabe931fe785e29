// What the site supplies for a month, apart from the inquiries themselves.
import json { Json }
import time
import ./agents { Agent, Name }

pub type Money = Decimal(2)
pub type Price = Money where it >= 0, "can't be negative"
pub type Hundredths = Decimal(2)
pub type Percent = Hundredths where 0 < it <= 100, "must be above 0 and at most 100"

// A hundredth of a percent of an inquiry is 0.0001 leads, so entitlements are never rounded.
pub type Leads = Decimal(4)
pub type Points = Int where it >= 1, "must be at least 1"

// An agent paid `price` for `percent` of the month's inquiries in a neighborhood.
pub data Share { agent: Name, neighborhood: Name, percent: Percent, price: Price }

pub type Factor = Int where it >= 1, "must be at least 1"
pub type BurstLimit = Leads where it >= 1, "must be at least 1"

// A share that's behind is dealt leads as if it were at most `factor` times its size, and can run
// `burst` leads ahead of that pace. A share goes first if it would fall over `burst` leads short of
// what it would get against rivals of `factor` times their size. Both apply only after an absence.
pub data CatchUp { factor: Factor = 2, burst: BurstLimit = 2 }

pub type HoldHours = Int where 0 <= it <= 168, "must be from 0 to 168"

// A buyer waits at most `hours` for an agent. Agents whose openings are at most `grace` hours after
// the soonest share a held lead.
pub data Hold { hours: HoldHours = 0, grace: HoldHours = 2 }

// A lead that's held past the end of its month reaches `agent` at this moment. It takes a place in
// their cap for that day, and counts for nothing else in the next month.
pub data Handover { agent: Name, at: Moment }

pub data Plan {
  month: time.YearMonth,
  time_zone: Text,                       // The month, hours and daily caps go by its clocks.
  grades: Map<Name, Points>,             // What a lead of each grade is worth beside the others.
  neighborhoods: Map<Name, List<Name>>,  // The areas in each. Two overlap where they share an area.
  agents: Map<Name, Agent>,
  shares: List<Share>,
  buyers: Map<Name, Name> = Map(),  // Each earlier buyer's agent, as the month begins.
  former_agents: List<Name> = [],   // Those who have left. Their buyers are dealt as new ones.
  catch_up: CatchUp = CatchUp {},
  hold: Hold = Hold {},
  held_over: List<Handover> = [],  // From last month's report.
}

pub Plan is Json

pub type PlanError =
  | unknown_time_zone(Text)
  | unknown_agent(Text)
  | unknown_neighborhood(Text)
  | repeated_share(agent: Text, neighborhood: Text)
  | oversold(neighborhood: Text)
  | prices_too_large
  | current_and_former(agent: Text)
  | share_of_former_agent(agent: Text, neighborhood: Text)
  | unknown_agent_of_buyer(agent: Text)  // Named in `buyers`, or in `held_over`.

pub PlanError is Shown {
  fn text(self) -> Text {
    match self {
      :unknown_time_zone(name) => "there's no time zone named {name}"
      :unknown_agent(name) => "there's no agent named {name}"
      :unknown_neighborhood(name) => "there's no neighborhood named {name}"
      :repeated_share(agent, neighborhood) => "{agent} has two shares of {neighborhood}"
      :oversold(neighborhood) => "the shares of {neighborhood} add up to more than 100%"
      :prices_too_large => "the prices are too large to add up"
      :current_and_former(agent) => "{agent} is in both agents and former_agents"
      :share_of_former_agent(agent, neighborhood) =>
        "{agent} is in former_agents, but has a share of {neighborhood}"
      :unknown_agent_of_buyer(agent) =>
        "there's no agent named {agent}. If they've left, list them in former_agents"
    }
  }
}

// Fails if the plan names something that it doesn't have, or sells more than it could.
pub fn Plan.validate(self) fails PlanError {
  claim if succeeds { are_distinct(@shares) and @knows_who_has_left() }

  former = Set.of(@former_agents)
  for name in @former_agents {
    if @agents.has(name) { fail PlanError.current_and_former(name) }
  }

  var holders = Set<(Text, Text)>(), sold = Map<Text, Hundredths>(), paid: Money = 0
  for share in @shares {
    if former.has(share.agent) {
      fail PlanError.share_of_former_agent(share.agent, share.neighborhood)
    }

    if not @agents.has(share.agent) { fail PlanError.unknown_agent(share.agent) }
    if not @neighborhoods.has(share.neighborhood) {
      fail PlanError.unknown_neighborhood(share.neighborhood)
    }

    if not holders.add((share.agent, share.neighborhood)) {
      fail PlanError.repeated_share(share.agent, share.neighborhood)
    }

    edit percent = sold.get_or_insert(share.neighborhood, 0)
    percent += share.percent
    if percent > 100 { fail PlanError.oversold(share.neighborhood) }

    // No credit is above its price, so after this the credits can be added up too.
    paid = paid.checked_add(share.price) else fail PlanError.prices_too_large
  }

  for _, agent in @buyers {
    if not @agents.has(agent) and not former.has(agent) {
      fail PlanError.unknown_agent_of_buyer(agent)
    }
  }

  for lead in @held_over {
    if not @agents.has(lead.agent) and not former.has(lead.agent) {
      fail PlanError.unknown_agent_of_buyer(lead.agent)
    }
  }
}

// Each earlier buyer's agent is either a current one or a former one, and not both.
pub spec fn Plan.knows_who_has_left(self) -> Bool {
  every _, agent in @buyers { @agents.has(agent) != @former_agents.has(agent) }
}

// No agent has two shares of one neighborhood, so those two names pick out a share.
pub spec fn are_distinct(shares: [Share]) -> Bool {
  every i in 0..shares.size {
    every j in 0..i {
      shares[i].agent != shares[j].agent or shares[i].neighborhood != shares[j].neighborhood
    }
  }
}

pub spec fn is_rising(positions: [Size]) -> Bool {
  every i in 0..positions.size {
    every j in 0..i { positions[j] < positions[i] }
  }
}

// No share is listed twice for an area, where it would earn twice.
pub spec fn is_in_order(by_area: Map<Text, List<Size>>) -> Bool {
  every area: Text {
    if by_area.get(area) is some(positions) { is_rising(positions) }
  }
}

pub spec fn Plan.covers(self, share: Share, area: Text) -> Bool {
  @neighborhoods.get(share.neighborhood) is some(areas) and areas.any(name => name == area)
}

pub spec fn is_listed(by_area: Map<Text, List<Size>>, area: Text, position: Int) -> Bool {
  by_area.get(area) is some(positions) and any listed in positions { listed == position }
}

// Says that `by_area` is right for the plan's first `count` shares, and lists no others.
pub spec fn Plan.is_indexed_by(self, by_area: Map<Text, List<Size>>, count: Int) -> Bool {
  count <= @shares.size and every area: Text {
    every position: Int {
      is_listed(by_area, area, position)
        == (0 <= position < count and @covers(@shares[position], area))
    }
  }
}

// Returns, for each area, the positions in `shares` of those that cover it, in order. The plan
// has to be valid.
internal fn Plan.shares_by_area(self) -> Map<Text, List<Size>> {
  claim @is_indexed_by(result, @shares.size) and is_in_order(result)

  var by_area = Map<Text, List<Size>>()
  for position, share in @shares {
    areas = @neighborhoods.get(share.neighborhood) else panic("the plan has been validated")
    list_under(edit by_area, areas, position)
  }

  by_area
}

fn list_under(edit by_area: Map<Text, List<Size>>, areas: [Name], position: Size) {
  proved require is_in_order(by_area)
  proved require every area: Text {
    every other: Int {
      if is_listed(by_area, area, other) { other < position }
    }
  }

  claim is_in_order(by_area)
  claim every area: Text {
    every other: Int {
      is_listed(by_area, area, other)
        == (is_listed(old by_area, area, other)
          or (other == position and areas.any(name => name == area)))
    }
  }

  for at, next in areas {
    invariant every area: Text {
      every other: Int {
        is_listed(by_area, area, other)
          == (is_listed(old by_area, area, other)
            or (other == position and areas[..at].any(name => name == area)))
      }
    }

    spec before = by_area.get(next) else []
    prove every listed in before { listed <= position } by {
      prove is_listed(by_area, next, listed)
    }

    by_area.get_or_insert(next, []).push_unique(position)
    prove by_area[next] == if before.has(position) { before } else { before + [position] }
  }
}
