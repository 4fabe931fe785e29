// Deals inquiries among the agents, one at a time.
import time
import tzdata
import zone
import ./accounts { Account, Amount, part_of_a_lead }
import ./catch_up
import ./logbook { Entry, Inquiry, Logbook, Obstacle, Outcome }
import ./plans { Plan, PlanError }

pub type Dealer {
  pub readonly plan: Plan,
  pub readonly accounts: List<Account>,  // One for each of the plan's shares, in the same order.
  pub readonly logbook: Logbook,
  clocks: zone.Zone,
  accounts_by_area: Map<Text, List<Size>>,
}

pub table InquiryProblem | message: Str {
  repeated_id            | "another inquiry has the same id"
  unknown_grade          | "its grade isn't in the plan"
  outside_month          | "it isn't in the plan's month"
}

pub data InquiryError { id: Text, problem: InquiryProblem }

pub InquiryError is Shown {
  fn text(self) -> Text { "inquiry {@id}: {@problem.message}" }
}

pub fn Dealer.new(take plan: Plan) -> Dealer {
  plan.validate()
  clocks = tzdata.load(plan.time_zone) else fail PlanError.unknown_time_zone(plan.time_zone)
  accounts = plan.shares.map(share => Account.new(share, plan.grades))
  accounts_by_area = plan.shares_by_area()
  Dealer { plan, accounts, logbook: Logbook.new(), clocks, accounts_by_area }
}

// Gives the inquiry to an agent or leaves it unassigned, and records that in the logbook. An
// inquiry that fails changes nothing.
pub fn Dealer.deal(edit self, take inquiry: Inquiry) -> Outcome {
  lead = @admit(inquiry)
  for position in lead.covering {
    edit account = @accounts[position]
    account.accrue(lead.grade, @plan.agents[account.share.agent].is_paused(inquiry.at))
  }

  outcome = match @agent_of(inquiry.buyer) {
    some(agent) if @unavailability(agent, inquiry.at) is none => @keep_with(agent, lead)
    else => @deal_afresh(inquiry, lead)
  }

  @logbook.record(Entry { inquiry, day: lead.wall.date, outcome })
  outcome
}

// Returns the agent whom the buyer would go back to, or none for a new buyer.
pub fn Dealer.agent_of(self, buyer: Str) -> Text? {
  @logbook.latest_agent(buyer) else try @plan.buyers.get(buyer)
}

// Where an inquiry falls in the plan: its local time, the position of its grade, and the positions
// of the accounts that cover its area.
data Lead { wall: zone.LocalTime, grade: Size, covering: List<Size> }

fn Dealer.admit(self, inquiry: Inquiry) -> Lead {
  id = inquiry.id
  if @logbook.has(id) { fail InquiryError { id, problem: :repeated_id } }
  grade = @plan.grades.keys().find(inquiry.grade)
    else fail InquiryError { id, problem: :unknown_grade }
  wall = @clocks.to_local(inquiry.at)
  if wall.date.year_month() != @plan.month { fail InquiryError { id, problem: :outside_month } }
  Lead { wall, grade, covering: @accounts_by_area.get(inquiry.area) else [] }
}

fn Dealer.keep_with(edit self, agent: Str, lead: Lead) -> Outcome {
  own = lead.covering.filter(position => @accounts[position].share.agent == agent)
  position = furthest_behind(@accounts, own, lead.grade) else return :kept(agent, none)
  @accounts[position].receive(lead.grade)
  :kept(agent, @accounts[position].share.neighborhood)
}

fn Dealer.deal_afresh(edit self, inquiry: Inquiry, lead: Lead) -> Outcome {
  eligible = lead.covering.filter(position => @obstacle(position, inquiry) is none)
  winner =
    @choose(eligible, lead.grade) else return :unassigned(@closest_obstacle(lead.covering, inquiry))
  at_stake = @at_stake(eligible)
  for position in eligible {
    pace = @pace(position, at_stake)
    edit burst = @accounts[position].burst
    burst = catch_up.burst_after(burst, pace, takes_lead: position == winner)
  }

  @accounts[winner].receive(lead.grade)
  share = @accounts[winner].share
  :dealt(share.agent, share.neighborhood)
}

// The limit on bursts only decides between agents. It never leaves a buyer without one.
fn Dealer.choose(self, eligible: [Size], grade: Size) -> Size? {
  at_stake = @at_stake(eligible)
  within_limit = eligible.filter(position => {
    catch_up.allows(@plan.catch_up, @accounts[position].burst, @pace(position, at_stake))
  })

  furthest_behind(@accounts, within_limit, grade) else furthest_behind(@accounts, eligible, grade)
}

// Returns how much of one lead these accounts have paid for between them.
fn Dealer.at_stake(self, eligible: [Size]) -> Amount {
  eligible.sum(position => part_of_a_lead(@accounts[position].share.percent))
}

fn Dealer.pace(self, position: Size, at_stake: Amount) -> Amount {
  percent = @accounts[position].share.percent
  catch_up.pace_of(@plan.catch_up, percent, rivals: at_stake - part_of_a_lead(percent))
}

// Returns why the agent can't take any lead at this time, or none if they're available.
fn Dealer.unavailability(self, name: Str, at: Moment) -> Obstacle? {
  agent = @plan.agents[name]
  wall = @clocks.to_local(at)
  if agent.is_away(at) { return :away }
  if not agent.is_in_hours(wall) { return :off_hours }
  if agent.daily_cap is some(cap) and @logbook.leads_on(name, wall.date) >= cap { return :at_cap }
  none
}

// Returns why an account that covers the inquiry's area isn't eligible for it, or none if it is.
fn Dealer.obstacle(self, position: Size, inquiry: Inquiry) -> Obstacle? {
  name = @accounts[position].share.agent
  if not @plan.agents[name].speaks(inquiry.language) { return :language }
  @unavailability(name, inquiry.at)
}

// Explains an unassigned inquiry by the agent who came closest to taking it.
fn Dealer.closest_obstacle(self, covering: [Size], inquiry: Inquiry) -> Obstacle {
  obstacles = covering.filter_map(position => @obstacle(position, inquiry))
  obstacles.max_by(obstacle => Int(obstacle)) else :no_share
}

// A tie goes to the account that's further behind over all grades, so that the first in the plan
// doesn't get the first lead of every grade.
fn furthest_behind(accounts: [Account], candidates: [Size], grade: Size) -> Size? {
  candidates.max_by(position => {
    account = accounts[position]
    (account.tallies[grade].behind(), account.behind_in_all())
  })
}
