// Deals inquiries among the agents, one at a time.
import time
import zone
import ./accounts { Account, Amount, Tally, has_counted, has_grown, part_of_a_lead }
import ./agents { AbsenceKind }
import ./calendar { Calendar }
import ./catch_up
import ./logbook { Entry, Inquiry, Logbook, Obstacle, Outcome, count_leads }
import ./openings { is_no_better, next_chance }
import ./plans { Plan, PlanError, Share, are_distinct, is_in_order, is_listed, is_rising }
import ./rules {
  History, asked_for_pause, count_handovers, earns, exact_floor, exact_pace, handover, has_room,
  local_time, one_lead, receives, waives,
}

part proofs/dealer

type DailyCounts = Map<(Text, time.Date), Int>

pub type Dealer {
  pub readonly plan: Plan,
  internal readonly accounts: List<Account>,  // One for each of the plan's shares, in order.
  internal readonly logbook: Logbook,
  calendar: Calendar,
  accounts_by_area: Map<Text, List<Size>>,
  held_over: DailyCounts,
}
  // Every inquiry so far went where the rules in rules.stet allowed.
  claim History { plan: @plan, entries: @logbook.entries }.is_fair()

  // Each account holds just what its share has earned, waived and received of those inquiries.
  claim every account in @accounts {
    History { plan: @plan, entries: @logbook.entries }.adds_up_to(account.share, account.tallies)
  }

  claim every account in @accounts {
    History { plan: @plan, entries: @logbook.entries }.counts_as(account.share, account.counted)
  }

  claim every account in @accounts {
    History { plan: @plan, entries: @logbook.entries }.is_due(account.share, account.due)
  }

  claim every account in @accounts {
    account.burst.units == History { plan: @plan, entries: @logbook.entries }.burst(account.share)
  }

  claim every account in @accounts {
    account.drought.units
      == History { plan: @plan, entries: @logbook.entries }.drought(account.share)
  }

  // No daily cap is exceeded.
  claim every name, _ in @plan.agents {
    every day: time.Date {
      has_room(@plan, name, day, count_leads(@logbook.entries, name, day))
    }
  }
  claim are_daily_counts(@held_over, @plan.held_over, @plan)
  claim every entry in @logbook.entries {
    rules.is_on(entry.day, @plan, handover(entry.inquiry, entry.outcome))
  }
  claim @calendar.is_for(@plan)
  claim @accounts.size == @plan.shares.size
  claim every i in 0..@accounts.size { @accounts[i].share == @plan.shares[i] }
  claim are_distinct(@plan.shares) and @plan.knows_who_has_left()
  claim @plan.is_indexed_by(@accounts_by_area, @plan.shares.size) and is_in_order(@accounts_by_area)

internal spec fn Dealer.history(self) -> History {
  History { plan: @plan, entries: @logbook.entries }
}

pub table InquiryProblem | message: Str {
  repeated_id            | "another inquiry has the same id"
  unknown_grade          | "its grade isn't in the plan"
  outside_month          | "it isn't in the plan's month"
}

pub data InquiryError { id: Text, problem: InquiryProblem }

pub InquiryError is Shown {
  fn text(self) -> Text { "inquiry {@id}: {@problem.message}" }
}

pub fn Dealer.new(take plan: Plan) -> Dealer fails PlanError {
  claim if succeeds {
    result.logbook.entries.is_empty() and identical(result.plan, old plan)
  }

  plan.validate()
  calendar = Calendar.new(plan)
  accounts = plan.shares.map(share => Account.new(share, plan.grades))
  accounts_by_area = plan.shares_by_area()
  held_over = count_held_over(plan, calendar)
  Dealer { plan, accounts, logbook: Logbook.new(), calendar, accounts_by_area, held_over }
}

fn count_held_over(plan: Plan, calendar: Calendar) -> DailyCounts {
  proved require calendar.is_for(plan)
  claim are_daily_counts(result, plan.held_over, plan)

  var counts: DailyCounts = Map()
  for lead in plan.held_over {
    if calendar.wall_time(lead.at) is some(wall) { counts.increment((lead.agent, wall.date)) }
  }

  counts
}

// Gives the inquiry to an agent, at once or at a later moment, or leaves it unassigned, and records
// that in the logbook. An inquiry that fails changes nothing.
pub fn Dealer.deal(edit self, take inquiry: Inquiry) -> Outcome fails InquiryError {
  claim succeeds == (old self).accepts(old inquiry)
  claim if fails { identical(self, old self) }
  claim identical(@plan, old @plan)

  // The inquiry is recorded once, with the outcome that's returned.
  claim if succeeds {
    local_time(@plan, handover(old inquiry, result)) is some(wall)
      and @logbook.entries
        == old @logbook.entries + [Entry { inquiry: old inquiry, day: wall.date, outcome: result }]
  }

  claim if succeeds { (old self).history().allows(old inquiry, result) }

  // An agent is only handed a lead while they're available.
  claim if succeeds and result.agent() is some(agent) {
    (old self).history().is_available(agent, handover(old inquiry, result))
  }

  // Nobody earns anything, of any grade, during a pause that they asked for.
  claim @accounts.size == old @accounts.size
  claim every i, before in old @accounts {
    if asked_for_pause(@plan, before.share.agent, old inquiry.at) {
      @accounts[i].entitlement() == before.entitlement()
    }
  }

  lead = @admit(inquiry)
  decision = @decide(inquiry, lead)
  day = if decision.outcome.held_until() is some(until) {
    @calendar.day_of(until)
  } else {
    lead.wall.date
  }

  entry = Entry { inquiry, day, outcome: decision.outcome }
  proof stays_fair(@history(), entry)
  settle(edit @accounts, @plan, entry, lead, decision, proof_only(@logbook.entries))
  @logbook.record(entry)
  decision.outcome
}

spec fn Dealer.accepts(self, inquiry: Inquiry) -> Bool {
  rules.is_in_month(@plan, inquiry.at)
    and @plan.grades.has(inquiry.grade)
    and every entry in @logbook.entries { entry.inquiry.id != inquiry.id }
}

// Returns the agent whom the buyer would go back to, or none if they're new or their agent has
// left.
pub fn Dealer.agent_of(self, buyer: Str) -> Text? {
  claim result == @history().usual_agent(buyer)

  if @logbook.latest_agent(buyer) is some(latest) { return latest }
  earlier = try @plan.buyers.get(buyer)
  if @plan.agents.has(earlier) { earlier } else { none }
}

// Where an inquiry falls in the plan: its local time, the position of its grade, and the positions
// of the accounts that cover its area.
data Lead { wall: zone.LocalTime, grade: Size, covering: List<Size> }

fn Dealer.admit(self, inquiry: Inquiry) -> Lead {
  claim succeeds == @accepts(inquiry)
  claim if succeeds { result.wall == @calendar.wall_time(inquiry.at) }
  claim if succeeds { result.places(inquiry, @plan) } by {
    prove every position in result.covering {
      position < @accounts.size and @plan.covers(@plan.shares[position], inquiry.area)
    } by {
      prove is_listed(@accounts_by_area, inquiry.area, position)
    }
  }

  id = inquiry.id
  if @logbook.has(id) { fail InquiryError { id, problem: :repeated_id } }
  grade = @plan.grades.keys().find(inquiry.grade)
    else fail InquiryError { id, problem: :unknown_grade }
  wall = @calendar.wall_time(inquiry.at) else fail InquiryError { id, problem: :outside_month }
  if wall.date.year_month() != @plan.month { fail InquiryError { id, problem: :outside_month } }
  Lead { wall, grade, covering: @accounts_by_area.get(inquiry.area) else [] }
}

// Brings the accounts up to date with an entry that's about to follow the `earlier` ones.
fn settle(
  edit accounts: List<Account>,
  plan: Plan,
  entry: Entry,
  lead: Lead,
  decision: Decision,
  earlier: ProofOnly<List<Entry>>,
) {
  spec history = History { plan, entries: earlier }

  proved require belong_to(accounts, plan) and lead.places(entry.inquiry, plan)
  proved require entry.outcome == decision.outcome and decision.has_right_receiver(plan)
  proved require every account in accounts { history.adds_up_to(account.share, account.tallies) }
  proved require every account in accounts { history.counts_as(account.share, account.counted) }
  proved require every account in accounts { history.is_due(account.share, account.due) }
  proved require decision.has_right_contenders(history, entry.inquiry)
  proved require every account in accounts { account.burst.units == history.burst(account.share) }
  proved require every account in accounts {
    account.drought.units == history.drought(account.share)
  }

  claim belong_to(accounts, plan)
  claim every account in accounts {
    account.burst.units == history.followed_by(entry).burst(account.share)
  }

  claim every account in accounts {
    account.drought.units == history.followed_by(entry).drought(account.share)
  }

  claim every account in accounts {
    history.followed_by(entry).adds_up_to(account.share, account.tallies)
  }

  claim every account in accounts {
    history.followed_by(entry).counts_as(account.share, account.counted)
  }

  claim every account in accounts {
    history.followed_by(entry).is_due(account.share, account.due)
  }

  claim every i, before in old accounts {
    if asked_for_pause(plan, before.share.agent, entry.inquiry.at) {
      accounts[i].entitlement() == before.entitlement()
    }
  }

  is_assigned = entry.outcome is not :unassigned(_)
  weight = accrue(edit accounts, plan, entry.inquiry, lead, is_assigned)
  if decision.receiver is some(position) { accounts[position].receive(lead.grade, weight) }
  update_limits(edit accounts, decision)

  prove every i, account in accounts {
    history.followed_by(entry).adds_up_to(account.share, account.tallies)
  } by {
    still_adds_up(
      history,
      entry,
      account.share,
      lead.grade,
      (old accounts)[i].tallies,
      account.tallies,
    )
  }
}

// Gives each share its part of the inquiry, and returns the lead's weight. If any part was waived,
// that's only what was earned, or the agent who paused would win it back from whoever covered.
fn accrue(
  edit accounts: List<Account>,
  plan: Plan,
  inquiry: Inquiry,
  lead: Lead,
  is_assigned: Bool,
) -> Amount {
  proved require belong_to(accounts, plan) and lead.places(inquiry, plan)
  claim result.units == rules.weight(plan, inquiry)
  claim accounts.size == old accounts.size
  claim every i, before in old accounts {
    has_accrued(accounts[i], before, plan, inquiry, lead.grade, is_assigned)
  }

  var earned: Amount = 0, is_any_paused = false
  for at, position in lead.covering {
    invariant every i, before in old accounts {
      if lead.covering[..at].has(i) {
        has_accrued(accounts[i], before, plan, inquiry, lead.grade, is_assigned)
      } else {
        accounts[i] == before
      }
    }

    invariant earned.units == earned_by(lead.covering[..at], plan, inquiry)
    invariant is_any_paused == is_paused_among(lead.covering[..at], plan, inquiry)

    prove not lead.covering[..at].has(position)
    edit account = accounts[position]
    is_paused = plan.agents[account.share.agent].is_paused(inquiry.at)
    account.accrue(lead.grade, is_paused, is_assigned)
    if is_paused { is_any_paused = true } else { earned += part_of_a_lead(account.share.percent) }
  }

  proof weight_by_positions(plan, inquiry, lead)
  if is_any_paused { min(earned, 1) } else { 1 }
}

fn update_limits(edit accounts: List<Account>, decision: Decision) {
  proved require are_apart(decision.contenders)
  proved require every contender in decision.contenders { contender.position < accounts.size }
  claim accounts.size == old accounts.size
  claim every i, before in old accounts {
    accounts[i].share == before.share
      and accounts[i].tallies == before.tallies
      and accounts[i].counted == before.counted
      and accounts[i].due == before.due
  }

  claim if decision.is_limited {
    have_bursts_after(accounts, old accounts, decision.contenders, decision.receiver)
  } else {
    every i, before in old accounts { accounts[i].burst == before.burst }
  }

  claim have_droughts_after(accounts, old accounts, decision.contenders, decision.receiver)

  for contender in decision.contenders {
    takes_lead = decision.receiver == contender.position
    edit account = accounts[contender.position]
    if decision.is_limited {
      account.burst = catch_up.burst_after(account.burst, contender.pace, takes_lead)
    }

    account.drought = catch_up.drought_after(account.drought, contender.floor, takes_lead)
  }
}

// Where an inquiry is to go. `receiver` is the position of the account that it counts toward.
data Decision {
  outcome: Outcome,
  receiver: Size? = none,
  contenders: List<Contender> = [],
  is_limited: Bool = false,  // The limit on bursts and the floors apply to this lead.
}

fn Dealer.decide(self, inquiry: Inquiry, lead: Lead) -> Decision {
  proved require lead.places(inquiry, @plan)
  claim @history().allows(inquiry, result.outcome) and result.has_right_receiver(@plan)
  claim result.has_right_contenders(@history(), inquiry)

  if @agent_of(inquiry.buyer) is some(agent) and @opening(agent, inquiry, lead) is some(opening) {
    @keep_with(agent, opening, inquiry, lead)
  } else {
    @deal_afresh(inquiry, lead)
  }
}

fn if_later(opening: Moment, inquiry: Inquiry) -> Moment? {
  if opening > inquiry.at { opening } else { none }
}

fn Dealer.keep_with(self, agent: Str, opening: Moment, inquiry: Inquiry, lead: Lead) -> Decision {
  proved require lead.places(inquiry, @plan) and @history().keeper(inquiry) == agent
  proved require @history().opening(agent, inquiry) == opening
  claim @history().allows(inquiry, result.outcome) and result.has_right_receiver(@plan)
  claim result.has_right_contenders(@history(), inquiry)

  proof ranks_as_history(self, inquiry, lead)
  held_until = if_later(opening, inquiry)
  own = lead.covering.filter(position => @accounts[position].share.agent == agent)
  receiver = furthest_behind(@accounts, own, lead.grade)
    else return Decision { outcome: :kept(agent, none, held_until) }
  prove @history().is_agents_furthest_behind(@plan.shares[receiver], inquiry)
  Decision { outcome: :kept(agent, @accounts[receiver].share.neighborhood, held_until), receiver }
}

fn Dealer.deal_afresh(self, inquiry: Inquiry, lead: Lead) -> Decision {
  proved require lead.places(inquiry, @plan) and @history().keeper(inquiry) is none
  claim @history().allows(inquiry, result.outcome) and result.has_right_receiver(@plan)
  claim result.has_right_contenders(@history(), inquiry)

  offers = @eligible_offers(inquiry, lead)
  is_limited = @is_limited(offers, inquiry, lead)
  contenders = @with_limits(offers, inquiry, lead, is_limited)
  receiver = @choose(contenders, inquiry, lead, is_limited)
    else return Decision { outcome: :unassigned(@closest_obstacle(inquiry, lead)) }
  share = @accounts[receiver].share
  chosen = offers.first_where(offer => offer.position == receiver) else panic("it's eligible")
  outcome: Outcome = :dealt(share.agent, share.neighborhood, if_later(chosen.opening, inquiry))
  Decision { outcome, receiver, contenders, is_limited }
}

// An account that could take a lead, and its agent's opening.
data Offer { position: Size, opening: Moment }

// A lead is only held if nobody can take it at once. Then those who open within the grace share it,
// or whoever opens first would get the whole night's inquiries.
fn Dealer.eligible_offers(self, inquiry: Inquiry, lead: Lead) -> List<Offer> {
  proved require lead.places(inquiry, @plan)
  claim are_eligible_offers(result, @history(), inquiry)
  claim if result.is_empty() {
    every share in @plan.shares { @history().offer(share, inquiry) is none }
  }

  at_once = lead.covering.filter(position => @obstacle(position, inquiry, lead.wall) is none)
  prove every position, share in @plan.shares {
    at_once.has(position) == (@history().offer(share, inquiry) == inquiry.at)
  } by {
    opens_at_once(@history(), share.agent, inquiry)
  }

  if not at_once.is_empty() or @plan.hold.hours == 0 {
    offers = at_once.map(position => Offer { position, opening: inquiry.at })
    prove offers.map(offer => offer.position) == at_once
    proof eligible_at_once(@history(), inquiry, at_once)
    return offers
  }

  offers = @all_offers(inquiry, lead)
  soonest = offers.map(offer => offer.opening).min() else return []
  within_grace = offers.filter(offer => offer.opening <= soonest + 1h * @plan.hold.grace)
  proof eligible_later(@history(), inquiry, offers, soonest, within_grace)
  within_grace
}

fn Dealer.all_offers(self, inquiry: Inquiry, lead: Lead) -> List<Offer> {
  proved require lead.places(inquiry, @plan)
  claim are_all_offers(result, @history(), inquiry)

  var offers = List<Offer>()
  for at, position in lead.covering {
    invariant are_offers(offers, @history(), inquiry)
    invariant every offer in offers { lead.covering[..at].has(offer.position) }
    invariant every done in lead.covering[..at] {
      if @history().offer(@plan.shares[done], inquiry) is not none { has_offer(offers, done) }
    }

    name = @accounts[position].share.agent
    if @plan.agents[name].speaks(inquiry.language)
        and @opening(name, inquiry, lead) is some(opening) {
      offers.push(Offer { position, opening })
    }
  }

  offers
}

// An account that's eligible for a lead, and its pace and floor against the others that are.
data Contender {
  position: Size,
  pace: Amount,
  floor: Amount,
  overdue: Amount,
  keeps_last_place: Bool,
}

fn Dealer.with_limits(
  self,
  offers: [Offer],
  inquiry: Inquiry,
  lead: Lead,
  is_limited: Bool,
) -> List<Contender> {
  proved require lead.places(inquiry, @plan) and are_eligible_offers(offers, @history(), inquiry)
  proved require is_limited == @history().is_limited(inquiry)
  claim are_eligible(result, @history(), inquiry)

  eligible = offers.map(offer => offer.position)
  var held = Map<Str, Amount>(), at_stake: Amount = 0
  for at, position in eligible {
    invariant at_stake.units == stake_of(eligible[..at], @plan.shares, none)
    invariant every agent: Text {
      (held.get(agent) else 0).units == stake_of(eligible[..at], @plan.shares, agent)
    }

    share = @accounts[position].share
    held.get_or_insert(share.agent, 0) += part_of_a_lead(share.percent)
    at_stake += part_of_a_lead(share.percent)
  }

  contenders = offers.map(offer => {
    position = offer.position
    share = @accounts[position].share
    own = held[share.agent]
    rivals = at_stake - own
    pace = catch_up.pace_of(@plan.catch_up, share.percent, held: own, rivals)
    floor: Amount = if is_limited {
      catch_up.floor_of(@plan.catch_up, share.percent, held: own, rivals)
    } else {
      0
    }

    overdue = catch_up.overdue(@plan.catch_up, @accounts[position].drought, floor)
    keeps_last_place = @keeps_last_place(offer, inquiry, lead)
    Contender { position, pace, floor, overdue, keeps_last_place }
  })

  prove contenders.size == eligible.size
    and every at, contender in contenders { contender.position == eligible[at] }
  prove every contender in contenders {
    contender.pace.units == @history().pace(@plan.shares[contender.position], inquiry)
      and contender.floor.units == @history().floor(@plan.shares[contender.position], inquiry)
  } by {
    limits_by_positions(@history(), inquiry, eligible, @plan.shares[contender.position])
  }

  contenders
}

// Poor leads could otherwise fill a cap every day before a better one came.
fn Dealer.keeps_last_place(self, offer: Offer, _inquiry: Inquiry, lead: Lead) -> Bool {
  proved require lead.places(_inquiry, @plan) and offer.position < @plan.shares.size
  proved require @history().opening(@plan.shares[offer.position].agent, _inquiry) == offer.opening
  claim result == @history().keeps_last_place(@plan.shares[offer.position], _inquiry)

  account = @accounts[offer.position]
  proof lacks_as_history(@history(), account, lead.grade, _inquiry.grade)
  name = account.share.agent
  cap = @plan.agents[name].daily_cap else return false
  cap >= 2
    and account.lacks_better(than: lead.grade)
    and @leads_on(name, @calendar.day_of(offer.opening)) == cap - 1
}

// A pause leaves nobody behind. But those who covered it may be ahead by what a rival couldn't
// take, and without a floor they'd get none of the leads that nobody is owed.
fn Dealer.is_limited(self, offers: [Offer], inquiry: Inquiry, lead: Lead) -> Bool {
  proved require lead.places(inquiry, @plan) and are_eligible_offers(offers, @history(), inquiry)
  claim result == @history().is_limited(inquiry)

  proof ranks_as_history(self, inquiry, lead)
  is_anyone_owed = offers.any(offer => @accounts[offer.position].owed(lead.grade) > 0)
  @follows(:outage, offers, inquiry) or (not is_anyone_owed and @follows(:pause, offers, inquiry))
}

fn Dealer.follows(self, kind: AbsenceKind, offers: [Offer], _inquiry: Inquiry) -> Bool {
  proved require are_eligible_offers(offers, @history(), _inquiry)
  claim result == @history().follows(kind, _inquiry)

  offers.any(offer => {
    agent = @plan.agents[@plan.shares[offer.position].agent]
    agent.is_back_from(kind, after: @calendar.month_start, offer.opening)
  })
}

// The limit on bursts and a kept place only decide between agents. Neither leaves a buyer without
// one.
fn Dealer.choose(
  self,
  contenders: [Contender],
  _inquiry: Inquiry,
  lead: Lead,
  is_limited: Bool,
) -> Size? {
  proved require lead.places(_inquiry, @plan) and are_eligible(contenders, @history(), _inquiry)
  proved require is_limited == @history().is_limited(_inquiry)
  claim if result is some(winner) {
    has_contender(contenders, winner) and @history().is_next(@plan.shares[winner], _inquiry)
  } else {
    contenders.is_empty()
  }

  proof ranks_as_history(self, _inquiry, lead)
  if not is_limited {
    return furthest_behind(@accounts, most_willing(contenders), lead.grade)
  }

  within_limit = contenders.filter(contender => {
    catch_up.allows(@plan.catch_up, @accounts[contender.position].burst, contender.pace)
  })

  pool = if within_limit.is_empty() { contenders } else { within_limit[..] }
  furthest_behind(@accounts, most_willing(most_overdue(pool)), lead.grade)
}

// Returns the contenders that are most overdue, which is all of them if none is.
fn most_overdue(pool: [Contender]) -> List<Contender> {
  claim result.is_empty() == pool.is_empty()
  claim every first in result {
    pool.has(first) and every other in pool {
      other.overdue < first.overdue or (other.overdue == first.overdue and result.has(other))
    }
  }

  most = pool.map(contender => contender.overdue).max() else return []
  pool.filter(contender => contender.overdue == most)
}

// Returns the positions of the contenders that don't keep their last place, or of all if they all
// do.
fn most_willing(pool: [Contender]) -> List<Size> {
  claim result.is_empty() == pool.is_empty()
  claim every position in result {
    any first in pool {
      first.position == position and every other in pool {
        if other.keeps_last_place == first.keeps_last_place {
          result.has(other.position)
        } else {
          other.keeps_last_place
        }
      }
    }
  }

  do_all_keep = pool.all(contender => contender.keeps_last_place)
  pool
    .filter(contender => do_all_keep or not contender.keeps_last_place)
    .map(contender => contender.position)
}

// Returns the first moment, from the inquiry's time on, when the agent is available. That's none if
// it isn't within the plan's hold, or if they're on a pause when the buyer asks.
fn Dealer.opening(self, name: Str, inquiry: Inquiry, lead: Lead) -> Moment? {
  proved require lead.places(inquiry, @plan)
  claim result == @history().opening(name, inquiry)

  if @unavailability(name, inquiry.at, lead.wall) is none { return inquiry.at }
  agent = @plan.agents[name]
  last = @calendar.deadline(@plan, inquiry.at)
  if last == inquiry.at or agent.is_paused(inquiry.at) { return none }
  var at = inquiry.at
  loop {
    invariant inquiry.at <= at <= last
    invariant every earlier: Moment {
      if inquiry.at <= earlier <= at { not @history().is_free(name, earlier) }
    }

    spec tried = at
    at = next_chance(agent, @calendar, at)
    prove every between: Moment {
      if tried <= between < at and between <= last { not @history().is_free(name, between) }
    } by {
      still_not_free(self, name, tried, between)
    }

    if at > last { return none }
    wall = @calendar.wall_time(at) else continue

    // Clocks can go back into last month, whose leads aren't counted here.
    if wall.date.year_month() >= @plan.month and @unavailability(name, at, wall) is none {
      return at
    }
  }
}

// Returns why the agent can't take any lead at this time, or none if they're available.
fn Dealer.unavailability(self, name: Str, at: Moment, wall: zone.LocalTime) -> Obstacle? {
  claim if local_time(@plan, at) == wall { (result is none) == @history().is_available(name, at) }

  agent = @plan.agents[name]
  if agent.is_away(at) { return :away }
  if not agent.is_in_hours(wall) { return :off_hours }
  if agent.daily_cap is some(cap) and @leads_on(name, wall.date) >= cap { return :at_cap }
  none
}

// Last month's leads fill a day's cap as this month's do.
fn Dealer.leads_on(self, name: Str, day: time.Date) -> Int {
  (@held_over.get((Text(name), day)) else 0) + @logbook.leads_on(name, day)
}

// Returns why an account that covers the inquiry's area can't take it at once, or none if it can.
fn Dealer.obstacle(self, position: Size, inquiry: Inquiry, wall: zone.LocalTime) -> Obstacle? {
  claim if local_time(@plan, inquiry.at) == wall {
    agent = @accounts[position].share.agent
    (result is none)
      == (rules.speaks(@plan, agent, inquiry) and @history().is_available(agent, inquiry.at))
  }

  name = @accounts[position].share.agent
  if not @plan.agents[name].speaks(inquiry.language) { return :language }
  @unavailability(name, inquiry.at, wall)
}

// Explains an unassigned inquiry by the agent who came closest to taking it.
fn Dealer.closest_obstacle(self, inquiry: Inquiry, lead: Lead) -> Obstacle {
  obstacles = lead.covering.filter_map(position => @obstacle(position, inquiry, lead.wall))
  obstacles.max_by(obstacle => Int(obstacle)) else :no_share
}

// Those that are owed the lead come first, since unassigned inquiries put a large share behind so
// fast that it could take all the rest. Each candidate is about to earn its part of the lead, so
// that's counted. A tie goes to the account that's further behind over all grades, so that the
// first in the plan doesn't get the first lead of every grade.
fn furthest_behind(accounts: [Account], candidates: [Size], grade: Size) -> Size? {
  claim if result is some(winner) { candidates.has(winner) } else { candidates.is_empty() }
  claim if result is some(winner) {
    every rival in candidates {
      (accounts[rival].owed(grade), accounts[rival].behind_with_lead(grade))
        <= (accounts[winner].owed(grade), accounts[winner].behind_with_lead(grade))
    }
  }

  candidates.max_by(position => {
    account = accounts[position]
    part = part_of_a_lead(account.share.percent)
    (account.owed(grade), account.behind_with_lead(grade), account.behind_in_all() + part)
  })
}
