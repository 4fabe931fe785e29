// Deals inquiries among the agents, one at a time. This file admits an inquiry and takes it through
// README.md's steps, which are in these places:
//   1       Openings                                      openings.stet
//   2       Returning buyers                              `decide`, below
//   3       Eligible shares                               offers.stet
//   4 to 7  Bursts, floors, kept places and the ranking   limits.stet, and then choosing.stet
//   8       The accounts                                  settling.stet
import time
import zone
import ./accounts { Account, Amount, part_of_a_lead }
import ./agents { AbsenceKind, Agent, only_starts_with_a_shift }
import ./calendar { Calendar }
import ./catch_up
import ./logbook { Entry, Inquiry, Logbook, Obstacle, Outcome, count_leads }
import ./plans { Plan, PlanError, Share, are_distinct, is_in_order, is_listed, is_rising }
import ./rules {
  History, asked_for_pause, count_handovers, earns, handover, has_room, is_on_calendar, local_time,
  one_lead,
}

part openings, offers, limits, choosing, settling
part proofs/dealer, proofs/openings, proofs/offers, proofs/limits, proofs/choosing, proofs/settling

pub type Dealer {
  pub readonly plan: Plan,
  internal readonly accounts: List<Account>,  // One for each of the plan's shares, in order.
  internal readonly logbook: Logbook,
  calendar: Calendar,
  accounts_by_area: Map<Text, List<Size>>,
  held_over: DailyCounts,
}
  // Every inquiry so far went where the rules in rules.stet allowed.
  claim History { plan: @plan, entries: @logbook.entries }.is_fair()

  // Each account holds just what those inquiries gave its share.
  claim History { plan: @plan, entries: @logbook.entries }.explains(@accounts)

  // No daily cap is exceeded.
  claim every name, _ in @plan.agents {
    every day: time.Date {
      has_room(@plan, name, day, count_leads(@logbook.entries, name, day))
    }
  }

  // The days and the indexes agree with the plan, and the plan is valid.
  claim are_daily_counts(@held_over, @plan.held_over, @plan)
  claim every entry in @logbook.entries {
    rules.is_on(entry.day, @plan, handover(entry.inquiry, entry.outcome))
  }
  claim @calendar.is_for(@plan)
  claim are_distinct(@plan.shares) and @plan.knows_who_has_left()
  claim @plan.is_indexed_by(@accounts_by_area, @plan.shares.size) and is_in_order(@accounts_by_area)

internal spec fn Dealer.history(self) -> History {
  History { plan: @plan, entries: @logbook.entries }
}

pub table InquiryProblem | message: Str {
  repeated_id            | "another inquiry has the same id"
  unknown_grade          | "its grade isn't in the plan"
  outside_month          | "it isn't in the plan's month"
}

pub data InquiryError { id: Text, problem: InquiryProblem }

pub InquiryError is Shown {
  fn text(self) -> Text { "inquiry {@id}: {@problem.message}" }
}

pub fn Dealer.new(take plan: Plan) -> Dealer fails PlanError {
  claim if succeeds {
    result.logbook.entries.is_empty() and identical(result.plan, old plan)
  }

  plan.validate()
  calendar = Calendar.new(plan)
  accounts = plan.shares.map(share => Account.new(share, plan.grades))
  accounts_by_area = plan.shares_by_area()
  held_over = count_held_over(plan, calendar)
  Dealer { plan, accounts, logbook: Logbook.new(), calendar, accounts_by_area, held_over }
}

// Gives the inquiry to an agent, at once or at a later moment, or leaves it unassigned, and records
// that in the logbook. An inquiry that fails changes nothing.
pub fn Dealer.deal(edit self, take inquiry: Inquiry) -> Outcome fails InquiryError {
  claim succeeds == (old self).accepts(old inquiry)
  claim if fails { identical(self, old self) }
  claim identical(@plan, old @plan)

  // The inquiry is recorded once, with the outcome that's returned.
  claim if succeeds {
    local_time(@plan, handover(old inquiry, result)) is some(wall)
      and @logbook.entries
        == old @logbook.entries + [Entry { inquiry: old inquiry, day: wall.date, outcome: result }]
  }

  claim if succeeds { (old self).history().allows(old inquiry, result) }

  // An agent is only handed a lead while they're available.
  claim if succeeds and result.agent() is some(agent) {
    (old self).history().is_available(agent, handover(old inquiry, result))
  }

  // Nobody earns anything, of any grade, during a pause that they asked for.
  claim @accounts.size == old @accounts.size
  claim every i, before in old @accounts {
    if asked_for_pause(@plan, before.share.agent, old inquiry.at) {
      @accounts[i].entitlement() == before.entitlement()
    }
  }

  lead = @admit(inquiry)
  decision = @decide(lead)
  day = if decision.outcome.held_until() is some(until) {
    @calendar.day_of(until)
  } else {
    lead.wall.date
  }

  spec entry = Entry { inquiry: lead.inquiry, day, outcome: decision.outcome }
  spec turn = Turn { earlier: @logbook.entries, entry }
  proof stays_fair(@history(), entry)
  settle(edit @accounts, @plan, lead, decision, proof_only(turn))
  proof pauses_earn_nothing(turn.before(@plan), entry, old @accounts, @accounts)
  @logbook.record(Entry { inquiry: take lead.inquiry, day, outcome: decision.outcome })
  decision.outcome
}

// An inquiry, and where it falls in the plan: its local time, the position of its grade, and the
// positions of the accounts that cover its area.
data Lead { inquiry: Inquiry, wall: zone.LocalTime, grade: Size, covering: List<Size> }

spec fn Dealer.accepts(self, inquiry: Inquiry) -> Bool {
  rules.is_in_month(@plan, inquiry.at)
    and @plan.grades.has(inquiry.grade)
    and every entry in @logbook.entries { entry.inquiry.id != inquiry.id }
}

fn Dealer.admit(self, take inquiry: Inquiry) -> Lead {
  claim succeeds == @accepts(old inquiry)
  claim if succeeds { result.inquiry == old inquiry }
  claim if succeeds { result.is_placed_in(@plan) } by {
    prove every position in result.covering {
      position < @accounts.size and @plan.covers(@plan.shares[position], result.inquiry.area)
    } by {
      prove is_listed(@accounts_by_area, result.inquiry.area, position)
    }
  }

  id = inquiry.id
  if @logbook.has(id) { fail InquiryError { id, problem: :repeated_id } }
  grade = @plan.grades.keys().find(inquiry.grade)
    else fail InquiryError { id, problem: :unknown_grade }
  wall = @calendar.wall_time(inquiry.at) else fail InquiryError { id, problem: :outside_month }
  if wall.date.year_month() != @plan.month { fail InquiryError { id, problem: :outside_month } }
  covering: List<Size> = @accounts_by_area.get(inquiry.area) else []
  Lead { covering, inquiry, wall, grade }
}

// Where an inquiry is to go. `receiver` is the position of the account that it counts toward, and
// `contenders` are the shares that it was dealt among, unless it's a returning buyer's.
data Decision { outcome: Outcome, receiver: Size? = none, contenders: List<Contender> = [] }

// A returning buyer goes to their agent, if that agent has an opening.
fn Dealer.decide(self, lead: Lead) -> Decision {
  proved require lead.is_placed_in(@plan)
  claim result.is_right(@history(), lead)

  if @agent_of(lead.inquiry.buyer) is some(agent) and @opening(agent, lead) is some(opening) {
    @return_to_agent(agent, opening, lead)
  } else {
    @deal_afresh(lead)
  }
}

// Returns the agent whom the buyer would go back to, or none if they're new or their agent has
// left.
pub fn Dealer.agent_of(self, buyer: Str) -> Text? {
  claim result == @history().usual_agent(buyer)

  if @logbook.latest_agent(buyer) is some(latest) { return latest }
  earlier = try @plan.buyers.get(buyer)
  if @plan.agents.has(earlier) { earlier } else { none }
}

// The lead counts toward the highest ranked of the agent's shares that cover the area, if any does.
fn Dealer.return_to_agent(self, agent: Str, opening: Moment, lead: Lead) -> Decision {
  proved require lead.is_placed_in(@plan) and @history().returns_to(lead.inquiry) == agent
  proved require @history().opening(agent, lead.inquiry) == opening
  claim result.is_right(@history(), lead)

  proof ranks_as_history(self, lead)
  held_until = if_later(opening, lead.inquiry)
  own = lead.covering.filter(position => @accounts[position].share.agent == agent)
  receiver = own.max_by(position => @accounts[position].rank(lead.grade))
    else return Decision { outcome: :kept(agent, none, held_until) }
  prove @history().ranks_highest_of_own(@plan.shares[receiver], lead.inquiry)
  Decision { outcome: :kept(agent, @accounts[receiver].share.neighborhood, held_until), receiver }
}

// Steps 3 to 7, for any other inquiry.
fn Dealer.deal_afresh(self, lead: Lead) -> Decision {
  proved require lead.is_placed_in(@plan) and @history().returns_to(lead.inquiry) is none
  claim result.is_right(@history(), lead)

  contenders = @contenders(@eligible_offers(lead), lead)
  winner = @choose(contenders, lead)
    else return Decision { outcome: :unassigned(@closest_obstacle(lead)) }
  share = @accounts[winner.position].share
  outcome: Outcome = :dealt(share.agent, share.neighborhood, if_later(winner.opening, lead.inquiry))
  Decision { outcome, receiver: winner.position, contenders }
}

fn if_later(opening: Moment, inquiry: Inquiry) -> Moment? {
  if opening > inquiry.at { opening } else { none }
}
