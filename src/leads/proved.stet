// Harm that can't come of dealing by the rules in rules.stet, which every Dealer does.
import time
import ./logbook { Entry, Inquiry, Outcome }
import ./plans { Plan, Share, are_distinct }
import ./report { Report, count_assigned, mentions, spares_agents }
import ./rules {
  History, asked_for_pause, earns, end_of_9999, exact_pace, has_begun, count_handovers,
  months_after, is_in_month, is_on_calendar, one_lead, speaks,
}

// A lead that's dealt afresh is counted as received by exactly one share, and no lead is by two.
pub proof fn is_received_once(history: History, inquiry: Inquiry, outcome: Outcome) {
  spec receivers = history.plan.shares.count(share => outcome.counts_toward(share))

  require are_distinct(history.plan.shares) and history.allows(inquiry, outcome)

  claim receivers == if outcome is :dealt(_, _, _) | :kept(_, some(_), _) { 1 } else { 0 }
}

// A lead reaches its agent within the plan's hours, at a moment when they can take it, and there
// was no earlier one. It's never held beyond the year 9999.
pub proof fn is_handed_over_promptly(
  history: History,
  inquiry: Inquiry,
  outcome: Outcome,
  agent: Text,
) {
  spec at = outcome.held_until() else inquiry.at

  require history.allows(inquiry, outcome) and outcome.agent() == agent

  claim 0s <= at - inquiry.at <= 1h * history.plan.hold.hours
  claim at == inquiry.at or at <= end_of_9999(history.plan)
  claim has_begun(history.plan, at) and history.is_available(agent, at)
  claim every earlier: Moment {
    if inquiry.at <= earlier < at and has_begun(history.plan, earlier) {
      not history.is_available(agent, earlier)
    }
  }
}

// An inquiry isn't unassigned if an agent who suits it is available at any moment that the buyer
// could wait for, in the month or after it, unless they were on a pause when the buyer asked.
pub proof fn is_assigned_if_possible(
  history: History,
  inquiry: Inquiry,
  outcome: Outcome,
  agent: Text,
  at: Moment,
) {
  spec plan = history.plan

  require history.allows(inquiry, outcome)
  require history.usual_agent(inquiry.buyer) == agent or any share in plan.shares {
    share.agent == agent and plan.covers(share, inquiry.area) and speaks(plan, agent, inquiry)
  }

  require 0s <= at - inquiry.at <= 1h * plan.hold.hours
  require has_begun(plan, at) and is_on_calendar(inquiry.at) and at <= end_of_9999(plan)
  require history.is_available(agent, at) and not asked_for_pause(plan, agent, inquiry.at)

  claim outcome is not :unassigned(_)

  prove history.is_free(agent, at)
}

// This and the next are about two months that are run by themselves. What they require of each
// report is what `deal_month` claims. No inquiry is in both reports.
pub proof fn is_listed_in_one_month(
  first: Report,
  plan: Plan,
  second: Report,
  other: Plan,
  inquiry: Inquiry,
) {
  require first.keeps_to_month(plan) and second.keeps_to_month(other)
  require other.time_zone == plan.time_zone and other.month != plan.month

  claim mentions(first.assignments, first.unassigned, inquiry) == 0
    or mentions(second.assignments, second.unassigned, inquiry) == 0
}

// If the next plan has the report's `held_over`, the two reports together never hand an agent more
// than their cap on any day. If their cap changes, it's the larger one that's never exceeded.
pub proof fn caps_hold_across_months(
  first: Report,
  plan: Plan,
  second: Report,
  next: Plan,
  name: Text,
  cap: Int,
  day: time.Date,
) {
  require first.keeps_to_month(plan) and spares_agents(first.assignments, plan)
  require second.keeps_to_month(next) and spares_agents(second.assignments, next)
  require next.time_zone == plan.time_zone and next.month > plan.month
  require next.held_over == first.held_over
  require plan.agents.get(name)?.daily_cap is some(before) and before <= cap
  require next.agents.get(name)?.daily_cap is some(after) and after <= cap

  claim count_assigned(first.assignments, plan, name, day)
      + count_assigned(second.assignments, next, name, day)
    <= cap
}

// Whatever the plan's hold, a returning buyer whose agent is available goes to them at once.
pub proof fn available_agent_keeps_buyer(
  history: History,
  inquiry: Inquiry,
  outcome: Outcome,
  agent: Text,
) {
  require history.allows(inquiry, outcome) and history.usual_agent(inquiry.buyer) == agent
  require is_in_month(history.plan, inquiry.at) and history.is_available(agent, inquiry.at)
  claim outcome.agent() == agent and outcome.held_until() is none

  prove history.is_free(agent, inquiry.at)
}

// A buyer only waits for an agent other than their own if no share could take them at once. Nor do
// they wait more than the grace beyond the first moment at which one could.
pub proof fn nobody_waits_needlessly(
  history: History,
  inquiry: Inquiry,
  outcome: Outcome,
  share: Share,
  at: Moment,
) {
  spec plan = history.plan

  require history.allows(inquiry, outcome) and outcome is :dealt(_, _, _)
  require plan.shares.has(share)
    and plan.covers(share, inquiry.area)
    and speaks(plan, share.agent, inquiry)
  require inquiry.at <= at and has_begun(plan, at) and history.is_available(share.agent, at)
  require not asked_for_pause(plan, share.agent, inquiry.at)

  claim if outcome.held_until() is some(until) {
    at > inquiry.at and until <= at + 1h * plan.hold.grace
  }

  prove history.is_free(share.agent, at)
}

// Unless an agent who could take a lead is back from an outage, or from a pause with no eligible
// share owed it, only a returning buyer or a kept place keeps it from the eligible share that ranks
// highest, whatever bursts and droughts there have been.
pub proof fn nobody_is_held_back(
  history: History,
  inquiry: Inquiry,
  outcome: Outcome,
  share: Share,
) {
  require history.allows(inquiry, outcome) and history.returns_to(inquiry) is none
  require history.plan.shares.has(share) and history.is_eligible(share, inquiry)
  require not history.follows(:outage, inquiry)
  require not history.follows(:pause, inquiry) or history.is_anyone_owed(inquiry)
  require not history.keeps_last_place(share, inquiry)

  claim any winner in history.plan.shares {
    outcome.counts_toward(winner) and history.ranks_as_high(winner, share, inquiry)
  }
}

// Only a returning buyer, the limit on bursts, a floor or a kept place sends a lead past an
// eligible share that's owed it, to one that's owed less. Bursts and floors only do after an
// outage.
pub proof fn owed_shares_come_first(
  history: History,
  inquiry: Inquiry,
  outcome: Outcome,
  share: Share,
) {
  require history.allows(inquiry, outcome) and history.returns_to(inquiry) is none
  require history.plan.shares.has(share) and history.is_eligible(share, inquiry)
  require history.owed(share, inquiry) > 0

  claim any winner in history.plan.shares {
    outcome.counts_toward(winner)
      and (history.owed(winner, inquiry) >= history.owed(share, inquiry)
        or history.keeps_last_place(share, inquiry)
        or (history.follows(:outage, inquiry)
          and (not history.is_within_limit(share, inquiry)
            or history.overdue(winner, inquiry) > 0)))
  }
}

// A share that's waiting for a better lead doesn't have its agent's last place filled by a poorer
// one that a rival could take, unless the rival is keeping a place too or is at the limit on
// bursts, or the share is overdue.
pub proof fn last_place_is_left_for_better(
  history: History,
  inquiry: Inquiry,
  outcome: Outcome,
  share: Share,
  rival: Share,
) {
  spec shares = history.plan.shares

  require are_distinct(shares) and shares.has(share) and shares.has(rival)
  require history.allows(inquiry, outcome) and history.returns_to(inquiry) is none
  require history.keeps_last_place(share, inquiry)
  require history.is_eligible(rival, inquiry) and not history.keeps_last_place(rival, inquiry)
  require not history.is_limited(inquiry)
    or (history.is_within_limit(rival, inquiry) and history.overdue(share, inquiry) == 0)

  claim outcome is :dealt(_, _, _) and not outcome.counts_toward(share)
}

// During a pause, a lead puts a share back by no more than the area's other shares earned from it,
// and so never by the part that was given up. If all the others are paused, it costs nothing. That
// goes for both of the ranking's counts.
pub proof fn covering_costs_nothing(history: History, entry: Entry, share: Share, next: Inquiry) {
  spec plan = history.plan
  spec later = history.followed_by(entry)
  spec lost = max(
    history.deficit_with_lead(share, next) - later.deficit_with_lead(share, next),
    history.owed(share, next) - later.owed(share, next),
  )

  require are_distinct(plan.shares) and plan.shares.has(share)
  require any paused in plan.shares {
    plan.covers(paused, entry.inquiry.area)
      and asked_for_pause(plan, paused.agent, entry.inquiry.at)
  }

  claim lost
    <= plan.shares.sum(other => if other == share { 0 } else { earns(plan, other, entry.inquiry) })
  claim lost <= 0 or any other in plan.shares {
    other != share
      and plan.covers(other, entry.inquiry.area)
      and not asked_for_pause(plan, other.agent, entry.inquiry.at)
  }
}

// Nor does the agent who paused move up or down the line meanwhile.
pub proof fn pause_keeps_its_place(history: History, entry: Entry, share: Share, next: Inquiry) {
  require history.allows(entry.inquiry, entry.outcome)
  require asked_for_pause(history.plan, share.agent, entry.inquiry.at)
  claim history.followed_by(entry).deficit_with_lead(share, next)
    == history.deficit_with_lead(share, next)
  claim history.followed_by(entry).owed(share, next) == history.owed(share, next)
}

// Take any stretch of the month that ends with a lead that's dealt to a share under the limit.
// However far behind the share was, it took no more of such leads in that stretch than its pace and
// the plan's burst. This leaves out a stretch whose last lead found every eligible share at the
// limit, since somebody has to take it.
pub proof fn catches_up_gradually(history: History, share: Share, from: Int, last: Int) {
  require history.is_fair() and are_distinct(history.plan.shares) and history.plan.shares.has(share)
  require 0 <= from <= last < history.entries.size
  require history.entries[last].outcome is :dealt(_, _, _)
  require history.entries[last].outcome.counts_toward(share)
  require history.before(last).is_limited(history.entries[last].inquiry)
  require has_choice(history.before(last), history.entries[last].inquiry)
  claim excess_between(history, share, from, last + 1) <= history.plan.catch_up.burst.units

  spec entry = history.entries[last]
  prove history.before(last).allows(entry.inquiry, entry.outcome)
  burst_covers_excess(history, share, from, last)
}

// Unless an area is oversold, the paces of an agent's shares leave their rivals part of each lead,
// however many shares they have. That's before each is rounded up by less than 0.0001.
pub proof fn rivals_are_left_something(history: History, agent: Text, inquiry: Inquiry) {
  require history.agents_stake(agent, inquiry) < history.at_stake(inquiry) <= one_lead
  claim paces_rounded_down(history, agent, inquiry, history.plan.shares) < one_lead

  paces_add_up(history, agent, inquiry, history.plan.shares)
}

// Take any stretch of the month that ends with a lead that a share was passed over for, after an
// outage, or after a pause with no eligible share owed it. However far ahead the share was, it got
// no less in that stretch than its floor less the plan's burst. This leaves out a stretch whose
// last lead found the share at its own limit on bursts, or went to another that was overdue.
pub proof fn is_not_shut_out(history: History, share: Share, from: Int, last: Int) {
  require history.is_fair() and history.plan.shares.has(share)
  require 0 <= from <= last < history.entries.size
  require history.before(last).is_limited(history.entries[last].inquiry)
  require is_passed_over(history.before(last), share, history.entries[last])
  claim missed_between(history, share, from, last + 1) <= history.plan.catch_up.burst.units

  spec entry = history.entries[last]
  prove history.before(last).allows(entry.inquiry, entry.outcome)
  drought_covers_missed(history, share, from, last)
}

// Unless an area is oversold, a floor is at least the share's percentage over the plan's factor,
// however many rivals are catching up.
pub proof fn floor_is_worth_having(history: History, share: Share, inquiry: Inquiry) {
  spec factor = history.plan.catch_up.factor
  spec agents_stake = history.agents_stake(share.agent, inquiry)

  require history.is_limited(inquiry)
  require 0 <= agents_stake < history.at_stake(inquiry) <= one_lead

  claim history.floor(share, inquiry) >= share.percent.units / factor
}

spec fn is_passed_over(history: History, share: Share, entry: Entry) -> Bool {
  entry.outcome is :dealt(_, _, _)
    and not entry.outcome.counts_toward(share)
    and history.is_eligible(share, entry.inquiry)
    and history.is_within_limit(share, entry.inquiry)
    and every other in history.plan.shares {
      if entry.outcome.counts_toward(other) { history.overdue(other, entry.inquiry) == 0 }
    }
}

// The share's floor in each lead that it was eligible for, less the leads that were dealt to it.
spec fn missed_between(history: History, share: Share, from: Int, until: Int) -> Int {
  require 0 <= from <= until <= history.entries.size
  decreases until

  if until == from { return 0 }
  missed_between(history, share, from, until - 1)
    + history.before(until - 1).missed(share, history.entries[until - 1])
}

proof fn drought_covers_missed(history: History, share: Share, from: Int, until: Int) {
  require 0 <= from <= until <= history.entries.size
  decreases until
  claim missed_between(history, share, from, until) <= history.before(until).drought(share)

  if until > from {
    drought_covers_missed(history, share, from, until - 1)
    prove identical(history.before(until).before(until - 1), history.before(until - 1))
  }
}

spec fn paces_rounded_down(
  history: History,
  agent: Text,
  inquiry: Inquiry,
  shares: [Share],
) -> Int {
  shares.sum(share => {
    is_counted = share.agent == agent and history.is_eligible(share, inquiry)
    if is_counted { history.pace(share, inquiry) - 1 } else { 0 }
  })
}

spec fn has_choice(history: History, inquiry: Inquiry) -> Bool {
  any share in history.plan.shares {
    history.is_eligible(share, inquiry) and history.is_within_limit(share, inquiry)
  }
}

// Of the leads that the limit applied to, those that were dealt to the share, less its pace in each
// one that it was eligible for.
spec fn excess_between(history: History, share: Share, from: Int, until: Int) -> Int {
  require 0 <= from <= until <= history.entries.size
  decreases until

  if until == from { return 0 }
  excess_between(history, share, from, until - 1)
    + history.before(until - 1).excess(share, history.entries[until - 1])
}

proof fn burst_covers_excess(history: History, share: Share, from: Int, until: Int) {
  require 0 <= from <= until <= history.entries.size
  decreases until
  claim excess_between(history, share, from, until) <= history.before(until).burst(share)

  if until > from {
    burst_covers_excess(history, share, from, until - 1)
    prove identical(history.before(until).before(until - 1), history.before(until - 1))
  }
}

proof fn paces_add_up(history: History, agent: Text, inquiry: Inquiry, shares: [Share]) {
  spec factor = history.plan.catch_up.factor
  spec agents_stake = history.agents_stake(agent, inquiry)
  spec rivals = history.at_stake(inquiry) - agents_stake
  spec own =
    shares.sum(share => if share.agent == agent { history.stake(share, inquiry) } else { 0 })

  require agents_stake >= 0 and rivals > 0 and agents_stake + rivals <= one_lead

  claim (agents_stake * factor + rivals) * paces_rounded_down(history, agent, inquiry, shares)
    <= factor * one_lead * own

  if shares.last() is some(last) {
    paces_add_up(history, agent, inquiry, shares[..shares.size - 1])
    pace_is_in_proportion(factor, last.percent.units, agents_stake, rivals)
  }
}

proof fn pace_is_in_proportion(factor: Int, own: Int, agents_stake: Int, rivals: Int) {
  require factor >= 1
    and own > 0
    and agents_stake >= 0
    and rivals > 0
    and agents_stake + rivals <= one_lead
  claim (agents_stake * factor + rivals) * (exact_pace(factor, own, agents_stake, rivals) - 1)
    <= factor * one_lead * own
}
