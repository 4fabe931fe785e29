// The rules of dealing, for claims to use. They go by the plan and by where earlier inquiries went,
// and never by the dealer's own balances or indexes. None of this is built into the program.
import time
import tzdata
import zone
import ./accounts { Account, Balance, Tally }
import ./agents { AbsenceKind }
import ./logbook { Entry, Inquiry, Outcome, count_leads, last_agent }
import ./plans { Handover, Plan, Share }

// Amounts here are in ten-thousandths of a lead, which are also hundredths of a percent.
pub const one_lead = 10_000

pub spec data History { plan: Plan, entries: List<Entry> }

// The history as it was when the entry at this position came to be dealt.
pub spec fn History.before(self, at: Int) -> History {
  require 0 <= at <= @entries.size

  History { plan: @plan, entries: @entries[..at] }
}

pub spec fn History.followed_by(self, entry: Entry) -> History {
  History { plan: @plan, entries: @entries + [entry] }
}

// Every inquiry is of the plan's month, went where the rules allowed at the time, and was counted
// on the day that it was handed over.
pub spec fn History.is_fair(self) -> Bool {
  opaque
  every at, entry in @entries {
    is_in_month(@plan, entry.inquiry.at)
      and @before(at).allows(entry.inquiry, entry.outcome)
      and is_on(entry.day, @plan, handover(entry.inquiry, entry.outcome))
  }
}

pub spec fn handover(inquiry: Inquiry, outcome: Outcome) -> Moment {
  outcome.held_until() else inquiry.at
}

pub spec fn History.allows(self, inquiry: Inquiry, outcome: Outcome) -> Bool {
  opaque
  returns_to = @returns_to(inquiry)
  @is_on_time(inquiry, outcome) and match outcome {
    // A returning buyer stays with their agent if that agent has an opening, and nobody else is
    // treated as one. The lead counts toward a share of theirs, if one covers the area.
    :kept(agent, none, _) => returns_to == agent and every share in @plan.shares {
      share.agent != agent or not @plan.covers(share, inquiry.area)
    }
    :kept(agent, some(_), _) => returns_to == agent and any share in @plan.shares {
      outcome.counts_toward(share) and @ranks_highest_of_own(share, inquiry)
    }

    // Any other lead goes to the eligible share that's next in line.
    :dealt(_, _, _) => returns_to is none and any share in @plan.shares {
      outcome.counts_toward(share) and @is_eligible(share, inquiry) and @is_next(share, inquiry)
    }

    // No inquiry is left unassigned while an agent could take it in time.
    :unassigned(_) => returns_to is none
      and every share in @plan.shares { @offer(share, inquiry) is none }
  }
}

// A lead is handed over at its own agent's opening, and is called held only if that's later.
pub spec fn History.is_on_time(self, inquiry: Inquiry, outcome: Outcome) -> Bool {
  agent = outcome.agent() else return true
  @opening(agent, inquiry) == handover(inquiry, outcome) and outcome.held_until() != inquiry.at
}

// Where the limit on bursts applies, a share that's within it comes before one that isn't, and then
// the more overdue does. After that, one that keeps its last place comes last, and the ranking
// decides the rest.
pub spec fn History.is_next(self, share: Share, inquiry: Inquiry) -> Bool {
  is_limited = @is_limited(inquiry)
  every rival in @plan.shares {
    if @is_eligible(rival, inquiry) {
      if is_limited and @is_within_limit(rival, inquiry) != @is_within_limit(share, inquiry) {
        @is_within_limit(share, inquiry)
      } else if is_limited and @overdue(rival, inquiry) != @overdue(share, inquiry) {
        @overdue(rival, inquiry) < @overdue(share, inquiry)
      } else if @keeps_last_place(rival, inquiry) != @keeps_last_place(share, inquiry) {
        @keeps_last_place(rival, inquiry)
      } else {
        @ranks_as_high(share, rival, inquiry)
      }
    }
  }
}

// Of its agent's shares that cover the area, none ranks higher than this one.
pub spec fn History.ranks_highest_of_own(self, share: Share, inquiry: Inquiry) -> Bool {
  @plan.covers(share, inquiry.area) and every other in @plan.shares {
    if other.agent == share.agent and @plan.covers(other, inquiry.area) {
      @ranks_as_high(share, other, inquiry)
    }
  }
}

// Shares rank by what they're owed of the inquiry's grade, and then by their deficit on it.
pub spec fn History.ranks_as_high(self, share: Share, rival: Share, inquiry: Inquiry) -> Bool {
  if @owed(rival, inquiry) != @owed(share, inquiry) {
    @owed(rival, inquiry) < @owed(share, inquiry)
  } else {
    @deficit_with_lead(rival, inquiry) <= @deficit_with_lead(share, inquiry)
  }
}

// A deficit is what a share has earned, less what its leads count for in the ranking. This is the
// one on the inquiry's grade, for a share that could take it and so earns its part.
pub spec fn History.deficit_with_lead(self, share: Share, inquiry: Inquiry) -> Int {
  opaque
  @earned(share, inquiry.grade) + share.percent.units - @counted(share, inquiry.grade)
}

// The same, but counting only the inquiries that were assigned, and this one. The share is owed the
// lead unless this is zero.
pub spec fn History.owed(self, share: Share, inquiry: Inquiry) -> Int {
  opaque

  claim result >= 0

  with_lead = @earned_of_assigned(share, inquiry.grade) + share.percent.units
  max(with_lead - @counted(share, inquiry.grade), 0)
}

pub spec fn History.is_within_limit(self, share: Share, inquiry: Inquiry) -> Bool {
  @burst(share) + one_lead - @pace(share, inquiry) <= @plan.catch_up.burst.units
}

// This is zero unless passing the share over would leave it more than the burst short of its floor.
pub spec fn History.overdue(self, share: Share, inquiry: Inquiry) -> Int {
  max(@drought(share) + @floor(share, inquiry) - @plan.catch_up.burst.units, 0)
}

// The agent has a cap of at least 2, with just one place left on the day that they'd be handed the
// lead, and the share is at least a whole lead behind on a better grade.
pub spec fn History.keeps_last_place(self, share: Share, inquiry: Inquiry) -> Bool {
  opaque
  agent = @plan.agents.get(share.agent) else return false
  cap = agent.daily_cap else return false
  opening = @opening(share.agent, inquiry) else return false
  wall = local_time(@plan, opening) else return false
  cap >= 2 and cap - @handed(share.agent, wall.date) == 1 and @lacks_better(share, inquiry.grade)
}

pub spec fn History.lacks_better(self, share: Share, than: Text) -> Bool {
  opaque
  least = @plan.grades.get(than) else return false
  any grade, points in @plan.grades {
    points > least and @earned(share, grade) - @counted(share, grade) >= one_lead
  }
}

// A share earns its percentage of each inquiry in its neighborhood, unless its agent asked for a
// pause at that time. Then it waives as much.
pub spec fn earns(plan: Plan, share: Share, inquiry: Inquiry) -> Int {
  if asked_for_pause(plan, share.agent, inquiry.at) { 0 } else { part_in(plan, share, inquiry) }
}

pub spec fn waives(plan: Plan, share: Share, inquiry: Inquiry) -> Int {
  if asked_for_pause(plan, share.agent, inquiry.at) { part_in(plan, share, inquiry) } else { 0 }
}

spec fn part_in(plan: Plan, share: Share, inquiry: Inquiry) -> Int {
  if plan.covers(share, inquiry.area) { share.percent.units } else { 0 }
}

pub spec fn receives(share: Share, outcome: Outcome) -> Int {
  if outcome.counts_toward(share) { one_lead } else { 0 }
}

// What an inquiry's lead counts for in the ranking. While anyone in its area is on a pause,
// that's only the part that was earned from it, and never more than one lead.
pub spec fn weight(plan: Plan, inquiry: Inquiry) -> Int {
  opaque
  if not is_during_pause(plan, inquiry) { return one_lead }
  min(plan.shares.sum(share => earns(plan, share, inquiry)), one_lead)
}

pub spec fn is_during_pause(plan: Plan, inquiry: Inquiry) -> Bool {
  any share in plan.shares {
    plan.covers(share, inquiry.area) and asked_for_pause(plan, share.agent, inquiry.at)
  }
}

pub spec fn History.earned(self, share: Share, grade: Text) -> Int {
  @entries.sum(entry => if entry.inquiry.grade == grade {
    earns(@plan, share, entry.inquiry)
  } else {
    0
  })
}

pub spec fn History.earned_of_assigned(self, share: Share, grade: Text) -> Int {
  @entries.sum(entry => if entry.inquiry.grade == grade and entry.outcome is not :unassigned(_) {
    earns(@plan, share, entry.inquiry)
  } else {
    0
  })
}

pub spec fn History.waived(self, share: Share, grade: Text) -> Int {
  @entries.sum(entry => if entry.inquiry.grade == grade {
    waives(@plan, share, entry.inquiry)
  } else {
    0
  })
}

pub spec fn History.received(self, share: Share, grade: Text) -> Int {
  @entries.sum(entry => if entry.inquiry.grade == grade {
    receives(share, entry.outcome)
  } else {
    0
  })
}

// The weights of the leads that the share received.
pub spec fn History.counted(self, share: Share, grade: Text) -> Int {
  @entries.sum(entry => if entry.inquiry.grade == grade and entry.outcome.counts_toward(share) {
    weight(@plan, entry.inquiry)
  } else {
    0
  })
}

// Each of the plan's shares has an account, in order, which holds just what this history gives it.
pub spec fn History.explains(self, accounts: [Account]) -> Bool {
  accounts.size == @plan.shares.size and every at, account in accounts {
    account.share == @plan.shares[at]
      and @are_balances(account.share, account.balances)
      and account.burst.units == @burst(account.share)
      and account.drought.units == @drought(account.share)
  }
}

// The share has a balance for each of the plan's grades, in order, and all of them are right.
pub spec fn History.are_balances(self, share: Share, balances: [Balance]) -> Bool {
  opaque
  grades = @plan.grades.entry_list()
  balances.size == grades.size and every at, balance in balances {
    @is_balance(share, grades[at].key, grades[at].value, balance)
  }
}

pub spec fn History.is_balance(
  self,
  share: Share,
  grade: Text,
  points: Int,
  balance: Balance,
) -> Bool {
  @is_tally(share, grade, points, balance.tally)
    and balance.earned_of_assigned.units == @earned_of_assigned(share, grade)
    and balance.counted.units == @counted(share, grade)
}

// The same for a statement, which has only the tallies.
pub spec fn History.adds_up_to(self, share: Share, tallies: [Tally]) -> Bool {
  opaque
  grades = @plan.grades.entry_list()
  tallies.size == grades.size
    and every at, tally in tallies { @is_tally(share, grades[at].key, grades[at].value, tally) }
}

spec fn History.is_tally(self, share: Share, grade: Text, points: Int, tally: Tally) -> Bool {
  tally.grade == grade
    and tally.points == points
    and tally.earned.units == @earned(share, grade)
    and tally.waived.units == @waived(share, grade)
    and tally.received.units == @received(share, grade)
}

// How far the share has lately run ahead of its pace. It never goes below zero, so a share can't
// save up its pace while it's away or ahead.
pub spec fn History.burst(self, share: Share) -> Int {
  decreases @entries.size
  claim result >= 0

  last = @entries.last() else return 0
  earlier = @before(@entries.size - 1)
  max(earlier.burst(share) + earlier.excess(share, last), 0)
}

// What the share took of this entry's lead beyond its pace, which is negative if a rival got it.
// Only a lead that the limit applies to counts.
pub spec fn History.excess(self, share: Share, entry: Entry) -> Int {
  if entry.outcome is :dealt(_, _, _)
      and @is_eligible(share, entry.inquiry)
      and @is_limited(entry.inquiry) {
    receives(share, entry.outcome) - @pace(share, entry.inquiry)
  } else {
    0
  }
}

// The part of a lead that an eligible share may take.
pub spec fn History.pace(self, share: Share, inquiry: Inquiry) -> Int {
  opaque
  agents_stake = @agents_stake(share.agent, inquiry)
  exact_pace(
    @plan.catch_up.factor,
    share.percent.units,
    agents_stake,
    rivals: @at_stake(inquiry) - agents_stake,
  )
}

// How far the share has lately fallen short of its floor.
pub spec fn History.drought(self, share: Share) -> Int {
  decreases @entries.size
  claim result >= 0

  last = @entries.last() else return 0
  earlier = @before(@entries.size - 1)
  max(earlier.drought(share) + earlier.missed(share, last), 0)
}

// What the share missed of its floor in this entry's lead, which is negative if it got the lead.
pub spec fn History.missed(self, share: Share, entry: Entry) -> Int {
  if entry.outcome is :dealt(_, _, _) and @is_eligible(share, entry.inquiry) {
    @floor(share, entry.inquiry) - receives(share, entry.outcome)
  } else {
    0
  }
}

// The part of a lead that an eligible share has to get.
pub spec fn History.floor(self, share: Share, inquiry: Inquiry) -> Int {
  opaque
  if not @is_limited(inquiry) { return 0 }
  agents_stake = @agents_stake(share.agent, inquiry)
  exact_floor(
    @plan.catch_up.factor,
    share.percent.units,
    agents_stake,
    rivals: @at_stake(inquiry) - agents_stake,
  )
}

// The limit on bursts and the floors apply after an outage, and after a pause to a lead that no
// eligible share is owed.
pub spec fn History.is_limited(self, inquiry: Inquiry) -> Bool {
  opaque
  @follows(:outage, inquiry) or (@follows(:pause, inquiry) and not @is_anyone_owed(inquiry))
}

pub spec fn History.is_anyone_owed(self, inquiry: Inquiry) -> Bool {
  any share in @plan.shares { @is_eligible(share, inquiry) and @owed(share, inquiry) > 0 }
}

// An agent who could take the inquiry is back from one of this month's absences by their opening.
pub spec fn History.follows(self, kind: AbsenceKind, inquiry: Inquiry) -> Bool {
  any share in @plan.shares {
    @is_eligible(share, inquiry)
      and @opening(share.agent, inquiry) is some(opening)
      and is_back_from(kind, @plan, share.agent, opening)
  }
}

// How much of the inquiry one agent's eligible shares have paid for.
pub spec fn History.agents_stake(self, agent: Text, inquiry: Inquiry) -> Int {
  @plan.shares.sum(share => if share.agent == agent { @stake(share, inquiry) } else { 0 })
}

// How much of it all the eligible shares have.
pub spec fn History.at_stake(self, inquiry: Inquiry) -> Int {
  @plan.shares.sum(share => @stake(share, inquiry))
}

pub spec fn History.stake(self, share: Share, inquiry: Inquiry) -> Int {
  if @is_eligible(share, inquiry) { share.percent.units } else { 0 }
}

// The share's part of a lead that's split by size, once its agent's shares are `factor` times as
// large. That's rounded up, and is never below the share's `own` percentage.
pub spec fn exact_pace(factor: Int, own: Int, agents_stake: Int, rivals: Int) -> Int {
  opaque
  whole = agents_stake * factor + rivals
  if rivals <= 0 or whole <= 0 { return one_lead }
  max((own * factor * one_lead + whole - 1) / whole, own)
}

// The share's part of a lead that's split by size, once all its rivals are `factor` times as large.
// That's rounded down. With no rivals, there's nobody to be shut out by.
pub spec fn exact_floor(factor: Int, own: Int, agents_stake: Int, rivals: Int) -> Int {
  opaque
  whole = agents_stake + rivals * factor
  if rivals <= 0 or whole <= 0 { 0 } else { own * one_lead / whole }
}

// A buyer whose agent has left has none until they're given another.
pub spec fn History.usual_agent(self, buyer: Text) -> Text? {
  if last_agent(@entries, buyer) is some(latest) { return latest }
  earlier = try @plan.buyers.get(buyer)
  if @plan.former_agents.has(earlier) { none } else { earlier }
}

// The agent who has to get this inquiry because its buyer is theirs, if there's one.
pub spec fn History.returns_to(self, inquiry: Inquiry) -> Text? {
  agent = try @usual_agent(inquiry.buyer)
  if @opening(agent, inquiry) is none { none } else { agent }
}

// If any share can take the inquiry at once, only those that can are eligible. Otherwise it's those
// whose opening is within the grace of the soonest.
pub spec fn History.is_eligible(self, share: Share, inquiry: Inquiry) -> Bool {
  opaque
  own = @offer(share, inquiry) else return false
  every rival in @plan.shares {
    if @offer(rival, inquiry) is some(theirs) {
      own <= if theirs == inquiry.at { theirs } else { theirs + 1h * @plan.hold.grace }
    }
  }
}

// The opening of the share's agent, if the share covers the area and they speak the language.
pub spec fn History.offer(self, share: Share, inquiry: Inquiry) -> Moment? {
  if @plan.covers(share, inquiry.area) and speaks(@plan, share.agent, inquiry) {
    @opening(share.agent, inquiry)
  } else {
    none
  }
}

pub spec fn speaks(plan: Plan, name: Text, inquiry: Inquiry) -> Bool {
  opaque
  plan.agents.get(name) is some(agent) and agent.speaks(inquiry.language)
}

// The first moment, from the inquiry's time on, when the agent could be handed it. An agent who's
// on a pause when the buyer asks has none.
pub spec fn History.opening(self, name: Text, inquiry: Inquiry) -> Moment? {
  opaque

  claim if asked_for_pause(@plan, name, inquiry.at) {
    result is none
  } else {
    @is_first_free(result, name, inquiry.at, deadline(@plan, inquiry.at))
  }

  if asked_for_pause(@plan, name, inquiry.at) { return none }
  @first_free(name, from: inquiry.at, last: deadline(@plan, inquiry.at))
}

// The hold's hours after the buyer asked, as far as the calendar goes.
pub spec fn deadline(plan: Plan, asked: Moment) -> Moment {
  if not is_on_calendar(asked) { return asked }
  max(asked, min(asked + 1h * plan.hold.hours, end_of_9999(plan)))
}

// The year's last moment in UTC, which comes sooner by the plan's clocks if those are ahead.
pub spec fn end_of_9999(plan: Plan) -> Moment {
  opaque

  claim result.ms() <= time.max_millis

  end = Moment.from_ms(time.max_millis) + 999us  // The last microsecond of that millisecond.
  clocks = tzdata.load(plan.time_zone) else return end
  end - 1s * max(clocks.offset_at(end).seconds, 0)
}

pub spec fn is_on_calendar(at: Moment) -> Bool { time.min_millis <= at.ms() <= time.max_millis }

// `found` is the first moment in the range when the agent is free, or none if there's no such
// moment.
pub spec fn History.is_first_free(
  self,
  found: Moment?,
  name: Text,
  from: Moment,
  last: Moment,
) -> Bool {
  (if found is some(first) { from <= first <= last and @is_free(name, first) } else { true })
    and every at: Moment {
      if from <= at <= last and @is_free(name, at) { found is some(first) and first <= at }
    }
}

// This tries every microsecond.
pub spec fn History.first_free(self, name: Text, from: Moment, last: Moment) -> Moment? {
  require from <= last
  decreases last.micros() - from.micros()
  claim @is_first_free(result, name, from, last)

  if @is_free(name, from) { return from }
  if from == last { none } else { @first_free(name, from + 1us, last) }
}

pub spec fn History.is_free(self, name: Text, at: Moment) -> Bool {
  opaque
  @is_available(name, at) and has_begun(@plan, at)
}

pub spec fn History.is_available(self, name: Text, at: Moment) -> Bool {
  agent = @plan.agents.get(name) else return false
  wall = local_time(@plan, at) else return false
  if agent.daily_cap is some(cap) and @handed(name, wall.date) >= cap { return false }
  is_at_work(@plan, name, at)
}

pub spec fn History.handed(self, name: Text, day: time.Date) -> Int {
  count_handovers(@plan.held_over, @plan, name, day) + count_leads(@entries, name, day)
}

pub spec fn count_handovers(leads: [Handover], plan: Plan, name: Text, day: time.Date) -> Int {
  leads.count(lead => lead.agent == name and is_on(day, plan, lead.at))
}

// The agent's cap has room for this many leads on the day, beside those held over from last month.
// If those alone are beyond it, there's room for none.
pub spec fn has_room(plan: Plan, name: Text, day: time.Date, leads: Int) -> Bool {
  agent = plan.agents.get(name) else return true
  cap = agent.daily_cap else return true
  leads <= max(cap - count_handovers(plan.held_over, plan, name, day), 0)
}

pub spec fn is_at_work(plan: Plan, name: Text, at: Moment) -> Bool {
  agent = plan.agents.get(name) else return false
  wall = local_time(plan, at) else return false
  agent.works_at(wall)
    and every absence in agent.absences { not (absence.from <= at < absence.until) }
}

pub spec fn asked_for_pause(plan: Plan, name: Text, at: Moment) -> Bool {
  agent = plan.agents.get(name) else return false
  any absence in agent.absences {
    absence.kind == :pause and absence.from <= at < absence.until
  }
}

pub spec fn is_back_from(kind: AbsenceKind, plan: Plan, name: Text, at: Moment) -> Bool {
  agent = plan.agents.get(name) else return false
  start = first_moment(plan) else return false
  any absence in agent.absences { absence.kind == kind and start < absence.until <= at }
}

// When the plan's month begins. This is none only if its time zone isn't known.
pub spec fn first_moment(plan: Plan) -> Moment? {
  opaque
  clocks = try tzdata.load(plan.time_zone)
  clocks.start_of_day(plan.month.first_day())
}

pub spec fn is_in_month(plan: Plan, at: Moment) -> Bool {
  local_time(plan, at) is some(wall)
    and wall.date.year == plan.month.year
    and wall.date.month == plan.month.month
}

// The clocks show the plan's month or a later one. From an inquiry's time on, that only fails if
// they go back across the month's first midnight, to a day whose caps last month's leads may have
// filled.
pub spec fn has_begun(plan: Plan, at: Moment) -> Bool {
  local_time(plan, at) is some(wall) and months_after(plan, wall.date) >= 0
}

pub spec fn months_after(plan: Plan, day: time.Date) -> Int {
  12 * (day.year - plan.month.year) + day.month - plan.month.month
}

pub spec fn is_on(day: time.Date, plan: Plan, at: Moment) -> Bool {
  local_time(plan, at) is some(wall) and wall.date == day
}

// This is none if the plan's time zone isn't known, or its clocks are outside the years 0 to 9999.
pub spec fn local_time(plan: Plan, at: Moment) -> zone.LocalTime? {
  opaque
  clocks = try tzdata.load(plan.time_zone)
  shown = at + 1s * clocks.offset_at(at).seconds
  if not is_on_calendar(shown) { return none }
  zone.LocalTime { date: time.date(shown), time: time.time_of_day(shown) }
}
