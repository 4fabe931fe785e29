// Step 1: an agent's opening, which is the first moment when they could be handed a lead.
part of dealer

// Returns the first moment, from the inquiry's time on, when the agent is available. That's none if
// it isn't within the plan's hold, or if they're on a pause when the buyer asks.
fn Dealer.opening(self, name: Str, lead: Lead) -> Moment? {
  proved require lead.is_placed_in(@plan)
  claim result == @history().opening(name, lead.inquiry)

  if @unavailability(name, lead.inquiry.at, lead.wall) is none { return lead.inquiry.at }
  agent = @plan.agents[name]
  last = @calendar.deadline(@plan, lead.inquiry.at)
  if last == lead.inquiry.at or agent.is_paused(lead.inquiry.at) { return none }
  var at = lead.inquiry.at
  loop {
    invariant lead.inquiry.at <= at <= last
    invariant every earlier: Moment {
      if lead.inquiry.at <= earlier <= at { not @history().is_free(name, earlier) }
    }

    spec tried = at
    at = next_chance(agent, @calendar, at)
    prove every between: Moment {
      if tried <= between < at and between <= last { not @history().is_free(name, between) }
    } by {
      still_not_free(self, name, tried, between)
    }

    if at > last { return none }
    wall = @calendar.wall_time(at) else continue

    // Clocks can go back into last month, whose leads aren't counted here.
    if wall.date.year_month() >= @plan.month and @unavailability(name, at, wall) is none {
      return at
    }
  }
}

// Returns why the agent can't take any lead at this time, or none if they're available.
fn Dealer.unavailability(self, name: Str, at: Moment, wall: zone.LocalTime) -> Obstacle? {
  claim if local_time(@plan, at) == wall { (result is none) == @history().is_available(name, at) }

  agent = @plan.agents[name]
  if agent.is_away(at) { return :away }
  if not agent.is_in_hours(wall) { return :off_hours }
  if agent.daily_cap is some(cap) and @leads_on(name, wall.date) >= cap { return :at_cap }
  none
}

// Last month's leads fill a day's cap as this month's do.
fn Dealer.leads_on(self, name: Str, day: time.Date) -> Int {
  (@held_over.get((Text(name), day)) else 0) + @logbook.leads_on(name, day)
}

type DailyCounts = Map<(Text, time.Date), Int>

fn count_held_over(plan: Plan, calendar: Calendar) -> DailyCounts {
  proved require calendar.is_for(plan)
  claim are_daily_counts(result, plan.held_over, plan)

  var counts: DailyCounts = Map()
  for lead in plan.held_over {
    if calendar.wall_time(lead.at) is some(wall) { counts.increment((lead.agent, wall.date)) }
  }

  counts
}

// Returns the next moment at which an agent who isn't available `at` this one might be, so that the
// search can jump there. That's the end of their absence, or else the start of a shift, midnight or
// a change of the clocks.
fn next_chance(agent: Agent, calendar: Calendar, at: Moment) -> Moment {
  proved require is_on_calendar(at)
  claim result > at
  claim every between: Moment {
    if at <= between < result and is_on_calendar(between) {
      is_no_better(agent, calendar, between, than: at)
    }
  }

  if agent.away_until(at) is some(back) { return back }
  now = calendar.since_midnight(at)
  start = agent.next_start(now)
  chance = at + (start - now)
  prove every between: Moment {
    if at <= between < chance
        and is_on_calendar(between)
        and calendar.clocks.offset_at(between) == calendar.clocks.offset_at(at) {
      is_no_better(agent, calendar, between, than: at)
    }
  } by {
    until_next_start(agent, calendar, at, between, now, start)
  }

  if calendar.clocks.next_change(at) is some(change) { min(chance, change) } else { chance }
}
