// Where to look for an agent's opening. Availability only begins at a few kinds of moment, so the
// search can jump from one of those to the next.
import time
import ./agents { Agent, only_starts_with_a_shift }
import ./calendar { Calendar }
import ./rules { is_on_calendar }

part proofs/openings

// The agent is away at the `later` moment, or it's off the calendar, or else it's the same day and
// nothing that kept them from work has ended.
pub spec fn is_no_better(agent: Agent, calendar: Calendar, later: Moment, than: Moment) -> Bool {
  after = calendar.wall_time(later) else return true
  agent.is_away(later)
    or (not agent.is_away(than)
      and calendar.wall_time(than) is some(before)
      and after.date == before.date
      and (agent.works_at(before) or not agent.works_at(after)))
}

// Returns the next moment at which an agent who isn't available `at` this one might be. That's the
// end of their absence, or else the start of a shift, midnight or a change of the clocks.
pub fn next_chance(agent: Agent, calendar: Calendar, at: Moment) -> Moment {
  proved require is_on_calendar(at)
  claim result > at
  claim every between: Moment {
    if at <= between < result and is_on_calendar(between) {
      is_no_better(agent, calendar, between, than: at)
    }
  }

  if agent.away_until(at) is some(back) { return back }
  now = calendar.since_midnight(at)
  start = agent.next_start(now)
  chance = at + (start - now)
  prove every between: Moment {
    if at <= between < chance
        and is_on_calendar(between)
        and calendar.clocks.offset_at(between) == calendar.clocks.offset_at(at) {
      is_no_better(agent, calendar, between, than: at)
    }
  } by {
    until_next_start(agent, calendar, at, between, now, start)
  }

  if calendar.clocks.next_change(at) is some(change) { min(chance, change) } else { chance }
}
