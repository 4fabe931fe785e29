// Where to look for an agent's opening. Availability only begins at a few kinds of moment, so the
// search can jump from one of those to the next.
import time
import zone
import ./agents { Agent, only_starts_with_a_shift }
import ./plans { Plan }
import ./rules { deadline, end_of_9999, is_on_calendar }

part proofs/openings

// Returns what the clocks show, or none if that's outside the years 0 to 9999. Use this and not
// `to_local`, which clamps to those years, both by the clocks and in UTC.
pub fn wall_time(clocks: zone.Zone, at: Moment) -> zone.LocalTime? {
  shown = at + 1s * clocks.offset_at(at).seconds
  if not (time.min_millis <= shown.ms() <= time.max_millis) { return none }
  zone.LocalTime { date: time.date(shown), time: time.time_of_day(shown) }
}

// Returns the last moment of the year 9999, by these clocks or in UTC, whichever comes first.
pub fn calendar_end(clocks: zone.Zone) -> Moment {
  in_utc = Moment.from_ms(time.max_millis) + 999us
  min(in_utc, in_utc - 1s * clocks.offset_at(in_utc).seconds)
}

// Returns the last moment to look at. Nothing is held outside the years 0 to 9999, where the
// zone's changes aren't known.
pub fn last_chance(plan: Plan, asked: Moment, end: Moment) -> Moment {
  proved require end == end_of_9999(plan)
  claim result == deadline(plan, asked)

  if asked.ms() < time.min_millis or asked > end { return asked }
  min(asked + 1h * plan.hold.hours, end)
}

// The agent is away at the `later` moment, or it's off the calendar, or else it's the same day and
// nothing that kept them from work has ended.
pub spec fn is_no_better(agent: Agent, clocks: zone.Zone, later: Moment, than: Moment) -> Bool {
  after = wall_time(clocks, later) else return true
  agent.is_away(later)
    or (not agent.is_away(than)
      and wall_time(clocks, than) is some(before)
      and after.date == before.date
      and (agent.works_at(before) or not agent.works_at(after)))
}

// Returns the next moment at which an agent who isn't available `at` this one might be. That's the
// end of their absence, or else the start of a shift, midnight or a change of the clocks.
pub fn next_chance(agent: Agent, clocks: zone.Zone, at: Moment) -> Moment {
  proved require is_on_calendar(at)
  claim result > at
  claim every between: Moment {
    if at <= between < result and is_on_calendar(between) {
      is_no_better(agent, clocks, between, than: at)
    }
  }

  if agent.away_until(at) is some(back) { return back }
  shown = at + 1s * clocks.offset_at(at).seconds
  now = shown - shown.round_down(24h)
  start = agent.next_start(now)
  chance = at + (start - now)
  prove every between: Moment {
    if at <= between < chance
        and is_on_calendar(between)
        and clocks.offset_at(between) == clocks.offset_at(at) {
      is_no_better(agent, clocks, between, than: at)
    }
  } by {
    until_next_start(agent, clocks, at, between, now, start)
  }

  if clocks.next_change(at) is some(change) { min(chance, change) } else { chance }
}
