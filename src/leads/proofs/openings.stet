// The terms and lemmas for the claims in openings.stet.
part of dealer

spec fn are_daily_counts(counts: DailyCounts, leads: [plans.Handover], plan: Plan) -> Bool {
  every key: (Text, time.Date) {
    (counts.get(key) else 0) == count_handovers(leads, plan, key.0, key.1)
  }
}

// The agent is away at the `later` moment, or it's off the calendar, or else it's the same day and
// nothing that kept them from work has ended.
spec fn is_no_better(agent: Agent, calendar: Calendar, later: Moment, than: Moment) -> Bool {
  after = calendar.wall_time(later) else return true
  agent.is_away(later)
    or (not agent.is_away(than)
      and calendar.wall_time(than) is some(before)
      and after.date == before.date
      and (agent.works_at(before) or not agent.works_at(after)))
}

proof fn still_not_free(dealer: Dealer, name: Text, tried: Moment, later: Moment) {
  require dealer.plan.agents.get(name) is some(agent)
    and is_no_better(agent, dealer.calendar, later, than: tried)
  require not dealer.history().is_free(name, tried)
  claim not dealer.history().is_free(name, later)
}

proof fn until_next_start(
  agent: Agent,
  calendar: Calendar,
  at: Moment,
  later: Moment,
  now: Duration,
  start: Duration,
) {
  spec offset = 1s * calendar.clocks.offset_at(at).seconds

  require is_on_calendar(at) and is_on_calendar(later) and not agent.is_away(at)
  require calendar.clocks.offset_at(later) == calendar.clocks.offset_at(at)
  require now.micros() == (at + offset).micros().floor_mod(day_micros)
  require at <= later < at + (start - now) and start <= 24h
  require agent.starts_no_shift(after: now, before: start)

  claim is_no_better(agent, calendar, later, than: at)

  within_a_day(at + offset, later + offset)
  if calendar.wall_time(at) is some(before) and calendar.wall_time(later) is some(after) {
    only_starts_with_a_shift(agent, before, after)
  }
}

const day_micros = 86_400_000_000

// Two moments of one day have the same date, and their times of day are what they seem. Beyond the
// ends of the calendar, those are the same too.
proof fn within_a_day(early: Moment, late: Moment) {
  spec now = early.micros().floor_mod(day_micros)
  spec then = now + late.micros() - early.micros()

  require early <= late and then < day_micros

  claim time.date(early) == time.date(late)
  claim time.time_of_day(early).ms_since_midnight() == time.time_of_day(late).ms_since_midnight()
    or (time.time_of_day(early).ms_since_midnight() == now / 1000
      and time.time_of_day(late).ms_since_midnight() == then / 1000)
}
