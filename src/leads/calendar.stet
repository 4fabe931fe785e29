// What a plan's clocks show. The calendar has the years 0 to 9999, which is as far as dates go and
// as a zone's changes are known.
import time
import tzdata
import zone
import ./plans { Plan, PlanError }
import ./rules

pub type Calendar {
  pub readonly clocks: zone.Zone,
  pub readonly month_start: Moment,
  end: Moment,  // The last moment of the year 9999, by the clocks or in UTC, whichever comes first.
}

pub spec fn Calendar.is_for(self, plan: Plan) -> Bool {
  rules.first_moment(plan) == @month_start
    and rules.end_of_9999(plan) == @end
    and every at: Moment { rules.local_time(plan, at) == @wall_time(at) }
}

pub fn load_clocks(time_zone: Str) -> zone.Zone fails PlanError {
  tzdata.load(time_zone) else fail PlanError.unknown_time_zone(time_zone)
}

pub fn Calendar.new(plan: Plan) -> Calendar fails PlanError {
  claim if succeeds { result.is_for(plan) }

  clocks = load_clocks(plan.time_zone)

  // `max_millis` is where the year's last millisecond starts, and a Moment counts microseconds.
  end_in_utc = Moment.from_ms(time.max_millis) + 999us
  end = min(end_in_utc, end_in_utc - 1s * clocks.offset_at(end_in_utc).seconds)
  Calendar { clocks, month_start: clocks.start_of_day(plan.month.first_day()), end }
}

// Returns the moment when a clock in UTC shows what these clocks show `at` this one.
fn Calendar.as_if_utc(self, at: Moment) -> Moment { at + 1s * @clocks.offset_at(at).seconds }

// Returns what the clocks show, or none if that's off the calendar. Use this and not the zone's
// `to_local`, which clamps to the calendar, both by the clocks and in UTC.
pub fn Calendar.wall_time(self, at: Moment) -> zone.LocalTime? {
  shown = @as_if_utc(at)
  if not (time.min_millis <= shown.ms() <= time.max_millis) { return none }
  zone.LocalTime { date: time.date(shown), time: time.time_of_day(shown) }
}

// Returns the time of day that the clocks show, to the microsecond. A wall time stops at the
// millisecond.
pub fn Calendar.since_midnight(self, at: Moment) -> Duration {
  shown = @as_if_utc(at)
  shown - shown.round_down(24h)
}

pub fn Calendar.day_of(self, opening: Moment) -> time.Date {
  wall = @wall_time(opening) else panic("an opening is on the calendar")
  wall.date
}

// Returns the last moment until which an inquiry may be held. Nothing is held off the calendar.
pub fn Calendar.deadline(self, plan: Plan, asked: Moment) -> Moment {
  proved require @is_for(plan)
  claim result == rules.deadline(plan, asked)

  if asked.ms() < time.min_millis or asked > @end { return asked }
  min(asked + 1h * plan.hold.hours, @end)
}
