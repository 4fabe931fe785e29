// An agent's languages, hours, cap and time away.
import json { Json }
import time
import unicode
import zone

// Names are compared as they're spelled, so a stray space would quietly make another name.
pub type Name = Text
  where not it.is_blank(), "can't be blank",
    unicode.trim(it) == it, "can't begin or end with a space"

pub type Cap = Int where it >= 0, "can't be negative"
pub type Weekday = mon | tue | wed | thu | fri | sat | sun

// A shift starts on each of its days. Unless `until` is later than `from`, it ends on the next day.
pub data Shift { days: List<Weekday>, from: time.TimeOfDay, until: time.TimeOfDay }

// `pause` is an absence that the agent asked for. `outage` is any other, such as a fault of the
// site.
pub type AbsenceKind = pause | outage

pub data Absence { kind: AbsenceKind, from: Moment, until: Moment }
  where from < until, "an absence has to end after it starts"

pub data Agent {
  languages: List<Name>,
  hours: List<Shift>? = none,  // An agent who gives no hours takes leads at any time.
  daily_cap: Cap? = none,
  absences: List<Absence> = [],
}

pub Agent is Json

const day_ms = 86_400_000

// The claims think of a shift as a stretch of a week that repeats. Its length is above zero, and at
// most a day.
spec fn Shift.includes(self, wall: zone.LocalTime) -> Bool {
  length = (@until.ms_since_midnight() - @from.ms_since_midnight() - 1).floor_mod(day_ms) + 1
  now = (wall.date.weekday() - 1) * day_ms + wall.time.ms_since_midnight()
  any day in @days {
    start = Int(day) * day_ms + @from.ms_since_midnight()
    (now - start).floor_mod(7 * day_ms) < length
  }
}

pub spec fn Agent.works_at(self, wall: zone.LocalTime) -> Bool {
  shifts = @hours else return true
  any shift in shifts { shift.includes(wall) }
}

fn Shift.covers(self, wall: zone.LocalTime) -> Bool {
  claim result == @includes(wall)

  today = wall.date.weekday() - 1
  starts_today = @days.any(day => Int(day) == today)
  started_yesterday = @days.any(day => (Int(day) + 1) % 7 == today)
  now = wall.time.ms_since_midnight()
  from = @from.ms_since_midnight()
  until = @until.ms_since_midnight()
  if from < until { return starts_today and from <= now < until }
  (starts_today and from <= now) or (started_yesterday and now < until)
}

pub fn Agent.is_in_hours(self, wall: zone.LocalTime) -> Bool {
  claim result == @works_at(wall)

  shifts = @hours else return true
  shifts.any(shift => shift.covers(wall))
}

pub spec fn Agent.starts_no_shift(self, after: Duration, before: Duration) -> Bool {
  shifts = @hours else return true
  every shift in shifts { not (after < 1ms * shift.from.ms_since_midnight() < before) }
}

// Returns the next time of day at which any shift starts, or else the day's end. Both it and `now`
// count from midnight.
pub fn Agent.next_start(self, now: Duration) -> Duration {
  claim result <= 24h and (result == 24h or now < result)
  claim @starts_no_shift(after: now, before: result)

  shifts = @hours else return 24h
  var soonest = 24h
  for shift in shifts {
    start = 1ms * shift.from.ms_since_midnight()
    if now < start < soonest { soonest = start }
  }

  soonest
}

// Returns when the last of the agent's current absences ends, or none if they aren't away.
pub fn Agent.away_until(self, at: Moment) -> Moment? {
  claim if result is some(back) {
    any absence in @absences { absence.from <= at < back and absence.until == back }
  } else {
    not @is_away(at)
  }

  @absences
    .filter(absence => absence.from <= at < absence.until)
    .map(absence => absence.until)
    .max()
}

pub fn Agent.is_away(self, at: Moment) -> Bool {
  @absences.any(absence => absence.from <= at < absence.until)
}

pub fn Agent.is_back_from(self, kind: AbsenceKind, after: Moment, at: Moment) -> Bool {
  @absences.any(absence => absence.kind == kind and after < absence.until <= at)
}

pub fn Agent.is_paused(self, at: Moment) -> Bool {
  // The times rule out nearly every absence, so testing them first is quicker.
  @absences.any(absence => absence.from <= at < absence.until and absence.kind is :pause)
}

// A buyer who names no language can talk to anyone.
pub fn Agent.speaks(self, language: Name?) -> Bool {
  wanted = unicode.name_key(language else return true)
  @languages.any(spoken => unicode.name_key(spoken) == wanted)
}

// Within a day, an agent only comes to work at the start of a shift.
pub proof fn only_starts_with_a_shift(agent: Agent, early: zone.LocalTime, late: zone.LocalTime) {
  spec from = early.time.ms_since_midnight()
  spec until = late.time.ms_since_midnight()

  require early.date == late.date and from <= until
  require if agent.hours is some(shifts) {
    every shift in shifts { not (from < shift.from.ms_since_midnight() <= until) }
  }

  claim if agent.works_at(late) { agent.works_at(early) }
}
