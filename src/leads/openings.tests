import ./agents { Absence, Weekday }
import ./samples { moment, plan_with, shift, working }

fn starting_at(times: [Str]) -> Agent {
  working(times.map(from => shift(Weekday.all, from, "23:00")))
}

fn chance_in_chicago(agent: Agent, at: Str) -> Moment {
  next_chance(agent, Calendar.new(plan_with([])), moment(at))
}

test "the next chance is the day's next shift, in whatever order they're listed, or else midnight" {
  (at, expected) = each(
    ("2027-01-04T00:00:00-06:00", "2027-01-04T09:00:00-06:00"),
    ("2027-01-04T08:59:59.999999-06:00", "2027-01-04T09:00:00-06:00"),
    ("2027-01-04T09:00:00-06:00", "2027-01-04T14:30:15.250-06:00"),
    ("2027-01-04T15:00:00.000001-06:00", "2027-01-05T00:00:00-06:00"),
    ("1969-12-30T15:00:00-06:00", "1969-12-31T00:00:00-06:00"),
  )
  expect chance_in_chicago(starting_at(["14:30:15.250", "09:00"]), at) == moment(expected)
}

test "a change of the clocks is a chance, since it may land in a shift" {
  (at, expected) = each(
    ("2027-03-14T00:00:00-06:00", "2027-03-14T03:00:00-05:00"),
    ("2027-11-07T01:45:00-05:00", "2027-11-07T01:00:00-06:00"),
  )
  expect chance_in_chicago(starting_at(["02:30"]), at) == moment(expected)
}

test "an agent who's away has no chance until they're back" {
  var ana = starting_at(["09:00"])
  from = moment("2027-01-04T00:00:00-06:00")
  ana.absences = [
    Absence { kind: :pause, from, until: from + 30h },
    Absence { kind: :outage, from, until: from + 50h },
    Absence { kind: :outage, from: from + 60h, until: from + 70h },
  ]
  expect chance_in_chicago(ana, "2027-01-04T00:00:00-06:00") == from + 50h
}
