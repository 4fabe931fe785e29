// Hours, caps and months on days when the clocks change, and east of UTC.
import ./agents { Absence, Agent, Weekday }
import ./dealer { Dealer, InquiryError }
import ./plans { Handover, Hold }
import ./report { Report }
import ./samples { inquiry, moment, plan_with, share, shift, working }

// Ana has all of the East, for a month of 2027.
fn dealer_in(time_zone: Str, month: Int, ana: Agent, hold: Hold = Hold {}) -> Dealer {
  var plan = Plan {
    ..plan_with([share("Ana", "East", 100)]),
    time_zone,
    month: time.YearMonth { year: 2027, month },
    hold,
  }

  plan.agents["Ana"] = ana
  Dealer.new(plan)
}

fn capped(daily_cap: Int) -> Agent { Agent { languages: ["en"], daily_cap } }

// Deals `count` inquiries, a `step` apart. Returns an "A" for each that Ana got, or else a "-".
fn deal_from(edit dealer: Dealer, start: Str, step: Duration, count: Int) -> Text {
  var marks = ""
  for number in 0..count {
    outcome = dealer.deal(inquiry(dealer.logbook.entries.size, moment(start) + step * number))
    marks.add(if outcome.agent() is none { "-" } else { "A" })
  }

  marks
}

// In Chicago, 02:00 becomes 03:00 on Sunday 14 March, and 01:00 on Sunday 7 November.

test "a shift follows the clocks on the day that they change" {
  var spring = dealer_in("America/Chicago", 3, working([shift([:sun], "09:00", "11:00")]))
  expect deal_from(edit spring, "2027-03-07T13:00:00Z", 1h, 5) == "--AA-"
  expect deal_from(edit spring, "2027-03-14T13:00:00Z", 1h, 5) == "-AA--"

  var fall = dealer_in("America/Chicago", 11, working([shift([:sun], "09:00", "11:00")]))
  expect deal_from(edit fall, "2027-11-07T13:00:00Z", 1h, 5) == "--AA-"
}

test "a night shift is an hour shorter in spring, and an hour longer in fall" {
  ana = working([shift([:sat], "22:00", "04:00")])
  var spring = dealer_in("America/Chicago", 3, ana), fall = dealer_in("America/Chicago", 11, ana)
  expect deal_from(edit spring, "2027-03-13T21:00:00-06:00", 1h, 9) == "-AAAAA---"
  expect deal_from(edit fall, "2027-11-06T21:00:00-05:00", 1h, 9) == "-AAAAAAA-"
}

test "a shift inside the skipped hour doesn't happen, and one in the repeated hour happens twice" {
  var spring = dealer_in("America/Chicago", 3, working([shift([:sun], "02:00", "02:30")]))
  expect deal_from(edit spring, "2027-03-14T01:00:00-06:00", 30m, 6) == "------"

  var fall = dealer_in("America/Chicago", 11, working([shift([:sun], "01:00", "01:30")]))
  expect deal_from(edit fall, "2027-11-07T00:30:00-05:00", 30m, 6) == "-A-A--"
}

test "a day of 23 or 25 hours has one cap" {
  (time_zone, month, start, hours) = each(
    ("America/Chicago", 3, "2027-03-14T00:00:00-06:00", 23),
    ("America/Chicago", 11, "2027-11-07T00:00:00-05:00", 25),
    ("Australia/Sydney", 4, "2027-04-04T00:00:00+11:00", 25),
    ("Australia/Sydney", 10, "2027-10-03T00:00:00+10:00", 23),
    ("Asia/Beirut", 3, "2027-03-28T01:00:00+03:00", 23),      // This day has no midnight.
    ("America/Havana", 11, "2027-11-07T00:00:00-04:00", 25),  // And this one has two.
  )
  var dealer = dealer_in(time_zone, month, capped(1))
  expect deal_from(edit dealer, start, 1h, hours + 2) == "A" + "-".repeat(hours - 1) + "A-"
}

test "east of UTC, a cap starts again at local midnight and not at UTC's" {
  var dealer = dealer_in("Asia/Kathmandu", 6, capped(1))
  expect deal_from(edit dealer, "2027-06-09T23:59:59Z", 1s, 2) == "A-"
  expect deal_from(edit dealer, "2027-06-10T18:14:59Z", 1s, 3) == "-A-"
}

test "east of UTC, a shift goes by the local day of the week" {
  var dealer = dealer_in("Pacific/Auckland", 1, working([shift([:mon], "09:00", "10:00")]))
  expect deal_from(edit dealer, "2027-01-03T19:30:00Z", 30m, 4) == "-AA-"  // It's Sunday in UTC.
  expect deal_from(edit dealer, "2027-01-04T19:30:00Z", 30m, 4) == "----"
}

test "east of UTC, the month runs between local midnights, even if the clocks change in it" {
  var dealer = dealer_in("Australia/Sydney", 10, Agent { languages: ["en"] })
  first = moment("2027-09-30T14:00:00Z")
  last = moment("2027-10-31T12:59:59.999Z")
  for number, at in [first, last] {
    expect dealer.deal(inquiry(number, at)) == :dealt("Ana", "East", none)
  }

  for at in [first - 1ms, last + 1ms] {
    expect dealer.deal(inquiry(2, at)) fails InquiryError { problem: :outside_month, .. }
  }
}

test "a pause in the repeated hour covers it just once" {
  from = moment("2027-11-07T01:00:00-06:00")
  ana = Agent { languages: ["en"], absences: [Absence { kind: :pause, from, until: from + 1h }] }
  var dealer = dealer_in("America/Chicago", 11, ana)
  expect deal_from(edit dealer, "2027-11-07T01:00:00-05:00", 30m, 5) == "AA--A"
  expect dealer.accounts[0].tallies()[0].earned == 3 and dealer.accounts[0].tallies()[0].waived == 2
}

// Deals one inquiry, and returns when it's held until.
fn held_until(edit dealer: Dealer, at: Str) -> Moment? {
  dealer.deal(inquiry(dealer.logbook.entries.size, moment(at))).held_until()
}

test "a hold counts hours that really pass, and a shift that starts in the skipped one opens after it" {
  (hours, expected) = each<(Int, Moment?)>((4, moment("2027-03-14T08:00:00Z")), (3, none))
  var dealer =
    dealer_in("America/Chicago", 3, working([shift([:sun], "02:30", "12:00")]), Hold { hours })
  expect held_until(edit dealer, "2027-03-13T22:00:00-06:00") == expected
}

test "a lead that misses a shift in the repeated hour is held until it comes round again" {
  (from, expected) = each(("00:30", "01:00"), ("01:15", "01:15"))
  var dealer =
    dealer_in("America/Chicago", 11, working([shift([:sun], from, "01:30")]), Hold { hours: 1 })
  expect held_until(edit dealer, "2027-11-07T01:45:00-05:00")
    == moment("2027-11-07T{expected}:00-06:00")
}

test "an agent at their cap opens when the next day begins, even if it has no midnight" {
  var dealer = dealer_in("Asia/Beirut", 3, capped(1), Hold { hours: 48 })
  noon = "2027-03-27T12:00:00+02:00"
  expect held_until(edit dealer, noon) is none
  expect held_until(edit dealer, noon) == moment("2027-03-28T01:00:00+03:00")
  expect held_until(edit dealer, noon) == moment("2027-03-29T00:00:00+03:00")
}

test "a lead is held over if it's held past the month's last moment by the plan's clocks" {
  (time_zone, end) = each(
    ("America/Chicago", moment("2027-02-01T00:00:00-06:00")),
    ("Asia/Tokyo", moment("2027-02-01T00:00:00+09:00")),
  )
  (until, is_held_over) = each((end - 1us, false), (end, true))
  ana = Agent { languages: ["en"], absences: [Absence { kind: :outage, from: end - 99h, until }] }
  var dealer = dealer_in(time_zone, 1, ana, Hold { hours: 168 })
  expect held_until(edit dealer, "2027-01-31T00:00:00Z") == until
  expect Report.of(dealer).held_over.map(lead => lead.at) == if is_held_over { [until] } else { [] }
}

// In St. John's, 00:01 on Sunday 1 November 2009 became 23:01 on the Saturday.
test "no lead is held for a day of the month before, whose cap may be full" {
  var plan = Plan {
    ..plan_with([share("Ana", "East", 100)]),
    time_zone: "America/St_Johns",
    month: time.YearMonth { year: 2009, month: 11 },
    hold: Hold { hours: 48 },
  }

  plan.agents["Ana"] = Agent { ..working([shift([:sat], "23:30", "00:30")]), daily_cap: 1 }
  var dealer = Dealer.new(plan)
  expect held_until(edit dealer, "2009-11-01T00:00:30-02:30") is none
  expect dealer.deal(inquiry(1, moment("2009-11-01T00:00:30-02:30"))) == :unassigned(:at_cap)
}

test "no lead is held past the end of the calendar" {
  var plan = Plan {
    ..plan_with([share("Ana", "East", 100)]),
    time_zone: each("America/Chicago", "UTC", "Asia/Tokyo"),
    month: time.YearMonth { year: 9999, month: 12 },
    hold: Hold { hours: 168 },
  }

  plan.agents["Ana"] = working([shift([:mon], "09:00", "17:00")])
  var dealer = Dealer.new(plan)
  expect dealer.deal(inquiry(0, moment("9999-12-30T00:00:00Z"))) == :unassigned(:off_hours)
}

test "the calendar ends by the plan's clocks or in UTC, whichever comes first" {
  (time_zone, last) = each(
    ("America/Chicago", moment("9999-12-31T23:59:59.999999Z")),
    ("UTC", moment("9999-12-31T23:59:59.999999Z")),
    ("Asia/Tokyo", moment("9999-12-31T23:59:59.999999+09:00")),
    ("Australia/Sydney", moment("9999-12-31T23:59:59.999999+11:00")),
  )
  (until, expected) = each<(Moment, Moment?)>((last, last), (last + 1us, none))
  var plan = Plan {
    ..plan_with([share("Ana", "East", 100)]),
    time_zone,
    month: time.YearMonth { year: 9999, month: 12 },
    hold: Hold { hours: 168 },
  }

  plan.agents["Ana"].absences = [Absence { kind: :outage, from: last - 99h, until }]
  var dealer = Dealer.new(plan)
  expect held_until(edit dealer, "9999-12-30T00:00:00Z") == expected
}

// Returns a plan for the calendar's first or last month, in a zone that's always `ahead` hours
// ahead of UTC, and the month's first moment. Both months have 31 days.
fn at_calendars_end(is_last: Bool, ahead: Int, ana: Agent) -> (Plan, Moment) {
  (month, start) = if is_last {
    (time.YearMonth { year: 9999, month: 12 }, moment("9999-12-01T00:00:00Z"))
  } else {
    (time.YearMonth { year: 0, month: 1 }, moment("0000-01-01T00:00:00Z"))
  }

  time_zone = if ahead > 0 { "Etc/GMT-{ahead}" } else { "Etc/GMT+{-ahead}" }
  var plan = Plan { ..plan_with([share("Ana", "East", 100)]), time_zone, month }
  plan.agents["Ana"] = ana
  (plan, start - 1h * ahead)
}

test "at the calendar's ends, the month and the hours go by what the clocks really show" {
  ana = working([shift(Weekday.all, "03:00", "21:00")])
  (plan, start) = at_calendars_end(each(false, true), ahead: each(-12..=14), ana)
  var dealer = Dealer.new(plan)
  for hours in -48..33 * 24 {
    for at in [start + 1h * hours, start + 1h * (hours + 1) - 1us] {
      asked = inquiry(dealer.logbook.entries.size, at)
      if 0 <= hours < 31 * 24 {
        expect (dealer.deal(asked).agent() == "Ana") == (3 <= hours % 24 < 21)
      } else {
        expect dealer.deal(asked) fails InquiryError { problem: :outside_month, .. }
      }
    }
  }
}

test "at the calendar's ends, a lead that's held over fills a cap only on its own day" {
  is_last = each(false, true)
  (plan, start) = at_calendars_end(is_last, ahead: each(-12, -1, 0, 1, 14), capped(1))
  day = if is_last { start + 24h * 30 } else { start }
  hours = each(-9000, -24, -1, 0, 23, 24, 47, 9000)
  var dealer =
    Dealer.new(Plan { ..plan, held_over: [Handover { agent: "Ana", at: day + 1h * hours }] })
  expect (dealer.deal(inquiry(0, day + 12h)) == :unassigned(:at_cap)) == (0 <= hours < 24)
}
