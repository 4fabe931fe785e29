// Compares the library with a slow model on random months. The model calls none of the library's
// functions, and works out each balance again from the history.
import random
import time
import ./agents { Absence, AbsenceKind, Agent, Name, Shift, Weekday }
import ./logbook { Inquiry }
import ./plans { CatchUp, Hold, Hundredths, Leads, Money, Plan, Share }
import ./report { Report, deal_month }
import ./samples { moment, pick, plan_with, random_clock }

const one_lead = 10_000

// Every time in these tests is a whole number of hours after a setting's `start`, which is a local
// midnight on its `first_day`. After `change` hours, its clocks go forward by `jump` hours.
table Setting    | zone: Str          | start: Str                  | first_day: Weekday | change: Int | jump: Int {
  january        | "America/Chicago"  | "2027-01-04T00:00:00-06:00" | :mon               | 0           | 0
  chicago_spring | "America/Chicago"  | "2027-03-13T00:00:00-06:00" | :sat               | 26          | 1
  chicago_fall   | "America/Chicago"  | "2027-11-06T00:00:00-05:00" | :sat               | 26          | -1
  beirut_spring  | "Asia/Beirut"      | "2027-03-27T00:00:00+02:00" | :sat               | 24          | 1
  beirut_fall    | "Asia/Beirut"      | "2027-10-28T00:00:00+03:00" | :thu               | 72          | -1
  sydney_fall    | "Australia/Sydney" | "2027-04-01T00:00:00+11:00" | :thu               | 75          | -1
  kathmandu      | "Asia/Kathmandu"   | "2027-06-01T00:00:00+05:45" | :tue               | 0           | 0
  year_end       | "America/Chicago"  | "2027-12-28T00:00:00-06:00" | :tue               | 0           | 0
}

fn hour(number: Int, setting: Setting) -> Moment { moment(setting.start) + 1h * number }

// No setting's clocks change between the first of its month and its `start`.
fn Setting.first_moment(self) -> Moment { moment("{@start[..8]}01{@start[10..]}") }

// Returns how many hours after `start` it is by the local clocks.
fn Setting.hour_of(self, at: Moment) -> Int {
  elapsed = (at - hour(0, self)).seconds() / 3600
  if elapsed >= @change { elapsed + @jump } else { elapsed }
}

fn random_agent(edit rng: random.Rng, setting: Setting) -> Agent {
  var agent = Agent { languages: ["en", pick(edit rng, "en es")] }
  if rng.below(2) == 0 { agent.daily_cap = rng.below(6) }
  if rng.below(2) == 0 {
    days = Weekday.all.filter(_ => rng.below(4) > 0)
    agent.hours = [Shift { days, from: random_clock(edit rng), until: random_clock(edit rng) }]
  }

  for _ in 0..rng.below(3) {
    from = hour(rng.below(72), setting)
    kind = AbsenceKind.all[rng.below(2)]
    agent.absences.push(Absence { kind, from, until: from + 1h * (1 + rng.below(30)) })
  }

  // This one ends within an hour of the month's first moment.
  if rng.below(4) == 0 {
    until = setting.first_moment() + 1h * (rng.below(3) - 1)
    agent.absences.push(Absence { kind: AbsenceKind.all[rng.below(2)], from: until - 24h, until })
  }

  agent
}

fn random_plan(edit rng: random.Rng, setting: Setting) -> Plan {
  month = time.YearMonth.read(setting.start[..7]) else panic("not a month")
  var plan = Plan { ..plan_with([]), month, time_zone: setting.zone }
  for name in ["Ana", "Ben", "Cy"] { plan.agents[name] = random_agent(edit rng, setting) }
  for neighborhood in ["East", "West"] {
    var unsold = 100
    for agent in ["Ana", "Ben", "Cy"] {
      percent = min(rng.below(7) * 10, unsold)
      if percent == 0 { continue }
      unsold -= percent
      plan.shares.push(Share {
        agent,
        neighborhood,
        percent: Hundredths(percent),
        price: Money.units(rng.below(100_000)),
      })
    }
  }

  plan.buyers["buyer 0"] = pick(edit rng, "Ana Ben Cy")
  for number in 1..5 {
    plan.buyers["buyer {number}"] = pick(edit rng, "Ana Dee Dee")
  }

  plan.former_agents = ["Dee"]
  plan.catch_up = CatchUp { factor: 1 + rng.below(3), burst: Leads(1 + rng.below(2)) }
  plan
}

fn random_hold(edit rng: random.Rng) -> Hold {
  longest = [6, 30, 168][rng.below(3)]
  Hold { hours: 1 + rng.below(longest), grace: rng.below(if rng.below(4) == 0 { 169 } else { 4 }) }
}

fn random_inquiry(edit rng: random.Rng, setting: Setting, number: Int) -> Inquiry {
  Inquiry {
    id: "q{number}",
    at: hour(rng.below(96), setting),
    buyer: "buyer {rng.below(60)}",
    area: pick(edit rng, "east east middle middle middle west north"),
    grade: pick(edit rng, "hot warm cold"),
    language: if rng.below(4) == 0 { pick(edit rng, "en es") } else { none },
  }
}

// `share` is the position in the plan of the share that the lead counted toward.
data Past { inquiry: Inquiry, agent: Text? = none, share: Int? = none, handover: Moment? = none }

data Model {
  setting: Setting,
  plan: Plan,
  first_moment: Moment,
  last_month: List<Past> = [],  // All of it, since the model doesn't read the plan's `held_over`.
  history: List<Past> = [],
  bursts: List<Int>,
  droughts: List<Int>,
}

fn Model.covers(self, share: Int, inquiry: Inquiry) -> Bool {
  @plan.neighborhoods[@plan.shares[share].neighborhood].has(inquiry.area)
}

fn Model.absences(self, name: Str, at: Moment) -> List<AbsenceKind> {
  @plan.agents[name].absences.filter(away => away.from <= at < away.until).map(away => away.kind)
}

fn Model.works_at(self, shift: Shift, now: Int) -> Bool {
  length = (shift.until.hour - shift.from.hour + 23) % 24 + 1
  for day in now / 24 - 1..=now / 24 {
    start = day * 24 + shift.from.hour
    if shift.days.has(Weekday.all[(Int(@setting.first_day) + day).floor_mod(7)])
        and start <= now < start + length {
      return true
    }
  }

  false
}

fn Model.is_available(self, name: Str, at: Moment) -> Bool {
  agent = @plan.agents[name]
  now = @setting.hour_of(at)
  if agent.hours is some(shifts) and not shifts.any(shift => @works_at(shift, now)) { return false }
  if not @absences(name, at).is_empty() { return false }
  cap = agent.daily_cap else return true
  cap != @leads_on(now / 24, name, @last_month) + @leads_on(now / 24, name, @history)
}

fn Model.leads_on(self, day: Int, name: Str, month: [Past]) -> Int {
  month.count(past => {
    past.agent == name and past.handover is some(then) and @setting.hour_of(then) / 24 == day
  })
}

fn Model.opening(self, name: Str, asked: Moment) -> Moment? {
  if @absences(name, asked).has(:pause) { return none }
  for waited in 0..=@plan.hold.hours {
    at = asked + 1h * waited
    if @is_available(name, at) { return at }
  }

  none
}

// Returns the eligible shares, each with its agent's opening.
fn Model.eligible(self, covering: [Int], inquiry: Inquiry) -> Map<Int, Moment> {
  var openings = Map<Int, Moment>()
  for share in covering {
    name = @plan.shares[share].agent
    if not @plan.agents[name].languages.has(inquiry.language else "en") { continue }
    openings[share] = @opening(name, inquiry.at) else continue
  }

  soonest = openings.values().min() else return openings
  grace = if soonest == inquiry.at { 0 } else { @plan.hold.grace }
  openings.retain((_, opening) => opening - soonest <= 1h * grace)
  openings
}

// Counts only inquiries of `grade`, if there is one.
fn Model.behind(self, share: Int, grade: Text?) -> Int {
  bought = @plan.shares[share]
  var total = 0
  for past in @history {
    if grade is some(wanted) and past.inquiry.grade != wanted { continue }
    if @covers(share, past.inquiry) and not @absences(bought.agent, past.inquiry.at).has(:pause) {
      total += bought.percent.units
    }

    if past.share == share { total -= one_lead }
  }

  total
}

// The part of an inquiry's lead that isn't held against whoever got it, because of a pause.
fn Model.forgiven(self, inquiry: Inquiry) -> Int {
  here = @plan.shares.filter(bought => @plan.neighborhoods[bought.neighborhood].has(inquiry.area))
  present = here.filter(bought => not @absences(bought.agent, inquiry.at).has(:pause))
  if present.size == here.size { return 0 }
  max(one_lead - present.sum(bought => bought.percent.units), 0)
}

fn Model.need(self, share: Int, grade: Text?) -> Int {
  @behind(share, grade) + @history.sum(past => {
    is_counted = past.share == share and (grade is none or grade == past.inquiry.grade)
    if is_counted { @forgiven(past.inquiry) } else { 0 }
  })
}

// Takes back what the share earned of unassigned inquiries. The last in the history is being dealt.
fn Model.owed(self, share: Int, grade: Text) -> Int {
  bought = @plan.shares[share]
  lost = @history[..@history.size - 1].count(past => {
    past.agent is none
      and past.inquiry.grade == grade
      and @covers(share, past.inquiry)
      and not @absences(bought.agent, past.inquiry.at).has(:pause)
  })

  @need(share, grade) - lost * bought.percent.units
}

fn Model.neediest(self, shares: [Int], grade: Text) -> Int? {
  ranked = shares.sorted_by(share => (-@need(share, grade), -@need(share, none), share))
  owed = ranked.filter(share => @owed(share, grade) > 0)
  owed.sorted_by(share => -@owed(share, grade)).first() else ranked.first()
}

fn Model.keeps_place(self, share: Int, opening: Moment, grade: Text) -> Bool {
  name = @plan.shares[share].agent
  cap = @plan.agents[name].daily_cap else return false
  day = @setting.hour_of(opening) / 24
  left = cap - @leads_on(day, name, @last_month) - @leads_on(day, name, @history)
  cap >= 2 and left == 1 and @plan.grades.any((other, points) => {
    points > @plan.grades[grade] and @need(share, other) >= one_lead
  })
}

fn Model.pick_from(self, shares: [Int], openings: Map<Int, Moment>, grade: Text) -> Int? {
  others = shares.filter(share => not @keeps_place(share, openings[share], grade))
  @neediest(others, grade) else @neediest(shares, grade)
}

fn Model.is_anyone_back(self, kind: AbsenceKind, openings: Map<Int, Moment>) -> Bool {
  openings.any((share, opening) => {
    @plan.agents[@plan.shares[share].agent].absences
      .filter(away => away.kind == kind)
      .any(away => away.until > @first_moment and away.until <= opening)
  })
}

fn Model.floor(self, share: Int, eligible: [Int]) -> Int {
  mine = @plan.shares[share]
  bought = eligible.map(other => @plan.shares[other])
  if bought.all(other => other.agent == mine.agent) { return 0 }
  mine.percent.units * one_lead
    / bought.sum(
      other => other.percent.units
        * if other.agent == mine.agent { 1 } else { @plan.catch_up.factor }
    )
}

fn Model.contest(edit self, openings: Map<Int, Moment>, inquiry: Inquiry) -> Int? {
  eligible = openings.keys()
  is_spare = eligible.all(share => @owed(share, inquiry.grade) <= 0)
  if not (@is_anyone_back(:outage, openings) or (is_spare and @is_anyone_back(:pause, openings))) {
    neediest = try @pick_from(eligible, openings, inquiry.grade)
    @droughts[neediest] = max(@droughts[neediest] - one_lead, 0)
    return neediest
  }

  var paces = Map<Int, Int>()
  for share in eligible {
    size = @plan.shares[share].percent.units
    var whole = 0, has_rival = false
    for other in eligible {
      is_rival = @plan.shares[other].agent != @plan.shares[share].agent
      whole += @plan.shares[other].percent.units * if is_rival { 1 } else { @plan.catch_up.factor }
      if is_rival { has_rival = true }
    }

    enlarged = size * @plan.catch_up.factor
    paces[share] = if has_rival {
      max(size, (enlarged * one_lead).ceil_div(whole))
    } else {
      one_lead
    }
  }

  calm =
    eligible.filter(share => @bursts[share] + one_lead - paces[share] <= @plan.catch_up.burst.units)
  allowed = if calm.is_empty() { eligible[..] } else { calm[..] }
  for share in eligible { @droughts[share] += @floor(share, eligible) }
  overdue = allowed.filter(share => {
    @droughts[share] > @plan.catch_up.burst.units
      and allowed.all(other => @droughts[other] <= @droughts[share])
  })

  winner =
    try @pick_from(if overdue.is_empty() { allowed } else { overdue[..] }, openings, inquiry.grade)
  @droughts[winner] = max(@droughts[winner] - one_lead, 0)
  @bursts[winner] += one_lead
  for share, pace in paces { @bursts[share] = max(@bursts[share] - pace, 0) }
  winner
}

fn Model.buyers(self) -> Map<Text, Text> {
  var buyers = Map<Text, Text>()
  for buyer, agent in @plan.buyers { buyers[buyer] = agent }
  for past in @history {
    if past.agent is some(agent) { buyers[past.inquiry.buyer] = agent }
  }

  buyers.retain((_, agent) => not @plan.former_agents.has(agent))
  buyers
}

fn Model.deal(edit self, inquiry: Inquiry) {
  buyers = @buyers()
  usual: Text? = buyers.get(inquiry.buyer)
  @history.push(Past { inquiry })
  covering =
    List.filled_by(@plan.shares.size, share => Int(share)).filter(share => @covers(share, inquiry))
  if usual is some(agent) and @opening(agent, inquiry.at) is some(handover) {
    share = @neediest(covering.filter(own => @plan.shares[own].agent == agent), inquiry.grade)
    @history[@history.size - 1] = Past { inquiry, agent, share, handover }
    return
  }

  openings = @eligible(covering, inquiry)
  share = @contest(openings, inquiry) else return
  @history[@history.size - 1] = Past {
    inquiry,
    agent: @plan.shares[share].agent,
    share,
    handover: openings[share],
  }
}

// Goes from the best grade to the poorest, carrying a surplus down and settling a lack at once.
fn Model.credit_in_cents(self, share: Int) -> Int {
  var surplus = 0, lack = 0, bought = 0
  for grade, points in @plan.grades {
    surplus -= @behind(share, grade) * points
    if surplus < 0 { lack -= replace(edit surplus, 0) }
    inquiries = @history.count(past => past.inquiry.grade == grade and @covers(share, past.inquiry))
    bought += inquiries * @plan.shares[share].percent.units * points
  }

  if bought == 0 {
    0
  } else {
    (2 * @plan.shares[share].price.units * lack + bought) / (2 * bought)
  }
}

fn Model.new(setting: Setting, plan: Plan, first_moment: Moment) -> Model {
  zeros = List.filled(plan.shares.size, 0)
  Model { setting, plan, first_moment, bursts: zeros, droughts: zeros }
}

// Deals a month both ways, and returns the library's report.
fn expect_agreement(edit model: Model, inquiries: List<Inquiry>) -> Report {
  for inquiry in inquiries.sorted_by(inquiry => inquiry.at) { model.deal(inquiry) }
  plan = model.plan

  month = deal_month(plan, inquiries)
  expect month.assignments.map(made => (made.inquiry, made.agent, made.neighborhood))
    == model.history.filter_map(
      past => (
        past.inquiry,
        try past.agent,
        past.share.map(share => Text(plan.shares[share].neighborhood)),
      )
    )
  expect month.assignments.map(made => made.held_until)
    == model.history
      .filter(past => past.agent is not none)
      .map(past => if past.handover == past.inquiry.at { none } else { past.handover })
  expect month.unassigned.map(left => left.inquiry)
    == model.history.filter(past => past.agent is none).map(past => past.inquiry)
  expect month.statements.map(statement => statement.credit.units)
    == List.filled_by(plan.shares.size, share => model.credit_in_cents(share))
  expect month.buyers == model.buyers()
  month
}

test "a random month is dealt and credited as the model says" (seed: u32, size: u8) {
  setting = each(Setting.all)
  var rng = random.new(seed)
  var plan = random_plan(edit rng, setting)
  if each(false, true) { plan.hold = random_hold(edit rng) }
  inquiries = List.filled_by(size, number => random_inquiry(edit rng, setting, number))
  var model = Model.new(setting, plan, setting.first_moment())
  _ = expect_agreement(edit model, inquiries)
}

// These settings' months end four days after they start, so the inquiries and absences are put off
// by two.
test "the two months around a month's end are each dealt and credited as the model says" (
  seed: u32,
  size: u8,
) {
  setting = each(Setting.beirut_fall, Setting.year_end)
  midnight = hour(96 - setting.jump, setting)
  var rng = random.new(seed)
  var plan = Plan { ..random_plan(edit rng, setting), hold: random_hold(edit rng) }
  for name in plan.agents.keys() {
    for edit away in plan.agents[name].absences {
      away = Absence { ..away, from: away.from + 48h, until: away.until + 48h }
    }
  }

  var inquiries = List.filled_by(size, number => random_inquiry(edit rng, setting, number))
  for edit asked in inquiries { asked.at += 48h }
  var earlier = Model.new(setting, plan, setting.first_moment())
  first = expect_agreement(edit earlier, inquiries.filter(asked => asked.at < midnight))

  plan.month = plan.month.plus_months(1) else panic("there's a next month")
  plan.buyers = Map.of(first.buyers.entry_list(), entry => (Name(entry.key), Name(entry.value)))
  plan.held_over = first.held_over
  var later = Model { ..Model.new(setting, plan, midnight), last_month: earlier.history }
  second = expect_agreement(edit later, inquiries.filter(asked => asked.at >= midnight))

  // Whatever the model says, no cap is exceeded by the two reports together.
  var daily = Map<(Text, Int), Int>()
  for made in first.assignments + second.assignments {
    daily.increment((made.agent, setting.hour_of(made.held_until else made.inquiry.at) / 24))
  }

  for (name, _), leads in daily {
    if plan.agents[name].daily_cap is some(cap) { expect leads <= cap }
  }
}
