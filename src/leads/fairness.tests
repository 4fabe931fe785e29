// That the rules add up to fair shares over a month, which isn't proved. These tests use neither
// the rules nor the model. They look for the harm that the rules are meant to prevent.
import random
import ./agents { Absence, AbsenceKind, Agent, Shift, Weekday }
import ./logbook { Inquiry }
import ./plans { Hundredths, Leads }
import ./report { deal_month }
import ./samples { inquiry, on, pick, plan_with, random_clock, share }

const one_lead = 10_000  // In the units of an amount, which are also hundredths of a percent.

// This counts from midnight in Chicago on Monday, January 4.
fn hour(number: Int) -> Moment { on(4, 6 + number) }

test "agents who are always there end within two leads of their share of every grade" (seed: u32) {
  var rng = random.new(seed)
  first = 1 + rng.below(98)
  second = 1 + rng.below(99 - first)
  plan = plan_with([
    share("Ana", "East", Hundredths(first)),
    share("Ben", "East", Hundredths(second)),
    share("Cy", "East", Hundredths(100 - first - second)),
  ])
  inquiries = List.filled_by(300, number => {
    Inquiry { ..inquiry(number, hour(0)), grade: pick(edit rng, "hot warm warm cold cold cold") }
  })

  for statement in deal_month(plan, inquiries).statements {
    for tally in statement.grades { expect (tally.earned - tally.received).abs() < 2 }
  }
}

// The agents are alike, so each could take any lead. Part of the area may be unsold.
test "however many inquiries go unassigned, each agent gets their share of the rest" (seed: u32) {
  var rng = random.new(seed), plan = plan_with([])
  days = Weekday.all.filter(_ => rng.below(4) > 0)
  shift = Shift { days, from: random_clock(edit rng), until: random_clock(edit rng) }
  var unsold = 100
  for name in ["Ana", "Ben", "Cy"] {
    percent = rng.below(unsold + 1)
    unsold -= percent
    if percent > 0 { plan.shares.push(share(name, "East", Hundredths(percent))) }
    plan.agents[name].hours = [shift]
  }

  if rng.below(2) == 0 { plan.hold.hours = rng.below(12) }
  in_french = rng.below(4)
  inquiries = List.filled_by(400, number => Inquiry {
    ..inquiry(number, hour(number)),
    grade: pick(edit rng, "hot warm warm cold cold cold"),
    language: if rng.below(4) < in_french { "fr" } else { "en" },
  })

  month = deal_month(plan, inquiries)
  for statement in month.statements {
    for tally in statement.grades {
      dealt = month.assignments.count(made => made.inquiry.grade == tally.grade)
      expect tally.received.units > dealt * statement.share.percent.units - 2 * one_lead
    }
  }
}

test "whoever paused, each agent gets within two leads of their share of what follows" (seed: u32) {
  var rng = random.new(seed)
  first = 1 + rng.below(98)
  second = 1 + rng.below(99 - first)
  var plan = plan_with([
    share("Ana", "East", Hundredths(first)),
    share("Ben", "East", Hundredths(second)),
    share("Cy", "East", Hundredths(100 - first - second)),
  ])
  for name in ["Ana", "Ben", "Cy"] {
    from = rng.below(4)
    plan.agents[name].absences = [
      Absence { kind: :pause, from: hour(from), until: hour(from + 1 + rng.below(4 - from)) },
    ]
  }

  inquiries = List.filled_by(600, number => inquiry(number, hour(number / 100)))
  afterward = deal_month(plan, inquiries).assignments.filter(made => made.inquiry.at >= hour(4))
  for bought in plan.shares {
    leads = afterward.count(made => made.agent == bought.agent)
    expect (leads * one_lead - 200 * bought.percent.units).abs() < 2 * one_lead
  }
}

test "however long Ana was away, Ben isn't shut out when she's back" {
  percent = each(5, 30, 50, 70)
  var plan = plan_with([
    share("Ana", "East", Hundredths(percent)),
    share("Ben", "East", Hundredths(100 - percent)),
  ])
  plan.agents["Ana"].absences = [
    Absence { kind: each(AbsenceKind.all), from: hour(0), until: hour(1) },
  ]
  inquiries = List.filled_by(1100, number => inquiry(number, hour(number / 1000)))
  afterward = deal_month(plan, inquiries).assignments[1000..].map(made => made.agent)

  // He gets at least half of his percentage of any 50 leads, less her burst.
  for start in 0..=50 {
    expect afterward[start..start + 50].count(agent => agent == "Ben") >= (100 - percent) / 4 - 2
  }
}

test "Ben isn't shut out when Ana is back, even if she has two shares of the same area" {
  percent = each(20, 30, 40, 45)
  var plan = plan_with([
    share("Ana", "East", Hundredths(percent)),
    share("Ana", "West", Hundredths(percent)),
    share("Ben", "East", Hundredths(100 - 2 * percent)),
  ])
  plan.agents["Ana"].absences = [
    Absence { kind: each(AbsenceKind.all), from: hour(0), until: hour(1) },
  ]
  inquiries = List.filled_by(1200, number => {
    Inquiry { ..inquiry(number, hour(number / 1000)), area: "middle" }
  })

  afterward = deal_month(plan, inquiries).assignments[1000..].map(made => made.agent)

  // He gets at least half of his percentage of any 100 leads, less her two bursts.
  for start in 0..=100 {
    expect afterward[start..start + 100].count(agent => agent == "Ben") >= 50 - percent - 4
  }
}

// The shares overlap and may oversell the area, and any of the agents may be away at the start.
test "whoever was away, nobody is shut out once they're back" (seed: u32) {
  var rng = random.new(seed), plan = plan_with([])
  plan.catch_up.factor = 1 + rng.below(3)
  names: List<Text> = ["Ana", "Ben", "Cy", "Di", "Ed"]
  for neighborhood in ["East", "West"] {
    var unsold = 100
    for name in names {
      percent = min(rng.below(11) * rng.below(2) * 10, unsold)
      unsold -= percent
      if percent > 0 {
        plan.shares.push(share(name, neighborhood, Hundredths(percent)))
      }
    }
  }

  for name in names {
    plan.agents[name] = Agent { languages: ["en"] }
    if rng.below(2) == 0 { continue }
    kind = AbsenceKind.all[rng.below(2)]
    plan.agents[name].absences = [Absence { kind, from: hour(rng.below(4)), until: hour(4) }]
  }

  // If no shareholder was away, there's nothing to catch up on.
  absences = plan.shares.flat_map(bought => copy plan.agents[bought.agent].absences)
  if absences.is_empty() { return }

  // The owner accepts that in an oversold area, an agent may wait a while for leads after a pause.
  sold = plan.shares.sum(bought => bought.percent.units)
  has_floors = absences.any(away => away.kind is :outage)
  if sold > one_lead and not has_floors { return }
  inquiries = List.filled_by(800, number => Inquiry {
    ..inquiry(number, hour(number / 100)),
    area: "middle",
    grade: pick(edit rng, "hot warm cold"),
  })

  afterward = deal_month(plan, inquiries).assignments.filter(made => made.inquiry.at >= hour(4))

  // Of any 200 leads, an agent gets their part by size over the factor, less three for each share.
  // Without floors, the unsold part isn't given away by size, so their part is their percentage.
  whole = if has_floors { sold } else { one_lead }
  for name in names {
    least = plan.shares
      .filter(bought => bought.agent == name)
      .sum(bought => 200 * bought.percent.units / (whole * plan.catch_up.factor) - 3)
    for start in 0..=200 by 20 {
      expect afterward[start..start + 200].count(made => made.agent == name) >= least
    }
  }
}

// Cy's cap, hours, language or outage keep him from most of his share, which leaves leads that
// nobody is owed. Ben took more of those while Ana was on a pause.
test "after a pause, nobody is shut out of the leads that no agent who can take them is owed" (
  seed: u32,
) {
  var rng = random.new(seed)
  ana = 10 + rng.below(31)
  ben = 10 + rng.below(21)
  var plan = plan_with([
    share("Ana", "East", Hundredths(ana)),
    share("Ben", "East", Hundredths(ben)),
    share("Cy", "East", Hundredths(100 - ana - ben - rng.below(2) * 10)),
  ])
  plan.catch_up.factor = 1 + rng.below(2)
  back = 100 + rng.below(250)
  plan.agents["Ana"].absences = [Absence { kind: :pause, from: hour(0), until: hour(back) }]
  edit cy = plan.agents["Cy"]
  match rng.below(4) {
    0 => cy.daily_cap = rng.below(3)
    1 => cy.hours = [
      Shift { days: [:mon], from: random_clock(edit rng), until: random_clock(edit rng) },
    ]
    2 => cy.languages = ["es"]
    else => cy.absences = [Absence { kind: :outage, from: hour(0), until: hour(1000) }]
  }

  inquiries = List.filled_by(back + 300, number => Inquiry {
    ..inquiry(number, hour(number)),
    language: "en",
  })

  afterward = deal_month(plan, inquiries).assignments[back..].map(made => made.agent)

  // Of any 150 leads, Ana is owed her percentage and Cy at most what he takes. Ben gets his
  // percentage of the rest over the factor, less three.
  for start in 0..=150 by 10 {
    window = afterward[start..start + 150]
    spare = 150 - 150 * ana / 100 - window.count(agent => agent == "Cy")
    expect window.count(agent => agent == "Ben") >= spare * ben / (100 * plan.catch_up.factor) - 3
  }
}

// The hot leads come at the same few hours each day. Ben can take every lead that Ana can.
test "whenever hot leads come, a capped agent gets one a day if she has earned that many" (
  seed: u32,
) {
  var rng = random.new(seed)
  ana = 10 + rng.below(60)
  var plan = plan_with([
    share("Ana", "East", Hundredths(ana)),
    share("Ben", "East", Hundredths(1 + rng.below(100 - ana))),
  ])
  plan.agents["Ana"].daily_cap = 2 + rng.below(5)
  if rng.below(2) == 0 {
    shift = Shift { days: Weekday.all, from: random_clock(edit rng), until: random_clock(edit rng) }
    for name in ["Ana", "Ben"] { plan.agents[name].hours = [shift] }
    plan.hold.hours = 48
  }

  days = 20
  first_hot = rng.below(24)
  hot_hours = 1 + rng.below(6)
  inquiries = List.filled_by(24 * days, number => Inquiry {
    ..inquiry(number, hour(number)),
    grade: if (number - first_hot).floor_mod(24) < hot_hours {
      "hot"
    } else {
      pick(edit rng, "warm cold")
    },
  })

  month = deal_month(plan, inquiries)
  hot = month.statements[0].grades[0]
  expect hot.received > min(hot.earned, Leads(days)) - 3
  expect month.unassigned.is_empty()
}
