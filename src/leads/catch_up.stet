// The limit on bursts. Left alone, an agent who is back from an outage would take every lead until
// level. It only applies to leads that such an agent could take, and to those that an agent who's
// back from a pause could take if no eligible share is owed them.
//
// Each share has a pace, which is the part of the contested leads that it may take, and a burst,
// which is how many leads it has lately taken beyond that pace. It's a leaky bucket.
//
// Paces hold back one agent at a time, so several who come back together could still take every
// lead between them. So each share also has a floor, which is the part of the contested leads that
// it has to get, and a drought, which is how many leads it has lately fallen short of that.
import ./accounts { Amount, part_of_a_lead }
import ./plans { CatchUp, Leads, Percent }
import ./rules { exact_floor, exact_pace }

// Returns what the share would get of a lead if its agent were `factor` times their size, and the
// lead were split by size. `agents_stake` is all of that agent's eligible shares, and `rivals` is
// the other agents'. An agent's shares are enlarged together, or between them they could take every
// lead. In an oversold area, the result could be less than was paid for, so that's the least.
pub fn pace_of(limit: CatchUp, percent: Percent, agents_stake: Amount, rivals: Amount) -> Amount {
  claim result.units == exact_pace(limit.factor, percent.units, agents_stake.units, rivals.units)

  // A pace is never below the share's own percentage.
  claim result.units >= percent.units

  if rivals == 0 { return 1 }
  own = part_of_a_lead(percent)
  enlarged = i128(own.units) * limit.factor
  whole = i128(agents_stake.units) * limit.factor + rivals.units
  max(Leads.units(Int((enlarged * Leads(1).units + whole - 1) / whole)), own)
}

pub fn burst_after(burst: Amount, pace: Amount, takes_lead: Bool) -> Amount {
  taken: Leads = if takes_lead { 1 } else { 0 }
  max(burst + taken - pace, 0)
}

// Returns true if the share can take one more lead and stay within the limit.
pub fn allows(limit: CatchUp, burst: Amount, pace: Amount) -> Bool {
  burst_after(burst, pace, takes_lead: true) <= limit.burst
}

// Returns what the share would get of a lead if all its rivals were `factor` times their size, and
// the lead were split by size.
pub fn floor_of(limit: CatchUp, percent: Percent, agents_stake: Amount, rivals: Amount) -> Amount {
  claim result.units == exact_floor(limit.factor, percent.units, agents_stake.units, rivals.units)

  if rivals == 0 { return 0 }
  whole = i128(rivals.units) * limit.factor + agents_stake.units
  Leads.units(Int(i128(percent.units) * Leads(1).units / whole))
}

pub fn drought_after(drought: Amount, floor: Amount, takes_lead: Bool) -> Amount {
  taken: Leads = if takes_lead { 1 } else { 0 }
  max(drought + floor - taken, 0)
}

// Returns how far beyond the limit the share's drought would be if it were passed over once more.
pub fn overdue(limit: CatchUp, drought: Amount, floor: Amount) -> Amount {
  max(drought_after(drought, floor, takes_lead: false) - limit.burst, 0)
}

test "a doubled share still leaves its rivals something" {
  expect pace_of(CatchUp {}, 10, agents_stake: 0.1, rivals: 0.9) == 0.1819
  expect pace_of(CatchUp {}, 50, agents_stake: 0.5, rivals: 0.5) == 0.6667
  expect pace_of(CatchUp {}, 90, agents_stake: 0.9, rivals: 0.1) == 0.9474
  expect pace_of(CatchUp {}, 10, agents_stake: 0.1, rivals: 0) == 1
}

test "two shares of one agent divide the pace that one of their joint size would have" {
  expect pace_of(CatchUp {}, 45, agents_stake: 0.9, rivals: 0.1) == 0.4737
}

test "an agent's own shares don't hold each other back" {
  expect pace_of(CatchUp {}, 10, agents_stake: 0.9, rivals: 0) == 1
}

test "an oversold area doesn't put a share's pace below its percentage" {
  expect pace_of(CatchUp {}, 100, agents_stake: 1, rivals: 0.6) == 1
}

test "the largest factor lifts the limit" {
  expect pace_of(CatchUp { factor: Int.max_value() }, 0.01, agents_stake: 0.0001, rivals: 5) == 1
  expect floor_of(CatchUp { factor: Int.max_value() }, 100, agents_stake: 5, rivals: 0.0001) == 0
}

test "a share's floor is what a single rival's pace would leave it" {
  expect floor_of(CatchUp {}, 90, agents_stake: 0.9, rivals: 0.1) == 0.8181
  expect floor_of(CatchUp {}, 10, agents_stake: 0.1, rivals: 0.9) == 0.0526
  expect floor_of(CatchUp {}, 10, agents_stake: 0.9, rivals: 0) == 0
}
