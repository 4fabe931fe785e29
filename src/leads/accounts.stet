// What one share has earned and received. Each grade is counted apart, so that poor leads can't
// stand in for good ones.
import ./agents { Name }
import ./plans { Leads, Percent, Points, Share }

pub type Amount = Leads where it >= 0

pub data Tally {
  grade: Name,
  points: Points,
  earned: Amount = 0,
  waived: Amount = 0,  // What the share would have earned during pauses.
  received: Amount = 0,
}

// A grade is passed to its methods as a position in `tallies`, which follows the plan's order.
pub type Account {
  pub readonly share: Share,
  pub readonly tallies: List<Tally>,

  // What each grade's received leads count for in the ranking. That's less than
  // the tally says where a paused agent gave up part of a lead.
  pub readonly counted: List<Amount>,

  // What the share has earned of each grade, leaving out the inquiries that went unassigned.
  pub readonly earned_of_assigned: List<Amount>,
  pub burst: Amount = 0,  // See catch_up.stet for these two.
  pub drought: Amount = 0,
}

pub spec fn Account.entitlement(self) -> [Amount] { @tallies.map(tally => tally.earned) }

// `after` is `before` with these amounts added to one grade, in ten-thousandths of a lead.
pub spec fn has_grown(
  after: [Tally],
  before: [Tally],
  grade: Int,
  earned: Int,
  waived: Int,
  received: Int,
) -> Bool {
  after.size == before.size and every at, tally in after {
    if at == grade {
      tally.grade == before[at].grade
        and tally.points == before[at].points
        and tally.earned.units == before[at].earned.units + earned
        and tally.waived.units == before[at].waived.units + waived
        and tally.received.units == before[at].received.units + received
    } else {
      tally == before[at]
    }
  }
}

// `after` is `before` with this much added to one grade, in ten-thousandths of a lead.
pub spec fn has_counted(after: [Amount], before: [Amount], grade: Int, added: Int) -> Bool {
  after.size == before.size and every at, amount in after {
    amount.units == before[at].units + if at == grade { added } else { 0 }
  }
}

pub fn part_of_a_lead(percent: Percent) -> Amount { Leads.units(percent.units) }

pub fn Account.new(take share: Share, grades: Map<Name, Points>) -> Account {
  tallies = grades.map((grade, points) => Tally { grade, points })
  zeros = List.filled(grades.size, Amount(0))
  Account { share, tallies, counted: zeros, earned_of_assigned: zeros }
}

// Counts an inquiry in the share's neighborhood, whoever gets it.
pub fn Account.accrue(edit self, grade: Size, is_paused: Bool, is_assigned: Bool) {
  claim @share == old @share and @burst == old @burst and @drought == old @drought
  claim @counted == old @counted
  claim has_counted(
    @earned_of_assigned,
    old @earned_of_assigned,
    grade,
    if is_assigned and not is_paused { @share.percent.units } else { 0 },
  )
  claim if is_paused {
    has_grown(@tallies, old @tallies, grade, earned: 0, waived: @share.percent.units, received: 0)
  } else {
    has_grown(@tallies, old @tallies, grade, earned: @share.percent.units, waived: 0, received: 0)
  }

  claim if is_paused { @entitlement() == (old self).entitlement() }

  part = part_of_a_lead(@share.percent)
  if is_paused { @tallies[grade].waived += part } else { @tallies[grade].earned += part }
  if is_assigned and not is_paused { @earned_of_assigned[grade] += part }
}

// `weight` is what the lead counts for in the ranking.
pub fn Account.receive(edit self, grade: Size, weight: Amount) {
  claim @share == old @share and @entitlement() == (old self).entitlement()
  claim @burst == old @burst
    and @drought == old @drought
    and @earned_of_assigned == old @earned_of_assigned
  claim has_grown(@tallies, old @tallies, grade, earned: 0, waived: 0, received: Leads(1).units)
  claim has_counted(@counted, old @counted, grade, weight.units)

  @tallies[grade].received += 1
  @counted[grade] += weight
}

// How many leads the statement is short of, which is negative if the share is ahead. Credits go by
// this, and the ranking goes by an account's deficits.
pub fn Tally.behind(self) -> Leads { @earned - @received }

// A deficit is what the share has earned, less what its leads count for in the ranking.
pub fn Account.total_deficit(self) -> Leads { @tallies.sum(tally => tally.earned) - @counted.sum() }

// Returns the share's deficit on a grade, once it has earned its part of one more lead.
pub fn Account.deficit_with_lead(self, grade: Size) -> Leads {
  @tallies[grade].earned - @counted[grade] + part_of_a_lead(@share.percent)
}

// The same, leaving out unassigned inquiries. The share is owed the lead unless this is zero.
pub fn Account.owed(self, grade: Size) -> Amount {
  max(@earned_of_assigned[grade] - @counted[grade] + part_of_a_lead(@share.percent), 0)
}

// The share with the greatest rank gets a lead. Those that are owed it come first, since unassigned
// inquiries put a large share behind so fast that it could take all the rest. A tie goes to the
// greater deficit over all grades, so that the first in the plan doesn't get the first lead of
// every grade.
pub fn Account.rank(self, grade: Size) -> (Amount, Leads, Leads) {
  (@owed(grade), @deficit_with_lead(grade), @total_deficit() + part_of_a_lead(@share.percent))
}

pub spec fn Account.has_deficit_above(self, than: Int) -> Bool {
  own = @tallies.get(than) else return false
  any grade, tally in @tallies {
    tally.points > own.points
      and @counted.get(grade) is some(counted)
      and tally.earned.units - counted.units >= Leads(1).units
  }
}

// Returns true if the share is a whole lead or more behind on a grade with more points.
pub fn Account.lacks_better(self, than: Size) -> Bool {
  claim result == @has_deficit_above(than)

  least = @tallies[than].points
  for grade, tally in @tallies {
    if tally.points > least and tally.earned - @counted[grade] >= 1 { return true }
  }

  false
}
