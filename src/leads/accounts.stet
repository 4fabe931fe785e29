// What one share has earned and received. Each grade is counted apart, so that poor leads can't
// stand in for good ones.
import ./agents { Name }
import ./plans { Leads, Percent, Points, Share }

pub type Amount = Leads where it >= 0

pub fn part_of_a_lead(percent: Percent) -> Amount { Leads.units(percent.units) }

// What a share's statement says of one grade.
pub data Tally {
  grade: Name,
  points: Points,
  earned: Amount = 0,
  waived: Amount = 0,  // What the share would have earned during pauses.
  received: Amount = 0,
}

// How many leads the statement is short of, which is negative if the share is ahead. Credits go by
// this, and the ranking goes by a balance's deficit.
pub fn Tally.behind(self) -> Leads { @earned - @received }

// All that an account keeps of one grade. `History.is_balance` says what each field has to hold.
pub data Balance {
  tally: Tally,
  earned_of_assigned: Amount = 0,  // This leaves out the inquiries that went unassigned.

  // What the received leads count for in the ranking. That's less than the tally says where a
  // paused agent gave up part of a lead.
  counted: Amount = 0,
}

fn Balance.deficit(self) -> Leads { @tally.earned - @counted }

// A grade is passed to its methods as a position in `balances`, which follows the plan's order.
pub type Account {
  pub readonly share: Share,
  pub readonly balances: List<Balance>,
  pub burst: Amount = 0,  // See catch_up.stet for these two.
  pub drought: Amount = 0,
}

pub fn Account.new(take share: Share, grades: Map<Name, Points>) -> Account {
  balances = grades.map((grade, points) => Balance { tally: Tally { grade, points } })
  Account { share, balances }
}

pub fn Account.tallies(self) -> List<Tally> { @balances.map(balance => balance.tally) }

pub spec fn Account.entitlement(self) -> [Amount] { @balances.map(balance => balance.tally.earned) }

pub spec fn Account.differs_only_in_balances(self, other: Account) -> Bool {
  self == Account { ..other, balances: @balances }
}

pub spec fn Account.differs_only_in_limits(self, other: Account) -> Bool {
  self == Account { ..other, burst: @burst, drought: @drought }
}

// Counts an inquiry in the share's neighborhood, whoever gets it.
pub fn Account.accrue(edit self, grade: Size, is_paused: Bool, is_assigned: Bool) {
  part = part_of_a_lead(@share.percent)
  edit balance = @balances[grade]
  if is_paused {
    balance.tally.waived += part
  } else {
    balance.tally.earned += part
    if is_assigned { balance.earned_of_assigned += part }
  }
}

// `weight` is what the lead counts for in the ranking.
pub fn Account.receive(edit self, grade: Size, weight: Amount) {
  @balances[grade].tally.received += 1
  @balances[grade].counted += weight
}

// The share with the greatest rank gets a lead. Those that are owed it come first, since unassigned
// inquiries put a large share behind so fast that it could take all the rest. A tie goes to the
// greater deficit over all grades, so that the first in the plan doesn't get the first lead of
// every grade.
pub fn Account.rank(self, grade: Size) -> (Amount, Leads, Leads) {
  (@owed(grade), @deficit_with_lead(grade), @total_deficit() + part_of_a_lead(@share.percent))
}

// Returns the share's deficit on a grade, once it has earned its part of one more lead.
pub fn Account.deficit_with_lead(self, grade: Size) -> Leads {
  @balances[grade].deficit() + part_of_a_lead(@share.percent)
}

// The same, leaving out unassigned inquiries. The share is owed the lead unless this is zero.
pub fn Account.owed(self, grade: Size) -> Amount {
  balance = @balances[grade]
  max(balance.earned_of_assigned - balance.counted + part_of_a_lead(@share.percent), 0)
}

pub fn Account.total_deficit(self) -> Leads { @balances.sum(balance => balance.deficit()) }

pub spec fn Account.has_deficit_above(self, than: Int) -> Bool {
  own = @balances.get(than) else return false
  any balance in @balances {
    balance.tally.points > own.tally.points
      and balance.tally.earned.units - balance.counted.units >= Leads(1).units
  }
}

// Returns true if the share has a deficit of a whole lead or more on a grade with more points.
pub fn Account.lacks_better(self, than: Size) -> Bool {
  claim result == @has_deficit_above(than)

  least = @balances[than].tally.points
  @balances.any(balance => balance.tally.points > least and balance.deficit() >= 1)
}
