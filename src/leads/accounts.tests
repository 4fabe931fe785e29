import ./samples { plan_with, share }

const hot = 0
const cold = 2

fn account_of(percent: Percent) -> Account {
  Account.new(share("Ana", "East", percent), plan_with([]).grades)
}

test "a share earns its exact percentage of each inquiry, by grade" {
  var account = account_of(33.33)
  for _ in 0..3 { account.accrue(hot, is_paused: false, is_assigned: true) }
  account.receive(cold, weight: 1)
  expect account.tallies().map(tally => "{tally.grade} {tally.behind()}")
    == ["hot 0.9999", "warm 0.0000", "cold -1.0000"]
  expect account.total_deficit() == -0.0001
}

test "an inquiry during a pause is waived and not earned" {
  var account = account_of(25)
  account.accrue(hot, is_paused: true, is_assigned: true)
  expect account.tallies()[hot] == Tally { grade: "hot", points: 5, waived: 0.25 }
}

test "an unassigned inquiry puts a share behind, and adds nothing to what it's owed" {
  var account = account_of(25)
  account.accrue(hot, is_paused: false, is_assigned: true)
  account.accrue(hot, is_paused: false, is_assigned: false)
  expect account.deficit_with_lead(hot) == 0.75 and account.owed(hot) == 0.5
  account.receive(hot, weight: 1)
  expect account.deficit_with_lead(hot) == -0.25 and account.owed(hot) == 0
}

test "a lead's weight counts in the line, and the tally has the whole lead" {
  var account = account_of(25)
  account.receive(hot, weight: 0.6)
  expect account.tallies()[hot].received == 1
  expect account.deficit_with_lead(hot) == -0.35 and account.deficit_with_lead(cold) == 0.25
  expect account.total_deficit() == -0.6
}
