import ./samples { plan_with, share }

const hot = 0
const cold = 2

fn account_of(percent: Percent) -> Account {
  Account.new(share("Ana", "East", percent), plan_with([]).grades)
}

test "a share earns its exact percentage of each inquiry, by grade" {
  var account = account_of(33.33)
  for _ in 0..3 { account.accrue(hot, is_paused: false) }
  account.receive(cold)
  expect account.tallies.map(tally => "{tally.grade} {tally.behind()}")
    == ["hot 0.9999", "warm 0.0000", "cold -1.0000"]
  expect account.behind_in_all() == -0.0001
}

test "an inquiry during a pause is waived and not earned" {
  var account = account_of(25)
  account.accrue(hot, is_paused: true)
  expect account.tallies[hot] == Tally { grade: "hot", points: 5, waived: 0.25 }
}
