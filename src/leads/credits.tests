import ./accounts { Amount }

fn hot(earned: Amount, received: Amount, waived: Amount = 0) -> Tally {
  Tally { grade: "hot", points: 4, earned, received, waived }
}

fn cold(earned: Amount, received: Amount) -> Tally {
  Tally { grade: "cold", points: 1, earned, received }
}

test "a share that got all it earned, or earned nothing, is owed nothing" {
  expect credit(500, [hot(10, 10), cold(10, 12)]) == 0
  expect credit(500, [hot(0, 0)]) == 0 and credit(500, []) == 0
}

test "a share that got nothing is owed its price" {
  expect credit(500, [hot(0.4, 0), cold(3, 0)]) == 500
}

test "a missing lead is credited by its points" {
  expect credit(500, [hot(10, 9), cold(10, 10)]) == 40
  expect credit(500, [hot(10, 10), cold(10, 9)]) == 10
}

test "a better lead makes up for poorer ones, but no number of poor ones for a better" {
  expect credit(500, [hot(10, 11), cold(10, 5)]) == 10
  expect credit(500, [hot(10, 9), cold(10, 90)]) == 40
  expect credit(500, [cold(10, 90), hot(10, 9)]) == 40
}

test "grades with equal points make up for each other" {
  expect credit(500, [hot(10, 9), Tally { ..hot(10, 11), grade: "referred" }]) == 0
}

test "a pause earns no credit, and doesn't raise the price of a lead" {
  expect credit(500, [hot(0, 0, waived: 10)]) == 0
  expect credit(500, [hot(1, 0, waived: 9)]) == 50
}

test "half a cent is rounded in the agent's favor" {
  expect credit(0.01, [hot(2, 1)]) == 0.01 and credit(1, [hot(3, 2)]) == 0.33
}

test "the largest price and points don't overflow" {
  price = Money.units(Int.max_value())
  expect credit(price, [Tally { ..hot(1_000_000_000, 0), points: Int.max_value() }]) == price
}
