// What the site owes for a share that got less than it earned.
import ./accounts { Tally }
import ./plans { Money, Points, Price }

// Values in this module are leads times points, in ten-thousandths.

// Returns the value that's missing from the grades that are worth at least `points`.
fn missing_from(tallies: [Tally], points: Points) -> i128 {
  tallies.sum(tally => if tally.points >= points {
    i128(tally.behind().units) * tally.points
  } else {
    0
  })
}

// Extra leads make up for missing ones of the same or a poorer grade, by their points, but never
// for better ones. So the shortfall is the most that's missing from any grade upward.
fn shortfall(tallies: [Tally]) -> i128 {
  var most: i128 = 0
  for tally in tallies { most = max(most, missing_from(tallies, tally.points)) }
  most
}

// The price bought the whole month. If the waived leads were left out, an agent could pause for all
// but one inquiry, miss that one, and get the whole price back.
fn value_bought(tallies: [Tally]) -> i128 {
  tallies.sum(tally => (i128(tally.earned.units) + tally.waived.units) * tally.points)
}

// Returns the part of the price that paid for the shortfall, to the nearest cent.
pub fn credit(price: Price, tallies: [Tally]) -> Money {
  missing = shortfall(tallies)
  if missing == 0 { return 0 }
  cents = i128(price.units).mul_div(missing, value_bought(tallies), :half_up)
    else panic("a shortfall is part of what was bought")
  Money.units(Int(cents))
}
