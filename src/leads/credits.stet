// What the site owes for a share that got less than it earned.
import ./accounts { Tally }
import ./plans { Money, Points, Price }

// Values in this module are leads times points, in ten-thousandths.

spec fn worth(tallies: [Tally]) -> Int {
  tallies.sum(tally => (tally.earned.units + tally.waived.units) * tally.points)
}

spec fn is_fulfilled(tallies: [Tally]) -> Bool {
  every tally in tallies { tally.received >= tally.earned }
}

spec fn got_nothing(tallies: [Tally]) -> Bool {
  every tally in tallies { tally.received == 0 and tally.waived == 0 }
}

// Returns the value that's missing from the grades that are worth at least `points`.
fn missing_from(tallies: [Tally], points: Points) -> i128 {
  claim result <= worth(tallies)
  claim if is_fulfilled(tallies) { result <= 0 }
  claim if got_nothing(tallies) and every tally in tallies { tally.points >= points } {
    result == worth(tallies)
  }

  tallies.sum(tally => if tally.points >= points {
    i128(tally.behind().units) * tally.points
  } else {
    0
  })
}

// Extra leads make up for missing ones of the same or a poorer grade, by their points, but never
// for better ones. So the shortfall is the most that's missing from any grade upward.
fn shortfall(tallies: [Tally]) -> i128 {
  claim 0 <= result <= worth(tallies)
  claim if is_fulfilled(tallies) { result == 0 }
  claim if got_nothing(tallies) { result == worth(tallies) }

  var most: i128 = 0
  spec poorest = tallies.find_min_by(tally => tally.points) else 0
  for at, tally in tallies {
    invariant 0 <= most <= worth(tallies)
    invariant if got_nothing(tallies) and at > poorest { most == worth(tallies) }

    most = max(most, missing_from(tallies, tally.points))
  }

  most
}

// The price bought the whole month. If the waived leads were left out, an agent could pause for all
// but one inquiry, miss that one, and get the whole price back.
fn value_bought(tallies: [Tally]) -> i128 {
  claim result == worth(tallies)

  tallies.sum(tally => (i128(tally.earned.units) + tally.waived.units) * tally.points)
}

// Returns the part of the price that paid for the shortfall, to the nearest cent.
pub fn credit(price: Price, tallies: [Tally]) -> Money {
  claim 0 <= result <= price

  // A share that got all it earned of every grade is owed nothing.
  claim if is_fulfilled(tallies) { result == 0 }

  // A share that earned something, never paused and got nothing is owed all of its price.
  claim if got_nothing(tallies) and worth(tallies) > 0 { result == price }

  missing = shortfall(tallies)
  if missing == 0 { return 0 }
  cents = i128(price.units).mul_div(missing, value_bought(tallies), :half_up)
    else panic("a shortfall is part of what was bought")
  Money.units(Int(cents))
}
