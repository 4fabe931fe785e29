// What the site owes for a share that got less than it earned.
import ./accounts { Tally }
import ./plans { Money, Points, Price }

// Values in this module are leads times points, in ten-thousandths.

spec fn worth(tallies: [Tally]) -> Int {
  tallies.sum(tally => (tally.earned.units + tally.waived.units) * tally.points)
}

spec fn is_fulfilled(tallies: [Tally]) -> Bool {
  every tally in tallies { tally.received >= tally.earned }
}

spec fn got_nothing(tallies: [Tally]) -> Bool {
  every tally in tallies { tally.received == 0 and tally.waived == 0 }
}

// This is negative for a grade that the share is ahead on.
spec fn lack(tally: Tally) -> Int { (tally.earned.units - tally.received.units) * tally.points }

spec fn lack_from(tallies: [Tally], points: Int) -> Int {
  claim result <= all_lacks(tallies)

  tallies.sum(tally => if tally.points >= points { lack(tally) } else { 0 })
}

// The most that's lacking from any of the first `count` grades upward, or 0 if nothing is.
spec fn greatest_lack(tallies: [Tally], count: Int) -> Int {
  require 0 <= count <= tallies.size
  claim every at in 0..count { lack_from(tallies, tallies[at].points) <= result }
  claim 0 <= result <= all_lacks(tallies)

  if count == 0 { return 0 }
  max(greatest_lack(tallies, count - 1), lack_from(tallies, tallies[count - 1].points))
}

// What would be lacking if no extra lead made up for anything.
spec fn all_lacks(tallies: [Tally]) -> Int { tallies.sum(tally => max(lack(tally), 0)) }

// What was paid for this much of the month's value, in cents, with a half rounded up.
spec fn cents_for(value: Int, price: Price, tallies: [Tally]) -> Int {
  bought = worth(tallies)
  if value <= 0 or bought <= 0 { 0 } else { (2 * price.units * value + bought) / (2 * bought) }
}

pub spec fn cents_owed(price: Price, tallies: [Tally]) -> Int {
  cents_for(greatest_lack(tallies, tallies.size), price, tallies)
}

// Returns the value that's missing from the grades that are worth at least `points`.
fn missing_from(tallies: [Tally], points: Points) -> i128 {
  claim result == lack_from(tallies, points)
  claim result <= worth(tallies)
  claim if is_fulfilled(tallies) { result <= 0 }
  claim if got_nothing(tallies) and every tally in tallies { tally.points >= points } {
    result == worth(tallies)
  }

  tallies.sum(tally => if tally.points >= points {
    i128(tally.behind().units) * tally.points
  } else {
    0
  })
}

// Extra leads make up for missing ones of the same or a poorer grade, by their points, but never
// for better ones. So the shortfall is the most that's missing from any grade upward.
fn shortfall(tallies: [Tally]) -> i128 {
  claim result == greatest_lack(tallies, tallies.size)
  claim 0 <= result <= worth(tallies)
  claim if is_fulfilled(tallies) { result == 0 }
  claim if got_nothing(tallies) { result == worth(tallies) }

  var most: i128 = 0
  spec poorest = tallies.find_min_by(tally => tally.points) else 0
  for at, tally in tallies {
    invariant 0 <= most <= worth(tallies)
    invariant if got_nothing(tallies) and at > poorest { most == worth(tallies) }

    most = max(most, missing_from(tallies, tally.points))
  }

  most
}

// The price bought the whole month. If the waived leads were left out, an agent could pause for all
// but one inquiry, miss that one, and get the whole price back.
fn value_bought(tallies: [Tally]) -> i128 {
  claim result == worth(tallies)

  tallies.sum(tally => (i128(tally.earned.units) + tally.waived.units) * tally.points)
}

// Returns the part of the price that paid for the shortfall, to the nearest cent.
pub fn credit(price: Price, tallies: [Tally]) -> Money {
  claim result.units == cents_owed(price, tallies)
  claim 0 <= result <= price

  // A share that got all it earned of every grade is owed nothing.
  claim if is_fulfilled(tallies) { result == 0 }

  // A share that earned something, never paused and got nothing is owed all of its price.
  claim if got_nothing(tallies) and worth(tallies) > 0 { result == price }

  missing = shortfall(tallies)
  if missing == 0 { return 0 }
  cents = i128(price.units).mul_div(missing, value_bought(tallies), :half_up)
    else panic("a shortfall is part of what was bought")
  proof is_quotient(cents, 2 * price.units * missing + worth(tallies), 2 * worth(tallies))
  Money.units(Int(cents))
}

// However many poorer leads a share got, it's paid in full for the ones that it lacks of a grade.
// Only extra leads that are at least as good can lower that.
pub proof fn poor_leads_dont_make_up(price: Price, tallies: [Tally], grade: Size) {
  require grade < tallies.size
  require every tally in tallies {
    tally.points < tallies[grade].points or tally.received <= tally.earned
  }

  claim credit(price, tallies).units >= cents_for(lack(tallies[grade]), price, tallies)

  more_costs_more(lack(tallies[grade]), greatest_lack(tallies, tallies.size), price, tallies)
}

// The site only pays for leads that were earned and not received, and so never for waived ones.
pub proof fn only_missing_leads_are_paid(price: Price, tallies: [Tally]) {
  claim credit(price, tallies).units <= cents_for(all_lacks(tallies), price, tallies)

  more_costs_more(greatest_lack(tallies, tallies.size), all_lacks(tallies), price, tallies)
}

proof fn more_costs_more(less: Int, more: Int, price: Price, tallies: [Tally]) {
  require less <= more
  claim cents_for(less, price, tallies) <= cents_for(more, price, tallies)
}

proof fn is_quotient(quotient: Int, dividend: Int, divisor: Int) {
  require divisor > 0 and quotient >= 0
  require quotient * divisor <= dividend < (quotient + 1) * divisor
  claim quotient == dividend / divisor
}
