// Steps 4 to 7: which of the eligible shares gets a lead.
part of dealer

// Each step narrows the field and never empties it, so this is none only if nobody is eligible.
fn Dealer.choose(self, contenders: [Contender], lead: Lead) -> Offer? {
  proved require lead.is_placed_in(@plan) and are_eligible(contenders, @history(), lead.inquiry)
  claim if result is some(winner) {
    (any contender in contenders { contender.offer == winner })
      and @history().is_next(@plan.shares[winner.position], lead.inquiry)
  } else {
    contenders.is_empty()
  }

  allowed = within_limit(contenders)
  overdue = most_overdue(allowed)
  finalists = @without_kept_places(overdue, lead)
  winner = try @highest_ranked(finalists, lead)
  prove overdue.has(winner) and contenders.has(winner)
  prove every other in contenders {
    if other.is_at_limit == winner.is_at_limit and other.overdue == winner.overdue {
      overdue.has(other)
    }
  }

  proof is_next_in_line(@history(), lead.inquiry, contenders, winner)
  winner.offer
}

// Step 4. If they're all at the limit, somebody still has to take the lead.
fn within_limit(pool: [Contender]) -> List<Contender> {
  claim result.is_empty() == pool.is_empty()
  claim every first in result {
    pool.has(first) and every other in pool {
      if other.is_at_limit == first.is_at_limit { result.has(other) } else { other.is_at_limit }
    }
  }

  allowed = pool.filter(contender => not contender.is_at_limit)
  if allowed.is_empty() { copy pool } else { allowed }
}

// Step 5. If none is overdue, that's all of them.
fn most_overdue(take pool: List<Contender>) -> List<Contender> {
  claim result.is_empty() == (old pool).is_empty()
  claim every first in result {
    (old pool).has(first) and every other in old pool {
      other.overdue < first.overdue or (other.overdue == first.overdue and result.has(other))
    }
  }

  most = pool.map(contender => contender.overdue).max() else return []
  pool.retain(contender => contender.overdue == most)
  pool
}

// Step 6. Poor leads could otherwise fill a cap every day before a better one came.
fn Dealer.without_kept_places(self, pool: [Contender], lead: Lead) -> List<Contender> {
  proved require lead.is_placed_in(@plan)
  proved require every contender in pool { contender.offer.is_at_opening(@history(), lead.inquiry) }
  claim result.is_empty() == pool.is_empty()
  claim every first in result {
    pool.has(first) and every other in pool {
      keeps = other.offer.keeps_last_place(@history(), lead.inquiry)
      if keeps == first.offer.keeps_last_place(@history(), lead.inquiry) {
        result.has(other)
      } else {
        keeps
      }
    }
  }

  others = pool.filter(contender => not @keeps_last_place(contender.offer, lead))

  // These two steps make the proof much quicker.
  prove every other in others {
    pool.has(other) and not other.offer.keeps_last_place(@history(), lead.inquiry)
  }

  prove every other in pool {
    others.has(other) or other.offer.keeps_last_place(@history(), lead.inquiry)
  }

  if others.is_empty() { copy pool } else { others }
}

fn Dealer.keeps_last_place(self, offer: Offer, lead: Lead) -> Bool {
  proved require lead.is_placed_in(@plan) and offer.is_at_opening(@history(), lead.inquiry)
  claim result == offer.keeps_last_place(@history(), lead.inquiry)

  account = @accounts[offer.position]
  proof lacks_as_history(@history(), account, lead.grade, lead.inquiry.grade)
  name = account.share.agent
  cap = @plan.agents[name].daily_cap else return false
  cap >= 2
    and account.lacks_better(than: lead.grade)
    and @leads_on(name, @calendar.day_of(offer.opening)) == cap - 1
}

// Step 7.
fn Dealer.highest_ranked(self, pool: [Contender], lead: Lead) -> Contender? {
  proved require lead.is_placed_in(@plan)
  proved require every contender in pool { contender.offer.position < @plan.shares.size }
  claim if result is some(winner) {
    pool.has(winner) and every rival in pool {
      @history().ranks_as_high(
        @plan.shares[winner.offer.position],
        @plan.shares[rival.offer.position],
        lead.inquiry,
      )
    }
  } else {
    pool.is_empty()
  }

  proof ranks_as_history(self, lead)
  pool.max_by(contender => @accounts[contender.offer.position].rank(lead.grade))
}
