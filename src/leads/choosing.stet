// Which of the eligible shares gets a lead.
part of dealer

// An account that's eligible for a lead, and its pace and floor against the others that are.
data Contender {
  position: Size,
  pace: Amount,
  floor: Amount,
  overdue: Amount,
  keeps_last_place: Bool,
}

// A pause leaves nobody behind. But those who covered it may be ahead by what a rival couldn't
// take, and without a floor they'd get none of the leads that nobody is owed.
fn Dealer.is_limited(self, offers: [Offer], lead: Lead) -> Bool {
  proved require lead.is_placed_in(@plan) and are_eligible_offers(offers, @history(), lead.inquiry)
  claim result == @history().is_limited(lead.inquiry)

  proof ranks_as_history(self, lead)
  is_anyone_owed = offers.any(offer => @accounts[offer.position].owed(lead.grade) > 0)
  @follows(:outage, offers) or (not is_anyone_owed and @follows(:pause, offers))
}

fn Dealer.follows(self, kind: AbsenceKind, offers: [Offer]) -> Bool {
  claim every inquiry: Inquiry {
    if are_eligible_offers(offers, @history(), inquiry) {
      result == @history().follows(kind, inquiry)
    }
  }

  offers.any(offer => {
    agent = @plan.agents[@plan.shares[offer.position].agent]
    agent.is_back_from(kind, after: @calendar.month_start, offer.opening)
  })
}

fn Dealer.with_limits(self, offers: [Offer], lead: Lead, is_limited: Bool) -> List<Contender> {
  proved require lead.is_placed_in(@plan) and are_eligible_offers(offers, @history(), lead.inquiry)
  proved require is_limited == @history().is_limited(lead.inquiry)
  claim are_eligible(result, @history(), lead.inquiry)

  eligible = offers.map(offer => offer.position)
  var stakes = Map<Str, Amount>(), at_stake: Amount = 0
  for at, position in eligible {
    invariant at_stake.units == stake_of(eligible[..at], @plan.shares, none)
    invariant every agent: Text {
      (stakes.get(agent) else 0).units == stake_of(eligible[..at], @plan.shares, agent)
    }

    share = @accounts[position].share
    stakes.get_or_insert(share.agent, 0) += part_of_a_lead(share.percent)
    at_stake += part_of_a_lead(share.percent)
  }

  contenders = offers.map(offer => {
    position = offer.position
    share = @accounts[position].share
    own = stakes[share.agent]
    rivals = at_stake - own
    pace = catch_up.pace_of(@plan.catch_up, share.percent, agents_stake: own, rivals)
    floor: Amount = if is_limited {
      catch_up.floor_of(@plan.catch_up, share.percent, agents_stake: own, rivals)
    } else {
      0
    }

    overdue = catch_up.overdue(@plan.catch_up, @accounts[position].drought, floor)
    keeps_last_place = @keeps_last_place(offer, lead)
    Contender { position, pace, floor, overdue, keeps_last_place }
  })

  prove contenders.size == eligible.size
    and every at, contender in contenders { contender.position == eligible[at] }
  prove every contender in contenders {
    contender.pace.units == @history().pace(@plan.shares[contender.position], lead.inquiry)
      and contender.floor.units == @history().floor(@plan.shares[contender.position], lead.inquiry)
  } by {
    limits_by_positions(@history(), lead.inquiry, eligible, @plan.shares[contender.position])
  }

  contenders
}

// The limit on bursts and a kept place only decide between agents. Neither leaves a buyer without
// one.
fn Dealer.choose(self, contenders: [Contender], lead: Lead, is_limited: Bool) -> Size? {
  proved require lead.is_placed_in(@plan) and are_eligible(contenders, @history(), lead.inquiry)
  proved require is_limited == @history().is_limited(lead.inquiry)
  claim if result is some(winner) {
    has_contender(contenders, winner) and @history().is_next(@plan.shares[winner], lead.inquiry)
  } else {
    contenders.is_empty()
  }

  proof ranks_as_history(self, lead)
  if not is_limited {
    return highest_ranked(@accounts, without_kept_places(contenders), lead.grade)
  }

  within_limit = contenders.filter(contender => {
    catch_up.allows(@plan.catch_up, @accounts[contender.position].burst, contender.pace)
  })

  pool = if within_limit.is_empty() { contenders } else { within_limit[..] }
  highest_ranked(@accounts, without_kept_places(most_overdue(pool)), lead.grade)
}

// Returns the contenders that are most overdue, which is all of them if none is.
fn most_overdue(pool: [Contender]) -> List<Contender> {
  claim result.is_empty() == pool.is_empty()
  claim every first in result {
    pool.has(first) and every other in pool {
      other.overdue < first.overdue or (other.overdue == first.overdue and result.has(other))
    }
  }

  most = pool.map(contender => contender.overdue).max() else return []
  pool.filter(contender => contender.overdue == most)
}

// Returns the positions of the contenders that don't keep their last place, or of all if they all
// do.
fn without_kept_places(pool: [Contender]) -> List<Size> {
  claim result.is_empty() == pool.is_empty()
  claim every position in result {
    any first in pool {
      first.position == position and every other in pool {
        if other.keeps_last_place == first.keeps_last_place {
          result.has(other.position)
        } else {
          other.keeps_last_place
        }
      }
    }
  }

  do_all_keep = pool.all(contender => contender.keeps_last_place)
  pool
    .filter(contender => do_all_keep or not contender.keeps_last_place)
    .map(contender => contender.position)
}

// Poor leads could otherwise fill a cap every day before a better one came.
fn Dealer.keeps_last_place(self, offer: Offer, lead: Lead) -> Bool {
  proved require lead.is_placed_in(@plan) and offer.position < @plan.shares.size
  proved require @history().opening(@plan.shares[offer.position].agent, lead.inquiry)
    == offer.opening
  claim result == @history().keeps_last_place(@plan.shares[offer.position], lead.inquiry)

  account = @accounts[offer.position]
  proof lacks_as_history(@history(), account, lead.grade, lead.inquiry.grade)
  name = account.share.agent
  cap = @plan.agents[name].daily_cap else return false
  cap >= 2
    and account.lacks_better(than: lead.grade)
    and @leads_on(name, @calendar.day_of(offer.opening)) == cap - 1
}

// Those that are owed the lead come first, since unassigned inquiries put a large share behind so
// fast that it could take all the rest. Each candidate is about to earn its part of the lead, so
// that's counted. A tie goes to the account that's further behind over all grades, so that the
// first in the plan doesn't get the first lead of every grade.
fn highest_ranked(accounts: [Account], candidates: [Size], grade: Size) -> Size? {
  claim if result is some(winner) { candidates.has(winner) } else { candidates.is_empty() }
  claim if result is some(winner) {
    every rival in candidates {
      (accounts[rival].owed(grade), accounts[rival].deficit_with_lead(grade))
        <= (accounts[winner].owed(grade), accounts[winner].deficit_with_lead(grade))
    }
  }

  candidates.max_by(position => {
    account = accounts[position]
    part = part_of_a_lead(account.share.percent)
    (account.owed(grade), account.deficit_with_lead(grade), account.total_deficit() + part)
  })
}
