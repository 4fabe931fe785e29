// For steps 4 and 5: whether a lead is limited, and if so, each eligible share's pace and floor.
// The arithmetic is in catch_up.stet.
part of dealer

// An eligible share's offer, and where the share stands under the limit on bursts and its floor.
// The defaults are for a lead that isn't limited, which holds nobody back and moves nobody up.
data Contender {
  offer: Offer,
  pace: Amount? = none,
  is_at_limit: Bool = false,
  floor: Amount = 0,
  overdue: Amount = 0,
}

fn Dealer.contenders(self, offers: [Offer], lead: Lead) -> List<Contender> {
  proved require lead.is_placed_in(@plan) and are_eligible_offers(offers, @history(), lead.inquiry)
  claim are_eligible(result, @history(), lead.inquiry)

  if not @is_limited(offers, lead) { return offers.map(offer => Contender { offer }) }
  stakes = @stakes_of(offers)
  proof stakes_by_positions(@history(), lead.inquiry, offers, stakes)
  offers.map(offer => @with_limits(offer, stakes))
}

// A pause leaves nobody behind. But those who covered it may be ahead by what a rival couldn't
// take, and without a floor they'd get none of the leads that nobody is owed.
fn Dealer.is_limited(self, offers: [Offer], lead: Lead) -> Bool {
  proved require lead.is_placed_in(@plan) and are_eligible_offers(offers, @history(), lead.inquiry)
  claim result == @history().is_limited(lead.inquiry)

  proof ranks_as_history(self, lead)
  is_anyone_owed = offers.any(offer => @accounts[offer.position].owed(lead.grade) > 0)
  @follows(:outage, offers) or (not is_anyone_owed and @follows(:pause, offers))
}

// Returns true if an eligible agent is back from this kind of absence by their opening.
fn Dealer.follows(self, kind: AbsenceKind, offers: [Offer]) -> Bool {
  claim every inquiry: Inquiry {
    if are_eligible_offers(offers, @history(), inquiry) {
      result == @history().follows(kind, inquiry)
    }
  }

  offers.any(offer => {
    agent = @plan.agents[@plan.shares[offer.position].agent]
    agent.is_back_from(kind, after: @calendar.month_start, offer.opening)
  })
}

// How much of a lead the eligible shares have paid for.
data Stakes { by_agent: Map<Str, Amount> = Map(), total: Amount = 0 }

fn Dealer.stakes_of(self, offers: [Offer]) -> Stakes {
  claim result.add_up(offers, @plan.shares)

  var stakes = Stakes {}
  for at, offer in offers {
    invariant stakes.add_up(offers[..at], @plan.shares)

    share = @plan.shares[offer.position]
    stakes.by_agent.get_or_insert(share.agent, 0) += part_of_a_lead(share.percent)
    stakes.total += part_of_a_lead(share.percent)
  }

  stakes
}

fn Dealer.with_limits(self, offer: Offer, stakes: Stakes) -> Contender {
  claim result.offer == offer
  claim every inquiry: Inquiry {
    if @history().is_limited(inquiry) and stakes.are_right(@history(), inquiry) {
      result.has_right_limits(@history(), inquiry)
    }
  }

  account = @accounts[offer.position]
  agents_stake = stakes.by_agent[account.share.agent]
  rivals = stakes.total - agents_stake
  pace = catch_up.pace_of(@plan.catch_up, account.share.percent, agents_stake, rivals)
  floor = catch_up.floor_of(@plan.catch_up, account.share.percent, agents_stake, rivals)
  Contender {
    offer,
    pace,
    is_at_limit: not catch_up.allows(@plan.catch_up, account.burst, pace),
    floor,
    overdue: catch_up.overdue(@plan.catch_up, account.drought, floor),
  }
}
