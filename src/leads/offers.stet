// Step 3: which shares are eligible for a lead, or why none is.
part of dealer

// An account that could take a lead, and its agent's opening.
data Offer { position: Size, opening: Moment }

// A lead is only held if nobody can take it at once. Then those who open within the grace share it,
// or whoever opens first would get the whole night's inquiries.
fn Dealer.eligible_offers(self, lead: Lead) -> List<Offer> {
  proved require lead.is_placed_in(@plan)
  claim are_eligible_offers(result, @history(), lead.inquiry)
  claim if result.is_empty() {
    every share in @plan.shares { @history().offer(share, lead.inquiry) is none }
  }

  at_once = lead.covering.filter(position => @obstacle(position, lead) is none)
  prove every position, share in @plan.shares {
    at_once.has(position) == (@history().offer(share, lead.inquiry) == lead.inquiry.at)
  } by {
    opens_at_once(@history(), share.agent, lead.inquiry)
  }

  if not at_once.is_empty() or @plan.hold.hours == 0 {
    offers = at_once.map(position => Offer { position, opening: lead.inquiry.at })
    prove offers.map(offer => offer.position) == at_once
    proof eligible_at_once(@history(), lead.inquiry, at_once)
    return offers
  }

  offers = @all_offers(lead)
  soonest = offers.map(offer => offer.opening).min() else return []
  within_grace = offers.filter(offer => offer.opening <= soonest + 1h * @plan.hold.grace)
  proof eligible_later(@history(), lead.inquiry, offers, soonest, within_grace)
  within_grace
}

fn Dealer.all_offers(self, lead: Lead) -> List<Offer> {
  proved require lead.is_placed_in(@plan)
  claim are_all_offers(result, @history(), lead.inquiry)

  var offers = List<Offer>()
  for at, position in lead.covering {
    invariant are_offers(offers, @history(), lead.inquiry)
    invariant every offer in offers { lead.covering[..at].has(offer.position) }
    invariant every done in lead.covering[..at] {
      if @history().offer(@plan.shares[done], lead.inquiry) is not none { has_offer(offers, done) }
    }

    name = @accounts[position].share.agent
    if @plan.agents[name].speaks(lead.inquiry.language) and @opening(name, lead) is some(opening) {
      offers.push(Offer { position, opening })
    }
  }

  offers
}

// Returns why an account that covers the lead's area can't take it at once, or none if it can.
fn Dealer.obstacle(self, position: Size, lead: Lead) -> Obstacle? {
  claim if local_time(@plan, lead.inquiry.at) == lead.wall {
    agent = @accounts[position].share.agent
    (result is none)
      == (rules.speaks(@plan, agent, lead.inquiry)
        and @history().is_available(agent, lead.inquiry.at))
  }

  name = @accounts[position].share.agent
  if not @plan.agents[name].speaks(lead.inquiry.language) { return :language }
  @unavailability(name, lead.inquiry.at, lead.wall)
}

// Explains an unassigned inquiry by the agent who came closest to taking it.
fn Dealer.closest_obstacle(self, lead: Lead) -> Obstacle {
  obstacles = lead.covering.filter_map(position => @obstacle(position, lead))
  obstacles.max_by(obstacle => Int(obstacle)) else :no_share
}
