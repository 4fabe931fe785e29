// Which shares are eligible for a lead, or why none is.
part of dealer

// An account that could take a lead, and its agent's opening.
data Offer { position: Size, opening: Moment }

// A lead is only held if nobody can take it at once. Then those who open within the grace share it,
// or whoever opens first would get the whole night's inquiries.
fn Dealer.eligible_offers(self, inquiry: Inquiry, lead: Lead) -> List<Offer> {
  proved require lead.places(inquiry, @plan)
  claim are_eligible_offers(result, @history(), inquiry)
  claim if result.is_empty() {
    every share in @plan.shares { @history().offer(share, inquiry) is none }
  }

  at_once = lead.covering.filter(position => @obstacle(position, inquiry, lead.wall) is none)
  prove every position, share in @plan.shares {
    at_once.has(position) == (@history().offer(share, inquiry) == inquiry.at)
  } by {
    opens_at_once(@history(), share.agent, inquiry)
  }

  if not at_once.is_empty() or @plan.hold.hours == 0 {
    offers = at_once.map(position => Offer { position, opening: inquiry.at })
    prove offers.map(offer => offer.position) == at_once
    proof eligible_at_once(@history(), inquiry, at_once)
    return offers
  }

  offers = @all_offers(inquiry, lead)
  soonest = offers.map(offer => offer.opening).min() else return []
  within_grace = offers.filter(offer => offer.opening <= soonest + 1h * @plan.hold.grace)
  proof eligible_later(@history(), inquiry, offers, soonest, within_grace)
  within_grace
}

fn Dealer.all_offers(self, inquiry: Inquiry, lead: Lead) -> List<Offer> {
  proved require lead.places(inquiry, @plan)
  claim are_all_offers(result, @history(), inquiry)

  var offers = List<Offer>()
  for at, position in lead.covering {
    invariant are_offers(offers, @history(), inquiry)
    invariant every offer in offers { lead.covering[..at].has(offer.position) }
    invariant every done in lead.covering[..at] {
      if @history().offer(@plan.shares[done], inquiry) is not none { has_offer(offers, done) }
    }

    name = @accounts[position].share.agent
    if @plan.agents[name].speaks(inquiry.language)
        and @opening(name, inquiry, lead) is some(opening) {
      offers.push(Offer { position, opening })
    }
  }

  offers
}

// Returns why an account that covers the inquiry's area can't take it at once, or none if it can.
fn Dealer.obstacle(self, position: Size, inquiry: Inquiry, wall: zone.LocalTime) -> Obstacle? {
  claim if local_time(@plan, inquiry.at) == wall {
    agent = @accounts[position].share.agent
    (result is none)
      == (rules.speaks(@plan, agent, inquiry) and @history().is_available(agent, inquiry.at))
  }

  name = @accounts[position].share.agent
  if not @plan.agents[name].speaks(inquiry.language) { return :language }
  @unavailability(name, inquiry.at, wall)
}

// Explains an unassigned inquiry by the agent who came closest to taking it.
fn Dealer.closest_obstacle(self, inquiry: Inquiry, lead: Lead) -> Obstacle {
  obstacles = lead.covering.filter_map(position => @obstacle(position, inquiry, lead.wall))
  obstacles.max_by(obstacle => Int(obstacle)) else :no_share
}
