// The terms and lemmas for the claims in offers.stet.
part of dealer

spec fn lists_eligible(positions: [Size], history: History, inquiry: Inquiry) -> Bool {
  is_rising(positions)
    and (every position in positions { position < history.plan.shares.size })
    and every position, share in history.plan.shares {
      positions.has(position) == history.is_eligible(share, inquiry)
    }
}

// The offers are those of just the eligible shares, in order, each with its agent's opening.
spec fn are_eligible_offers(offers: [Offer], history: History, inquiry: Inquiry) -> Bool {
  lists_eligible(offers.map(offer => offer.position), history, inquiry)
    and every offer in offers { offer.is_at_opening(history, inquiry) }
}

spec fn Offer.is_at_opening(self, history: History, inquiry: Inquiry) -> Bool {
  history.plan.shares.get(@position) is some(share)
    and history.opening(share.agent, inquiry) == @opening
}

spec fn has_offer(offers: [Offer], position: Int) -> Bool {
  any offer in offers { offer.position == position }
}

// The offers are in the plan's order, and each is its share's.
spec fn are_offers(offers: [Offer], history: History, inquiry: Inquiry) -> Bool {
  (every i in 0..offers.size {
    every j in 0..i { offers[j].position < offers[i].position }
  })
    and every offer in offers {
      history.plan.shares.get(offer.position) is some(share)
        and history.offer(share, inquiry) == offer.opening
    }
}

spec fn are_all_offers(offers: [Offer], history: History, inquiry: Inquiry) -> Bool {
  are_offers(offers, history, inquiry) and every position, share in history.plan.shares {
    if history.offer(share, inquiry) is not none { has_offer(offers, position) }
  }
}

proof fn opens_at_once(history: History, name: Text, inquiry: Inquiry) {
  require rules.is_in_month(history.plan, inquiry.at)
  claim (history.opening(name, inquiry) == inquiry.at) == history.is_available(name, inquiry.at)
}

proof fn eligible_at_once(history: History, inquiry: Inquiry, at_once: [Size]) {
  spec shares = history.plan.shares

  require not at_once.is_empty() or history.plan.hold.hours == 0
  require every position in at_once { position < shares.size }
  require every position, share in shares {
    at_once.has(position) == (history.offer(share, inquiry) == inquiry.at)
  }

  claim every position, share in shares {
    at_once.has(position) == history.is_eligible(share, inquiry)
  }

  claim if at_once.is_empty() {
    every share in shares { history.offer(share, inquiry) is none }
  }

  if at_once.first() is some(first) { prove history.offer(shares[first], inquiry) == inquiry.at }
}

proof fn eligible_later(
  history: History,
  inquiry: Inquiry,
  offers: [Offer],
  soonest: Moment,
  chosen: [Offer],
) {
  spec shares = history.plan.shares
  spec last = soonest + 1h * history.plan.hold.grace

  require are_all_offers(offers, history, inquiry)
  require every share in shares { history.offer(share, inquiry) != inquiry.at }
  require offers.map(offer => offer.opening).min() == soonest
  require chosen == offers.filter(offer => offer.opening <= last)

  claim are_eligible_offers(chosen, history, inquiry) and not chosen.is_empty()

  prove any offer in offers { offer.opening == soonest }

  // To be within the grace of the soonest opening is to be within the grace of them all.
  prove every share in shares {
    history.is_eligible(share, inquiry)
      == (history.offer(share, inquiry) is some(opening) and opening <= last)
  }

  prove are_offers(chosen, history, inquiry)
  prove every position, share in shares {
    has_offer(chosen, position) == history.is_eligible(share, inquiry)
  }
}
