// The terms and lemmas for the claims in limits.stet.
part of dealer

spec fn has_contender(contenders: [Contender], position: Int) -> Bool {
  any contender in contenders { contender.offer.position == position }
}

spec fn are_apart(contenders: [Contender]) -> Bool {
  every i in 0..contenders.size {
    every j in 0..i { contenders[j].offer.position != contenders[i].offer.position }
  }
}

// If the lead is limited, the contender has its share's pace and floor, and says whether it's at
// the limit and how overdue it is. Otherwise it has the defaults.
spec fn Contender.has_right_limits(self, history: History, inquiry: Inquiry) -> Bool {
  share = history.plan.shares.get(@offer.position) else return false
  @floor.units == history.floor(share, inquiry)
    and if history.is_limited(inquiry) {
      @pace is some(pace)
        and pace.units == history.pace(share, inquiry)
        and @is_at_limit != history.is_within_limit(share, inquiry)
        and @overdue.units == history.overdue(share, inquiry)
    } else {
      @pace is none and not @is_at_limit and @overdue == 0
    }
}

// The contenders are just the eligible shares, each once, with their openings and limits.
spec fn are_eligible(contenders: [Contender], history: History, inquiry: Inquiry) -> Bool {
  are_apart(contenders)
    and (every contender in contenders {
      contender.offer.is_at_opening(history, inquiry)
        and contender.has_right_limits(history, inquiry)
    })
    and every position, share in history.plan.shares {
      has_contender(contenders, position) == history.is_eligible(share, inquiry)
    }
}

// Adds up the percentages of the shares at these positions, or of those that are one agent's.
spec fn stake_of(positions: [Size], shares: [Share], agent: Text?) -> Int {
  positions.sum(position => {
    if shares.get(position) is some(share) and (agent is none or agent == share.agent) {
      share.percent.units
    } else {
      0
    }
  })
}

spec fn Stakes.add_up(self, offers: [Offer], shares: [Share]) -> Bool {
  positions = offers.map(offer => offer.position)
  @total.units == stake_of(positions, shares, none) and every agent: Text {
    (@by_agent.get(agent) else 0).units == stake_of(positions, shares, agent)
  }
}

spec fn Stakes.are_right(self, history: History, inquiry: Inquiry) -> Bool {
  @total.units == history.at_stake(inquiry) and every agent: Text {
    (@by_agent.get(agent) else 0).units == history.agents_stake(agent, inquiry)
  }
}

proof fn stakes_by_positions(history: History, inquiry: Inquiry, offers: [Offer], stakes: Stakes) {
  spec shares = history.plan.shares
  spec eligible = offers.map(offer => offer.position)

  require lists_eligible(eligible, history, inquiry) and stakes.add_up(offers, shares)

  claim stakes.are_right(history, inquiry)

  stake_by_positions(history, inquiry, eligible, shares.size, "")
  prove every agent: Text {
    stake_of(eligible, shares, agent) == history.agents_stake(agent, inquiry)
  } by {
    stake_by_positions(history, inquiry, eligible, shares.size, agent)
  }
}

// A sum over the positions of the first `count` shares that are eligible is a sum over those
// shares.
proof fn stake_by_positions(
  history: History,
  inquiry: Inquiry,
  eligible: [Size],
  count: Int,
  agent: Text,
) {
  spec shares = history.plan.shares

  require 0 <= count <= shares.size and is_rising(eligible)
  require every position in eligible { position < count }
  require every position in 0..count {
    eligible.has(position) == history.is_eligible(shares[position], inquiry)
  }

  decreases count

  claim stake_of(eligible, shares, none)
    == shares[..count].sum(other => history.stake(other, inquiry))
  claim stake_of(eligible, shares, agent) == shares[..count].sum(other => if other.agent == agent {
    history.stake(other, inquiry)
  } else {
    0
  })

  if count > 0 {
    rest = if eligible.last() == count - 1 { eligible[..eligible.size - 1] } else { eligible }
    stake_by_positions(history, inquiry, rest, count - 1, agent)
  }
}
