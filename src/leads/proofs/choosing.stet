// The terms and lemmas for the claims in choosing.stet.
part of dealer

spec fn has_contender(contenders: [Contender], position: Int) -> Bool {
  any contender in contenders { contender.position == position }
}

spec fn are_apart(contenders: [Contender]) -> Bool {
  every i in 0..contenders.size {
    every j in 0..i { contenders[j].position != contenders[i].position }
  }
}

// The contenders are just the eligible shares, each once and with its pace and floor.
spec fn are_eligible(contenders: [Contender], history: History, inquiry: Inquiry) -> Bool {
  shares = history.plan.shares
  are_apart(contenders)
    and (every contender in contenders {
      contender.position < shares.size
        and contender.pace.units == history.pace(shares[contender.position], inquiry)
        and contender.floor.units == history.floor(shares[contender.position], inquiry)
        and contender.overdue.units == history.overdue(shares[contender.position], inquiry)
        and contender.keeps_last_place
          == history.keeps_last_place(shares[contender.position], inquiry)
    })
    and every position, share in shares {
      has_contender(contenders, position) == history.is_eligible(share, inquiry)
    }
}

// Adds up the percentages of the shares at these positions, or of those that are one agent's.
spec fn stake_of(positions: [Size], shares: [Share], agent: Text?) -> Int {
  positions.sum(position => {
    if shares.get(position) is some(share) and (agent is none or agent == share.agent) {
      share.percent.units
    } else {
      0
    }
  })
}

proof fn limits_by_positions(history: History, inquiry: Inquiry, eligible: [Size], share: Share) {
  spec shares = history.plan.shares
  spec agents_stake = stake_of(eligible, shares, share.agent)
  spec rivals = stake_of(eligible, shares, none) - agents_stake

  require lists_eligible(eligible, history, inquiry)

  claim history.pace(share, inquiry)
    == exact_pace(history.plan.catch_up.factor, share.percent.units, agents_stake, rivals)
  claim history.floor(share, inquiry)
    == if history.is_limited(inquiry) {
      exact_floor(history.plan.catch_up.factor, share.percent.units, agents_stake, rivals)
    } else {
      0
    }

  stake_by_positions(history, inquiry, eligible, shares.size, share.agent)
}

// A sum over the positions of the first `count` shares that are eligible is a sum over those
// shares.
proof fn stake_by_positions(
  history: History,
  inquiry: Inquiry,
  eligible: [Size],
  count: Int,
  agent: Text,
) {
  spec shares = history.plan.shares

  require 0 <= count <= shares.size and is_rising(eligible)
  require every position in eligible { position < count }
  require every position in 0..count {
    eligible.has(position) == history.is_eligible(shares[position], inquiry)
  }

  decreases count

  claim stake_of(eligible, shares, none)
    == shares[..count].sum(other => history.stake(other, inquiry))
  claim stake_of(eligible, shares, agent) == shares[..count].sum(other => if other.agent == agent {
    history.stake(other, inquiry)
  } else {
    0
  })

  if count > 0 {
    rest = if eligible.last() == count - 1 { eligible[..eligible.size - 1] } else { eligible }
    stake_by_positions(history, inquiry, rest, count - 1, agent)
  }
}

proof fn ranks_as_history(dealer: Dealer, lead: Lead) {
  require lead.is_placed_in(dealer.plan)
  claim every account in dealer.accounts {
    lead.grade < account.tallies.size and lead.grade < account.counted.size and {
      tally = account.tallies[lead.grade]
      tally.earned.units - account.counted[lead.grade].units + account.share.percent.units
        == dealer.history().deficit_with_lead(account.share, lead.inquiry)
    }
  }

  claim every account in dealer.accounts {
    lead.grade < account.earned_of_assigned.size and lead.grade < account.counted.size and {
      lack = account.earned_of_assigned[lead.grade].units - account.counted[lead.grade].units
      max(lack + account.share.percent.units, 0)
        == dealer.history().owed(account.share, lead.inquiry)
    }
  }
}

proof fn lacks_as_history(history: History, account: Account, grade: Size, name: Text) {
  require history.adds_up_to(account.share, account.tallies)
  require history.counts_as(account.share, account.counted)
  require grade < history.plan.grades.size and history.plan.grades.entry_list()[grade].key == name
  claim account.has_deficit_above(grade) == history.lacks_better(account.share, name)
}
