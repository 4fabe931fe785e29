// Lemmas for the claims in dealer.stet.
part of dealer

proof fn stays_fair(history: History, entry: Entry) {
  require history.is_fair() and history.allows(entry.inquiry, entry.outcome)
  require rules.is_on(entry.day, history.plan, entry.inquiry.at)
  claim history.followed_by(entry).is_fair()
}

proof fn still_adds_up(
  history: History,
  entry: Entry,
  share: Share,
  grade: Int,
  before: [Tally],
  after: [Tally],
) {
  require history.adds_up_to(share, before)
  require 0 <= grade < history.plan.grades.size
  require history.plan.grades.entry_list()[grade].key == entry.inquiry.grade
  require has_grown(
    after,
    before,
    grade,
    earns(history.plan, share, entry.inquiry),
    waives(history.plan, share, entry.inquiry),
    receives(share, entry.outcome),
  )
  claim history.followed_by(entry).adds_up_to(share, after)
}

proof fn pace_by_positions(history: History, inquiry: Inquiry, eligible: [Size], share: Share) {
  spec shares = history.plan.shares
  spec held = stake_of(eligible, shares, share.agent)
  spec rivals = stake_of(eligible, shares, none) - held

  require lists_eligible(eligible, history, inquiry)

  claim history.pace(share, inquiry)
    == exact_pace(history.plan.catch_up.factor, share.percent.units, held, rivals)

  stake_by_positions(history, inquiry, eligible, shares.size, share.agent)
}

// A sum over the positions of the first `count` shares that are eligible is a sum over those
// shares.
proof fn stake_by_positions(
  history: History,
  inquiry: Inquiry,
  eligible: [Size],
  count: Int,
  agent: Text,
) {
  spec shares = history.plan.shares

  require 0 <= count <= shares.size and is_rising(eligible)
  require every position in eligible { position < count }
  require every position in 0..count {
    eligible.has(position) == history.is_eligible(shares[position], inquiry)
  }

  decreases count

  claim stake_of(eligible, shares, none)
    == shares[..count].sum(other => history.stake(other, inquiry))
  claim stake_of(eligible, shares, agent) == shares[..count].sum(other => if other.agent == agent {
    history.stake(other, inquiry)
  } else {
    0
  })

  if count > 0 {
    rest = if eligible.last() == count - 1 { eligible[..eligible.size - 1] } else { eligible }
    stake_by_positions(history, inquiry, rest, count - 1, agent)
  }
}

proof fn ranks_as_history(dealer: Dealer, inquiry: Inquiry, lead: Lead) {
  require lead.places(inquiry, dealer.plan)
  claim every account in dealer.accounts {
    lead.grade < account.tallies.size and {
      tally = account.tallies[lead.grade]
      tally.earned.units - tally.received.units + account.share.percent.units
        == dealer.history().behind(account.share, inquiry)
    }
  }
}
