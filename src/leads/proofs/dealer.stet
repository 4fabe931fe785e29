// The terms that the claims of the dealer's helpers use, and the lemmas that their proofs need.
part of dealer

spec fn Lead.places(self, inquiry: Inquiry, plan: Plan) -> Bool {
  local_time(plan, inquiry.at) == @wall
    and rules.is_in_month(plan, inquiry.at)
    and @grade < plan.grades.size
    and plan.grades.entry_list()[@grade].key == inquiry.grade
    and is_rising(@covering)
    and (every position in @covering { position < plan.shares.size })
    and every position, share in plan.shares {
      @covering.has(position) == plan.covers(share, inquiry.area)
    }
}

spec fn are_daily_counts(counts: DailyCounts, leads: [plans.Handover], plan: Plan) -> Bool {
  every key: (Text, time.Date) {
    (counts.get(key) else 0) == count_handovers(leads, plan, key.0, key.1)
  }
}

spec fn belong_to(accounts: [Account], plan: Plan) -> Bool {
  accounts.size == plan.shares.size
    and every i in 0..accounts.size { accounts[i].share == plan.shares[i] }
}

spec fn has_accrued(
  after: Account,
  before: Account,
  plan: Plan,
  inquiry: Inquiry,
  grade: Int,
  is_assigned: Bool,
) -> Bool {
  earned = earns(plan, before.share, inquiry)
  waived = waives(plan, before.share, inquiry)
  after.share == before.share
    and after.counted == before.counted
    and has_counted(after.due, before.due, grade, if is_assigned { earned } else { 0 })
    and after.burst == before.burst
    and after.drought == before.drought
    and has_grown(after.tallies, before.tallies, grade, earned, waived, received: 0)
}

spec fn have_bursts_after(
  after: [Account],
  before: [Account],
  contenders: [Contender],
  receiver: Size?,
) -> Bool {
  after.size == before.size and every i, account in after {
    taken = if receiver == i { one_lead } else { 0 }
    (has_contender(contenders, i) or account.burst == before[i].burst)
      and every contender in contenders {
        if contender.position == i {
          account.burst.units == max(before[i].burst.units + taken - contender.pace.units, 0)
        }
      }
  }
}

spec fn have_droughts_after(
  after: [Account],
  before: [Account],
  contenders: [Contender],
  receiver: Size?,
) -> Bool {
  after.size == before.size and every i, account in after {
    taken = if receiver == i { one_lead } else { 0 }
    (has_contender(contenders, i) or account.drought == before[i].drought)
      and every contender in contenders {
        if contender.position == i {
          account.drought.units == max(before[i].drought.units + contender.floor.units - taken, 0)
        }
      }
  }
}

spec fn Decision.has_right_receiver(self, plan: Plan) -> Bool {
  every position, share in plan.shares { (@receiver == position) == @outcome.counts_toward(share) }
}

spec fn Decision.has_right_contenders(self, history: History, inquiry: Inquiry) -> Bool {
  if @outcome is :dealt(_, _, _) {
    are_eligible(@contenders, history, inquiry) and @is_limited == history.is_limited(inquiry)
  } else {
    @contenders.is_empty()
  }
}

spec fn has_contender(contenders: [Contender], position: Int) -> Bool {
  any contender in contenders { contender.position == position }
}

spec fn are_apart(contenders: [Contender]) -> Bool {
  every i in 0..contenders.size {
    every j in 0..i { contenders[j].position != contenders[i].position }
  }
}

// The contenders are just the eligible shares, each once and with its pace and floor.
spec fn are_eligible(contenders: [Contender], history: History, inquiry: Inquiry) -> Bool {
  shares = history.plan.shares
  are_apart(contenders)
    and (every contender in contenders {
      contender.position < shares.size
        and contender.pace.units == history.pace(shares[contender.position], inquiry)
        and contender.floor.units == history.floor(shares[contender.position], inquiry)
        and contender.overdue.units == history.overdue(shares[contender.position], inquiry)
        and contender.keeps_last_place
          == history.keeps_last_place(shares[contender.position], inquiry)
    })
    and every position, share in shares {
      has_contender(contenders, position) == history.is_eligible(share, inquiry)
    }
}

spec fn lists_eligible(positions: [Size], history: History, inquiry: Inquiry) -> Bool {
  is_rising(positions)
    and (every position in positions { position < history.plan.shares.size })
    and every position, share in history.plan.shares {
      positions.has(position) == history.is_eligible(share, inquiry)
    }
}

// The offers are those of just the eligible shares, in order, each with its agent's opening.
spec fn are_eligible_offers(offers: [Offer], history: History, inquiry: Inquiry) -> Bool {
  lists_eligible(offers.map(offer => offer.position), history, inquiry) and every offer in offers {
    history.plan.shares.get(offer.position) is some(share)
      and history.opening(share.agent, inquiry) == offer.opening
  }
}

spec fn has_offer(offers: [Offer], position: Int) -> Bool {
  any offer in offers { offer.position == position }
}

// The offers are in the plan's order, and each is its share's.
spec fn are_offers(offers: [Offer], history: History, inquiry: Inquiry) -> Bool {
  (every i in 0..offers.size {
    every j in 0..i { offers[j].position < offers[i].position }
  })
    and every offer in offers {
      history.plan.shares.get(offer.position) is some(share)
        and history.offer(share, inquiry) == offer.opening
    }
}

spec fn are_all_offers(offers: [Offer], history: History, inquiry: Inquiry) -> Bool {
  are_offers(offers, history, inquiry) and every position, share in history.plan.shares {
    if history.offer(share, inquiry) is not none { has_offer(offers, position) }
  }
}

// Adds up the percentages of the shares at these positions, or of those that are one agent's.
spec fn stake_of(positions: [Size], shares: [Share], agent: Text?) -> Int {
  positions.sum(position => {
    if shares.get(position) is some(share) and (agent is none or agent == share.agent) {
      share.percent.units
    } else {
      0
    }
  })
}

// Adds up what the shares at these positions earn of the inquiry.
spec fn earned_by(positions: [Size], plan: Plan, inquiry: Inquiry) -> Int {
  positions.sum(position => {
    if plan.shares.get(position) is some(share) { earns(plan, share, inquiry) } else { 0 }
  })
}

spec fn is_paused_among(positions: [Size], plan: Plan, inquiry: Inquiry) -> Bool {
  any position in positions {
    plan.shares.get(position) is some(share) and asked_for_pause(plan, share.agent, inquiry.at)
  }
}

proof fn stays_fair(history: History, entry: Entry) {
  require history.is_fair() and history.allows(entry.inquiry, entry.outcome)
  require rules.is_on(entry.day, history.plan, handover(entry.inquiry, entry.outcome))
  require rules.is_in_month(history.plan, entry.inquiry.at)
  claim history.followed_by(entry).is_fair()
}

proof fn still_adds_up(
  history: History,
  entry: Entry,
  share: Share,
  grade: Int,
  before: [Tally],
  after: [Tally],
) {
  require history.adds_up_to(share, before)
  require 0 <= grade < history.plan.grades.size
  require history.plan.grades.entry_list()[grade].key == entry.inquiry.grade
  require has_grown(
    after,
    before,
    grade,
    earns(history.plan, share, entry.inquiry),
    waives(history.plan, share, entry.inquiry),
    receives(share, entry.outcome),
  )
  claim history.followed_by(entry).adds_up_to(share, after)
}

proof fn limits_by_positions(history: History, inquiry: Inquiry, eligible: [Size], share: Share) {
  spec shares = history.plan.shares
  spec held = stake_of(eligible, shares, share.agent)
  spec rivals = stake_of(eligible, shares, none) - held

  require lists_eligible(eligible, history, inquiry)

  claim history.pace(share, inquiry)
    == exact_pace(history.plan.catch_up.factor, share.percent.units, held, rivals)
  claim history.floor(share, inquiry)
    == if history.is_limited(inquiry) {
      exact_floor(history.plan.catch_up.factor, share.percent.units, held, rivals)
    } else {
      0
    }

  stake_by_positions(history, inquiry, eligible, shares.size, share.agent)
}

// A sum over the positions of the first `count` shares that are eligible is a sum over those
// shares.
proof fn stake_by_positions(
  history: History,
  inquiry: Inquiry,
  eligible: [Size],
  count: Int,
  agent: Text,
) {
  spec shares = history.plan.shares

  require 0 <= count <= shares.size and is_rising(eligible)
  require every position in eligible { position < count }
  require every position in 0..count {
    eligible.has(position) == history.is_eligible(shares[position], inquiry)
  }

  decreases count

  claim stake_of(eligible, shares, none)
    == shares[..count].sum(other => history.stake(other, inquiry))
  claim stake_of(eligible, shares, agent) == shares[..count].sum(other => if other.agent == agent {
    history.stake(other, inquiry)
  } else {
    0
  })

  if count > 0 {
    rest = if eligible.last() == count - 1 { eligible[..eligible.size - 1] } else { eligible }
    stake_by_positions(history, inquiry, rest, count - 1, agent)
  }
}

proof fn weight_by_positions(plan: Plan, inquiry: Inquiry, lead: Lead) {
  require lead.places(inquiry, plan)
  claim rules.weight(plan, inquiry)
    == if is_paused_among(lead.covering, plan, inquiry) {
      min(earned_by(lead.covering, plan, inquiry), one_lead)
    } else {
      one_lead
    }

  earned_by_positions(plan, inquiry, lead.covering, plan.shares.size)
}

// Of the first `count` shares, only those that cover the area earn anything.
proof fn earned_by_positions(plan: Plan, inquiry: Inquiry, covering: [Size], count: Int) {
  require 0 <= count <= plan.shares.size and is_rising(covering)
  require every position in covering { position < count }
  require every position in 0..count {
    covering.has(position) == plan.covers(plan.shares[position], inquiry.area)
  }

  decreases count

  claim earned_by(covering, plan, inquiry)
    == plan.shares[..count].sum(share => earns(plan, share, inquiry))

  if count > 0 {
    rest = if covering.last() == count - 1 { covering[..covering.size - 1] } else { covering }
    earned_by_positions(plan, inquiry, rest, count - 1)
  }
}

proof fn ranks_as_history(dealer: Dealer, inquiry: Inquiry, lead: Lead) {
  require lead.places(inquiry, dealer.plan)
  claim every account in dealer.accounts {
    lead.grade < account.tallies.size and lead.grade < account.counted.size and {
      tally = account.tallies[lead.grade]
      tally.earned.units - account.counted[lead.grade].units + account.share.percent.units
        == dealer.history().behind(account.share, inquiry)
    }
  }

  claim every account in dealer.accounts {
    lead.grade < account.due.size and lead.grade < account.counted.size and {
      lack = account.due[lead.grade].units - account.counted[lead.grade].units
      max(lack + account.share.percent.units, 0) == dealer.history().owed(account.share, inquiry)
    }
  }
}

proof fn lacks_as_history(history: History, account: Account, grade: Size, name: Text) {
  require history.adds_up_to(account.share, account.tallies)
  require history.counts_as(account.share, account.counted)
  require grade < history.plan.grades.size and history.plan.grades.entry_list()[grade].key == name
  claim account.is_behind_above(grade) == history.lacks_better(account.share, name)
}

proof fn still_not_free(dealer: Dealer, name: Text, tried: Moment, later: Moment) {
  require dealer.plan.agents.get(name) is some(agent)
    and is_no_better(agent, dealer.calendar, later, than: tried)
  require not dealer.history().is_free(name, tried)
  claim not dealer.history().is_free(name, later)
}

proof fn opens_at_once(history: History, name: Text, inquiry: Inquiry) {
  require rules.is_in_month(history.plan, inquiry.at)
  claim (history.opening(name, inquiry) == inquiry.at) == history.is_available(name, inquiry.at)
}

proof fn eligible_at_once(history: History, inquiry: Inquiry, at_once: [Size]) {
  spec shares = history.plan.shares

  require not at_once.is_empty() or history.plan.hold.hours == 0
  require every position in at_once { position < shares.size }
  require every position, share in shares {
    at_once.has(position) == (history.offer(share, inquiry) == inquiry.at)
  }

  claim every position, share in shares {
    at_once.has(position) == history.is_eligible(share, inquiry)
  }

  claim if at_once.is_empty() {
    every share in shares { history.offer(share, inquiry) is none }
  }

  if at_once.first() is some(first) { prove history.offer(shares[first], inquiry) == inquiry.at }
}

proof fn eligible_later(
  history: History,
  inquiry: Inquiry,
  offers: [Offer],
  soonest: Moment,
  chosen: [Offer],
) {
  spec shares = history.plan.shares
  spec last = soonest + 1h * history.plan.hold.grace

  require are_all_offers(offers, history, inquiry)
  require every share in shares { history.offer(share, inquiry) != inquiry.at }
  require offers.map(offer => offer.opening).min() == soonest
  require chosen == offers.filter(offer => offer.opening <= last)

  claim are_eligible_offers(chosen, history, inquiry) and not chosen.is_empty()

  prove any offer in offers { offer.opening == soonest }

  // To be within the grace of the soonest opening is to be within the grace of them all.
  prove every share in shares {
    history.is_eligible(share, inquiry)
      == (history.offer(share, inquiry) is some(opening) and opening <= last)
  }

  prove are_offers(chosen, history, inquiry)
  prove every position, share in shares {
    has_offer(chosen, position) == history.is_eligible(share, inquiry)
  }
}
