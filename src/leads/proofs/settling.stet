// The terms and lemmas for the claims in settling.stet.
part of dealer

spec fn belong_to(accounts: [Account], plan: Plan) -> Bool {
  accounts.size == plan.shares.size
    and every i in 0..accounts.size { accounts[i].share == plan.shares[i] }
}

spec fn has_accrued(
  after: Account,
  before: Account,
  plan: Plan,
  inquiry: Inquiry,
  grade: Int,
  is_assigned: Bool,
) -> Bool {
  earned = earns(plan, before.share, inquiry)
  waived = waives(plan, before.share, inquiry)
  after.share == before.share
    and after.counted == before.counted
    and has_counted(
      after.earned_of_assigned,
      before.earned_of_assigned,
      grade,
      if is_assigned { earned } else { 0 },
    )
    and after.burst == before.burst
    and after.drought == before.drought
    and has_grown(after.tallies, before.tallies, grade, earned, waived, received: 0)
}

spec fn have_bursts_after(
  after: [Account],
  before: [Account],
  contenders: [Contender],
  receiver: Size?,
) -> Bool {
  after.size == before.size and every i, account in after {
    taken = if receiver == i { one_lead } else { 0 }
    (has_contender(contenders, i) or account.burst == before[i].burst)
      and every contender in contenders {
        if contender.offer.position == i {
          account.burst.units
            == if contender.pace is some(pace) {
              max(before[i].burst.units + taken - pace.units, 0)
            } else {
              before[i].burst.units
            }
        }
      }
  }
}

spec fn have_droughts_after(
  after: [Account],
  before: [Account],
  contenders: [Contender],
  receiver: Size?,
) -> Bool {
  after.size == before.size and every i, account in after {
    taken = if receiver == i { one_lead } else { 0 }
    (has_contender(contenders, i) or account.drought == before[i].drought)
      and every contender in contenders {
        if contender.offer.position == i {
          account.drought.units == max(before[i].drought.units + contender.floor.units - taken, 0)
        }
      }
  }
}

// Adds up what the shares at these positions earn of the inquiry.
spec fn earned_by(positions: [Size], plan: Plan, inquiry: Inquiry) -> Int {
  positions.sum(position => {
    if plan.shares.get(position) is some(share) { earns(plan, share, inquiry) } else { 0 }
  })
}

spec fn is_paused_among(positions: [Size], plan: Plan, inquiry: Inquiry) -> Bool {
  any position in positions {
    plan.shares.get(position) is some(share) and asked_for_pause(plan, share.agent, inquiry.at)
  }
}

proof fn still_adds_up(
  history: History,
  entry: Entry,
  share: Share,
  grade: Int,
  before: [Tally],
  after: [Tally],
) {
  require history.adds_up_to(share, before)
  require 0 <= grade < history.plan.grades.size
  require history.plan.grades.entry_list()[grade].key == entry.inquiry.grade
  require has_grown(
    after,
    before,
    grade,
    earns(history.plan, share, entry.inquiry),
    waives(history.plan, share, entry.inquiry),
    receives(share, entry.outcome),
  )
  claim history.followed_by(entry).adds_up_to(share, after)
}

proof fn weight_by_positions(plan: Plan, lead: Lead) {
  require lead.is_placed_in(plan)
  claim rules.weight(plan, lead.inquiry)
    == if is_paused_among(lead.covering, plan, lead.inquiry) {
      min(earned_by(lead.covering, plan, lead.inquiry), one_lead)
    } else {
      one_lead
    }

  earned_by_positions(plan, lead.inquiry, lead.covering, plan.shares.size)
}

// Of the first `count` shares, only those that cover the area earn anything.
proof fn earned_by_positions(plan: Plan, inquiry: Inquiry, covering: [Size], count: Int) {
  require 0 <= count <= plan.shares.size and is_rising(covering)
  require every position in covering { position < count }
  require every position in 0..count {
    covering.has(position) == plan.covers(plan.shares[position], inquiry.area)
  }

  decreases count

  claim earned_by(covering, plan, inquiry)
    == plan.shares[..count].sum(share => earns(plan, share, inquiry))

  if count > 0 {
    rest = if covering.last() == count - 1 { covering[..covering.size - 1] } else { covering }
    earned_by_positions(plan, inquiry, rest, count - 1)
  }
}
