// The terms and lemmas for the claims in settling.stet.
part of dealer

// An entry that's about to follow the `earlier` ones.
spec data Turn { earlier: List<Entry>, entry: Entry }

spec fn Turn.before(self, plan: Plan) -> History { History { plan, entries: @earlier } }
spec fn Turn.after(self, plan: Plan) -> History { @before(plan).followed_by(@entry) }

spec fn Turn.is_of(self, plan: Plan, lead: Lead, decision: Decision) -> Bool {
  @entry.inquiry == lead.inquiry
    and @entry.outcome == decision.outcome
    and lead.is_placed_in(plan)
    and decision.is_right(@before(plan), lead)
}

spec fn says_who_paused(are_paused: [Bool], plan: Plan, lead: Lead) -> Bool {
  are_paused.size == lead.covering.size and every at, position in lead.covering {
    plan.shares.get(position) is some(share)
      and are_paused[at] == asked_for_pause(plan, share.agent, lead.inquiry.at)
  }
}

spec fn have_bursts_after(
  after: [Account],
  before: [Account],
  contenders: [Contender],
  receiver: Size?,
) -> Bool {
  after.size == before.size and every i, account in after {
    taken = if receiver == i { one_lead } else { 0 }
    (has_contender(contenders, i) or account.burst == before[i].burst)
      and every contender in contenders {
        if contender.offer.position == i {
          account.burst.units
            == if contender.pace is some(pace) {
              max(before[i].burst.units + taken - pace.units, 0)
            } else {
              before[i].burst.units
            }
        }
      }
  }
}

spec fn have_droughts_after(
  after: [Account],
  before: [Account],
  contenders: [Contender],
  receiver: Size?,
) -> Bool {
  after.size == before.size and every i, account in after {
    taken = if receiver == i { one_lead } else { 0 }
    (has_contender(contenders, i) or account.drought == before[i].drought)
      and every contender in contenders {
        if contender.offer.position == i {
          account.drought.units == max(before[i].drought.units + contender.floor.units - taken, 0)
        }
      }
  }
}

// Adds up what the shares at these positions earn of the inquiry.
spec fn earned_by(positions: [Size], plan: Plan, inquiry: Inquiry) -> Int {
  positions.sum(position => {
    if plan.shares.get(position) is some(share) { earns(plan, share, inquiry) } else { 0 }
  })
}

spec fn is_paused_among(positions: [Size], plan: Plan, inquiry: Inquiry) -> Bool {
  any position in positions {
    plan.shares.get(position) is some(share) and asked_for_pause(plan, share.agent, inquiry.at)
  }
}

// An entry only changes the balance of its own grade, so the others are still right.
proof fn still_balanced(
  history: History,
  entry: Entry,
  grade: Size,
  before: Account,
  after: Account,
) {
  spec grades = history.plan.grades.entry_list()
  spec later = history.followed_by(entry)

  require history.are_balances(before.share, before.balances)
  require after.balances.size == before.balances.size and grade < after.balances.size
  require grade < grades.size and grades[grade].key == entry.inquiry.grade
  require every at, balance in after.balances { at == grade or balance == before.balances[at] }
  require later.is_balance(
    before.share,
    grades[grade].key,
    grades[grade].value,
    after.balances[grade],
  )

  claim later.are_balances(before.share, after.balances)

  prove every at, balance in after.balances {
    later.is_balance(before.share, grades[at].key, grades[at].value, balance)
  } by {
    cases at == grade
  }
}

proof fn weight_by_positions(plan: Plan, lead: Lead) {
  require lead.is_placed_in(plan)
  claim rules.weight(plan, lead.inquiry)
    == if is_paused_among(lead.covering, plan, lead.inquiry) {
      min(earned_by(lead.covering, plan, lead.inquiry), one_lead)
    } else {
      one_lead
    }

  earned_by_positions(plan, lead.inquiry, lead.covering, plan.shares.size)
}

// Of the first `count` shares, only those that cover the area earn anything.
proof fn earned_by_positions(plan: Plan, inquiry: Inquiry, covering: [Size], count: Int) {
  require 0 <= count <= plan.shares.size and is_rising(covering)
  require every position in covering { position < count }
  require every position in 0..count {
    covering.has(position) == plan.covers(plan.shares[position], inquiry.area)
  }

  decreases count

  claim earned_by(covering, plan, inquiry)
    == plan.shares[..count].sum(share => earns(plan, share, inquiry))

  if count > 0 {
    rest = if covering.last() == count - 1 { covering[..covering.size - 1] } else { covering }
    earned_by_positions(plan, inquiry, rest, count - 1)
  }
}
