// The terms and lemmas for the claims in dealer.stet.
part of dealer

spec fn Lead.is_placed_in(self, plan: Plan) -> Bool {
  local_time(plan, @inquiry.at) == @wall
    and rules.is_in_month(plan, @inquiry.at)
    and @grade < plan.grades.size
    and plan.grades.entry_list()[@grade].key == @inquiry.grade
    and is_rising(@covering)
    and (every position in @covering { position < plan.shares.size })
    and every position, share in plan.shares {
      @covering.has(position) == plan.covers(share, @inquiry.area)
    }
}

// The rules allow the outcome, the receiver is the account that it counts toward, and the
// contenders are those that a lead was dealt among.
spec fn Decision.is_right(self, history: History, lead: Lead) -> Bool {
  history.allows(lead.inquiry, @outcome)
    and (if @receiver is some(position) { lead.covering.has(position) } else { true })
    and (every position, share in history.plan.shares {
      (@receiver == position) == @outcome.counts_toward(share)
    })
    and if @outcome is :dealt(_, _, _) {
      are_eligible(@contenders, history, lead.inquiry)
    } else {
      @contenders.is_empty()
    }
}

proof fn stays_fair(history: History, entry: Entry) {
  require history.is_fair() and history.allows(entry.inquiry, entry.outcome)
  require rules.is_on(entry.day, history.plan, handover(entry.inquiry, entry.outcome))
  require rules.is_in_month(history.plan, entry.inquiry.at)
  claim history.followed_by(entry).is_fair()
}

proof fn pauses_earn_nothing(history: History, entry: Entry, before: [Account], after: [Account]) {
  require history.explains(before) and history.followed_by(entry).explains(after)
  claim every i, account in before {
    if asked_for_pause(history.plan, account.share.agent, entry.inquiry.at) {
      after[i].entitlement() == account.entitlement()
    }
  } by {
    pause_earns_nothing(history, entry, account, after[i])
  }
}

proof fn pause_earns_nothing(history: History, entry: Entry, before: Account, after: Account) {
  require history.are_balances(before.share, before.balances)
  require history.followed_by(entry).are_balances(before.share, after.balances)
  require asked_for_pause(history.plan, before.share.agent, entry.inquiry.at)
  claim after.entitlement() == before.entitlement()

  prove after.balances.size == before.balances.size
  prove every at, balance in before.balances {
    after.balances[at].tally.earned == balance.tally.earned
  }
}
