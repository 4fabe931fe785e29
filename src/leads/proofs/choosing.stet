// The terms and lemmas for the claims in choosing.stet.
part of dealer

spec fn Offer.keeps_last_place(self, history: History, inquiry: Inquiry) -> Bool {
  opaque
  history.plan.shares.get(@position) is some(share) and history.keeps_last_place(share, inquiry)
}

// A contender that loses to none of the others, step by step, is next in line.
proof fn is_next_in_line(
  history: History,
  inquiry: Inquiry,
  contenders: [Contender],
  winner: Contender,
) {
  spec shares = history.plan.shares

  require are_eligible(contenders, history, inquiry)
  require every contender in contenders { contender.offer.position < shares.size }
  require contenders.has(winner) and winner.offer.position < shares.size
  require every other in contenders {
    rival = shares[other.offer.position]
    share = shares[winner.offer.position]
    keeps = other.offer.keeps_last_place(history, inquiry)
    if other.is_at_limit != winner.is_at_limit {
      other.is_at_limit
    } else if other.overdue != winner.overdue {
      other.overdue < winner.overdue
    } else if keeps != winner.offer.keeps_last_place(history, inquiry) {
      keeps
    } else {
      history.ranks_as_high(share, rival, inquiry)
    }
  }

  claim history.is_next(shares[winner.offer.position], inquiry)
}

proof fn ranks_as_history(dealer: Dealer, lead: Lead) {
  require lead.is_placed_in(dealer.plan)
  claim every account in dealer.accounts {
    lead.grade < account.balances.size and {
      balance = account.balances[lead.grade]
      part = account.share.percent.units
      balance.tally.earned.units - balance.counted.units + part
          == dealer.history().deficit_with_lead(account.share, lead.inquiry)
        and max(balance.earned_of_assigned.units - balance.counted.units + part, 0)
          == dealer.history().owed(account.share, lead.inquiry)
    }
  }
}

proof fn lacks_as_history(history: History, account: Account, grade: Size, name: Text) {
  require history.are_balances(account.share, account.balances)
  require grade < history.plan.grades.size and history.plan.grades.entry_list()[grade].key == name
  claim account.has_deficit_above(grade) == history.lacks_better(account.share, name)
}
