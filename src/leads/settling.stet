// What an inquiry does to the accounts.
part of dealer

// Brings the accounts up to date with an entry that's about to follow the `earlier` ones.
fn settle(
  edit accounts: List<Account>,
  plan: Plan,
  lead: Lead,
  decision: Decision,
  earlier: ProofOnly<List<Entry>>,
  entry: ProofOnly<Entry>,
) {
  spec history = History { plan, entries: earlier }

  proved require belong_to(accounts, plan)
    and lead.is_placed_in(plan)
    and entry.inquiry == lead.inquiry
  proved require entry.outcome == decision.outcome and decision.has_right_receiver(plan)
  proved require every account in accounts { history.adds_up_to(account.share, account.tallies) }
  proved require every account in accounts { history.counts_as(account.share, account.counted) }
  proved require every account in accounts {
    history.is_due(account.share, account.earned_of_assigned)
  }

  proved require decision.has_right_contenders(history, entry.inquiry)
  proved require every account in accounts { account.burst.units == history.burst(account.share) }
  proved require every account in accounts {
    account.drought.units == history.drought(account.share)
  }

  claim belong_to(accounts, plan)
  claim every account in accounts {
    account.burst.units == history.followed_by(entry).burst(account.share)
  }

  claim every account in accounts {
    account.drought.units == history.followed_by(entry).drought(account.share)
  }

  claim every account in accounts {
    history.followed_by(entry).adds_up_to(account.share, account.tallies)
  }

  claim every account in accounts {
    history.followed_by(entry).counts_as(account.share, account.counted)
  }

  claim every account in accounts {
    history.followed_by(entry).is_due(account.share, account.earned_of_assigned)
  }

  claim every i, before in old accounts {
    if asked_for_pause(plan, before.share.agent, entry.inquiry.at) {
      accounts[i].entitlement() == before.entitlement()
    }
  }

  is_assigned = decision.outcome is not :unassigned(_)
  weight = accrue(edit accounts, plan, lead, is_assigned)
  if decision.receiver is some(position) { accounts[position].receive(lead.grade, weight) }
  update_limits(edit accounts, decision)

  prove every i, account in accounts {
    history.followed_by(entry).adds_up_to(account.share, account.tallies)
  } by {
    still_adds_up(
      history,
      entry,
      account.share,
      lead.grade,
      (old accounts)[i].tallies,
      account.tallies,
    )
  }
}

// Gives each share its part of the inquiry, and returns the lead's weight. If any part was waived,
// that's only what was earned, or the agent who paused would win it back from whoever covered.
fn accrue(edit accounts: List<Account>, plan: Plan, lead: Lead, is_assigned: Bool) -> Amount {
  proved require belong_to(accounts, plan) and lead.is_placed_in(plan)
  claim result.units == rules.weight(plan, lead.inquiry)
  claim accounts.size == old accounts.size
  claim every i, before in old accounts {
    has_accrued(accounts[i], before, plan, lead.inquiry, lead.grade, is_assigned)
  }

  var earned: Amount = 0, is_any_paused = false
  for at, position in lead.covering {
    invariant every i, before in old accounts {
      if lead.covering[..at].has(i) {
        has_accrued(accounts[i], before, plan, lead.inquiry, lead.grade, is_assigned)
      } else {
        accounts[i] == before
      }
    }

    invariant earned.units == earned_by(lead.covering[..at], plan, lead.inquiry)
    invariant is_any_paused == is_paused_among(lead.covering[..at], plan, lead.inquiry)

    prove not lead.covering[..at].has(position)
    edit account = accounts[position]
    is_paused = plan.agents[account.share.agent].is_paused(lead.inquiry.at)
    account.accrue(lead.grade, is_paused, is_assigned)
    if is_paused { is_any_paused = true } else { earned += part_of_a_lead(account.share.percent) }
  }

  proof weight_by_positions(plan, lead)
  if is_any_paused { min(earned, 1) } else { 1 }
}

fn update_limits(edit accounts: List<Account>, decision: Decision) {
  proved require are_apart(decision.contenders)
  proved require every contender in decision.contenders { contender.offer.position < accounts.size }
  claim accounts.size == old accounts.size
  claim every i, before in old accounts {
    accounts[i].share == before.share
      and accounts[i].tallies == before.tallies
      and accounts[i].counted == before.counted
      and accounts[i].earned_of_assigned == before.earned_of_assigned
  }

  claim have_bursts_after(accounts, old accounts, decision.contenders, decision.receiver)
  claim have_droughts_after(accounts, old accounts, decision.contenders, decision.receiver)

  for contender in decision.contenders {
    takes_lead = decision.receiver == contender.offer.position
    edit account = accounts[contender.offer.position]
    if contender.pace is some(pace) {
      account.burst = catch_up.burst_after(account.burst, pace, takes_lead)
    }

    account.drought = catch_up.drought_after(account.drought, contender.floor, takes_lead)
  }
}
