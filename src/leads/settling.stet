// Step 8: what an inquiry does to the accounts.
part of dealer

// Brings the accounts up to date with a decision. `turn` is only for the claims.
fn settle(
  edit accounts: List<Account>,
  plan: Plan,
  lead: Lead,
  decision: Decision,
  turn: ProofOnly<Turn>,
) {
  proved require turn.is_of(plan, lead, decision) and turn.before(plan).explains(accounts)
  claim turn.after(plan).explains(accounts)

  update_balances(edit accounts, plan, lead, decision, turn)
  update_limits(edit accounts, decision)
}

// Each share that covers the area earns or waives its part, and the receiver gets the lead.
fn update_balances(
  edit accounts: List<Account>,
  plan: Plan,
  lead: Lead,
  decision: Decision,
  turn: ProofOnly<Turn>,
) {
  proved require turn.is_of(plan, lead, decision) and turn.before(plan).explains(accounts)
  claim accounts.size == old accounts.size
  claim every i, before in old accounts {
    accounts[i].differs_only_in_balances(before)
      and turn.after(plan).are_balances(before.share, accounts[i].balances)
  }

  is_assigned = decision.outcome is not :unassigned(_)
  are_paused = lead.covering.map(position => {
    plan.agents[plan.shares[position].agent].is_paused(lead.inquiry.at)
  })

  for at, position in lead.covering {
    invariant every i, before in old accounts {
      if lead.covering[..at].has(i) {
        accounts[i].differs_only_in_balances(before)
          and turn.after(plan).are_balances(before.share, accounts[i].balances)
      } else {
        accounts[i] == before
      }
    }

    prove not lead.covering[..at].has(position)
    edit account = accounts[position]
    account.accrue(lead.grade, are_paused[at], is_assigned)
    if decision.receiver == position {
      account.receive(lead.grade, weight_of(plan, lead, are_paused))
    }

    proof still_balanced(
      turn.before(plan),
      turn.entry,
      lead.grade,
      (old accounts)[position],
      account,
    )
  }
}

// Returns what the lead counts for in the ranking. If any part was waived, that's only what was
// earned, or the agent who paused would win it back from whoever covered.
fn weight_of(plan: Plan, lead: Lead, are_paused: [Bool]) -> Amount {
  proved require lead.is_placed_in(plan) and says_who_paused(are_paused, plan, lead)
  claim result.units == rules.weight(plan, lead.inquiry)

  proof weight_by_positions(plan, lead)
  if not are_paused.has(true) { return 1 }
  var earned: Amount = 0
  for at, position in lead.covering {
    invariant earned.units == earned_by(lead.covering[..at], plan, lead.inquiry)

    if not are_paused[at] { earned += part_of_a_lead(plan.shares[position].percent) }
  }

  min(earned, 1)
}

fn update_limits(edit accounts: List<Account>, decision: Decision) {
  proved require are_apart(decision.contenders)
  proved require every contender in decision.contenders { contender.offer.position < accounts.size }
  claim accounts.size == old accounts.size
  claim every i, before in old accounts { accounts[i].differs_only_in_limits(before) }
  claim have_bursts_after(accounts, old accounts, decision.contenders, decision.receiver)
  claim have_droughts_after(accounts, old accounts, decision.contenders, decision.receiver)

  for contender in decision.contenders {
    takes_lead = decision.receiver == contender.offer.position
    edit account = accounts[contender.offer.position]
    if contender.pace is some(pace) {
      account.burst = catch_up.burst_after(account.burst, pace, takes_lead)
    }

    account.drought = catch_up.drought_after(account.drought, contender.floor, takes_lead)
  }
}
