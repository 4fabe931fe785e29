// Lemmas for the claims in report.stet.
part of report

proof fn spared(dealer: Dealer, assignments: [Assignment]) {
  spec history = dealer.history()

  require lists_assigned(assignments, history.entries)

  claim spares_agents(assignments, dealer.plan)

  prove every at, entry in history.entries {
    is_on(entry.day, dealer.plan, handover(entry.inquiry, entry.outcome))
      and if entry.outcome.agent() is some(agent) {
        is_at_work(dealer.plan, agent, handover(entry.inquiry, entry.outcome))
      } else {
        true
      }
  } by {
    prove history.before(at).allows(entry.inquiry, entry.outcome)
  }

  prove every name, _ in dealer.plan.agents {
    every day: time.Date {
      count_assigned(assignments, dealer.plan, name, day)
        == logbook.count_leads(history.entries, name, day)
    }
  } by {
    counts_agree(assignments, history.entries, dealer.plan, name, day)
  }
}

proof fn counts_agree(
  assignments: [Assignment],
  entries: [Entry],
  plan: Plan,
  agent: Text,
  day: time.Date,
) {
  require lists_assigned(assignments, entries)
  require every entry in entries {
    is_on(entry.day, plan, handover(entry.inquiry, entry.outcome))
  }

  decreases entries.size
  claim count_assigned(assignments, plan, agent, day) == logbook.count_leads(entries, agent, day)

  if entries.last() is some(last) {
    rest = if last.outcome is :unassigned(_) {
      assignments
    } else {
      assignments[..assignments.size - 1]
    }

    counts_agree(rest, entries[..entries.size - 1], plan, agent, day)
  }
}
