// Lemmas for the claims in report.stet.
part of report

proof fn spared(dealer: Dealer, assignments: [Assignment]) {
  spec history = dealer.history()

  require lists_assigned(assignments, history.entries)

  claim spares_agents(assignments, dealer.plan)

  prove every at, entry in history.entries {
    is_on(entry.day, dealer.plan, handover(entry.inquiry, entry.outcome))
      and if entry.outcome.agent() is some(agent) {
        is_at_work(dealer.plan, agent, handover(entry.inquiry, entry.outcome))
      } else {
        true
      }
  } by {
    prove history.before(at).allows(entry.inquiry, entry.outcome)
  }

  prove every name, _ in dealer.plan.agents {
    every day: time.Date {
      count_assigned(assignments, dealer.plan, name, day)
        == logbook.count_leads(history.entries, name, day)
    }
  } by {
    counts_agree(assignments, history.entries, dealer.plan, name, day)
  }
}

proof fn counts_agree(
  assignments: [Assignment],
  entries: [Entry],
  plan: Plan,
  agent: Text,
  day: time.Date,
) {
  require lists_assigned(assignments, entries)
  require every entry in entries {
    is_on(entry.day, plan, handover(entry.inquiry, entry.outcome))
  }

  decreases entries.size
  claim count_assigned(assignments, plan, agent, day) == logbook.count_leads(entries, agent, day)

  if entries.last() is some(last) {
    rest = if last.outcome is :unassigned(_) {
      assignments
    } else {
      assignments[..assignments.size - 1]
    }

    counts_agree(rest, entries[..entries.size - 1], plan, agent, day)
  }
}

proof fn kept_to_month(report: Report, history: History) {
  spec plan = history.plan

  require history.is_fair() and report.tells(history)

  claim report.keeps_to_month(plan)

  prove every at, entry in history.entries {
    is_in_month(plan, entry.inquiry.at)
      and is_on(entry.day, plan, handover(entry.inquiry, entry.outcome))
      and has_begun(plan, handover(entry.inquiry, entry.outcome))
  } by {
    prove history.before(at).allows(entry.inquiry, entry.outcome)
  }

  prove every name: Text {
    every day: time.Date {
      if months_after(plan, day) > 0 {
        count_handovers(report.held_over, plan, name, day)
          == count_assigned(report.assignments, plan, name, day)
      }
    }
  } by {
    counts_agree(report.assignments, history.entries, plan, name, day)
    handovers_agree(report.held_over, history.entries, plan, name, day)
  }
}

proof fn handovers_agree(
  held_over: [Handover],
  entries: [Entry],
  plan: Plan,
  agent: Text,
  day: time.Date,
) {
  require lists_held_over(held_over, entries, plan)
  require every entry in entries {
    is_on(entry.day, plan, handover(entry.inquiry, entry.outcome))
  }

  decreases entries.size
  claim if months_after(plan, day) > 0 {
    count_handovers(held_over, plan, agent, day) == logbook.count_leads(entries, agent, day)
  }

  if entries.last() is some(last) {
    rest = if is_held_over(last, plan) { held_over[..held_over.size - 1] } else { held_over }
    handovers_agree(rest, entries[..entries.size - 1], plan, agent, day)
  }
}

proof fn counted_own_leads(report: Report, history: History) {
  require report.tells(history)
  claim report.counts_own_leads()

  prove every statement in report.statements {
    every tally in statement.grades {
      history.received(statement.share, tally.grade)
        == one_lead * count_received(report.assignments, statement.share, tally.grade)
    }
  } by {
    receipts_agree(report.assignments, history, statement.share, tally.grade)
  }
}

proof fn receipts_agree(assignments: [Assignment], history: History, share: Share, grade: Text) {
  require lists_assigned(assignments, history.entries)
  decreases history.entries.size
  claim history.received(share, grade) == one_lead * count_received(assignments, share, grade)

  if history.entries.last() is some(last) {
    rest = if last.outcome is :unassigned(_) {
      assignments
    } else {
      assignments[..assignments.size - 1]
    }

    receipts_agree(rest, history.before(history.entries.size - 1), share, grade)
  }
}
