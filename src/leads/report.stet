// A month's assignments and credits. `deal_month` is the place to start with the library.
import json { Json }
import time
import ./accounts { Account, Tally }
import ./credits
import ./dealer { Dealer }
import ./logbook { Entry, Inquiry, Obstacle }
import ./plans { Handover, Money, Plan, Share }
import ./rules {
  History, count_handovers, handover, has_begun, has_room, is_at_work, is_in_month, is_on,
  months_after, one_lead,
}

part proofs/report

// `neighborhood` names the share that the lead counted toward, if any did.
pub data Assignment {
  inquiry: Inquiry,
  agent: Text,
  neighborhood: Text?,
  is_kept: Bool,
  held_until: Moment? = none,  // When the lead is handed over, if that isn't at once.
}

pub data Unassigned { inquiry: Inquiry, reason: Obstacle }
pub data Statement { share: Share, grades: List<Tally>, credit: Money }

pub data Report {
  month: time.YearMonth,
  assignments: List<Assignment>,
  unassigned: List<Unassigned>,
  statements: List<Statement>,
  total_credit: Money,
  buyers: Map<Text, Text>,         // Each buyer's agent, for next month's plan.
  held_over: List<Handover> = [],  // The handovers after the month's end, for that plan too.
}

pub Report is Json { omits_defaults = true }

pub spec fn Assignment.handover(self) -> Moment { @held_until else @inquiry.at }

internal spec fn mentions(
  assignments: [Assignment],
  unassigned: [Unassigned],
  inquiry: Inquiry,
) -> Int {
  assignments.count(item => item.inquiry == inquiry)
    + unassigned.count(item => item.inquiry == inquiry)
}

spec fn times_logged(entries: [Entry], inquiry: Inquiry) -> Int {
  entries.count(entry => entry.inquiry == inquiry)
}

// The report tells of a month in which these inquiries, in order of time, all went by the rules.
pub spec fn Report.is_fair(self, plan: Plan, inquiries: [Inquiry]) -> Bool {
  any history: History {
    identical(history.plan, plan)
      and is_in_order_of_time(history.entries.map(entry => entry.inquiry), inquiries)
      and history.is_fair()
      and @tells(history)
  }
}

spec fn is_in_order_of_time(dealt: [Inquiry], given: [Inquiry]) -> Bool {
  is_permutation(dealt, given) and every at in 1..dealt.size { dealt[at - 1].at <= dealt[at].at }
}

// The report says just what happened in `history`.
internal spec fn Report.tells(self, history: History) -> Bool {
  opaque
  @month == history.plan.month
    and lists_assigned(@assignments, history.entries)
    and lists_unassigned(@unassigned, history.entries)
    and lists_held_over(@held_over, history.entries, history.plan)
    and states_accounts(@statements, history)
    and @total_credit.units == @statements.sum(statement => statement.credit.units)
    and every buyer: Text { @buyers.get(buyer) == history.usual_agent(buyer) }
}

spec fn states_accounts(statements: [Statement], history: History) -> Bool {
  statements.size == history.plan.shares.size and every at, statement in statements {
    statement.share == history.plan.shares[at]
      and history.adds_up_to(statement.share, statement.grades)
      and statement.credit.units == credits.cents_owed(statement.share.price, statement.grades)
  }
}

spec fn lists_assigned(assignments: [Assignment], entries: [Entry]) -> Bool {
  assigned = entries.filter(entry => entry.outcome is not :unassigned(_))
  assignments.size == assigned.size and every at, item in assignments {
    item.inquiry == assigned[at].inquiry
      and item.held_until == assigned[at].outcome.held_until()
      and match assigned[at].outcome {
        :dealt(agent, share, _) =>
          item.agent == agent and item.neighborhood == share and not item.is_kept
        :kept(agent, share, _) =>
          item.agent == agent and item.neighborhood == share and item.is_kept
        :unassigned(_) => false
      }
  }
}

spec fn lists_unassigned(unassigned: [Unassigned], entries: [Entry]) -> Bool {
  left = entries.filter(entry => entry.outcome is :unassigned(_))
  unassigned.size == left.size and every at, item in unassigned {
    item.inquiry == left[at].inquiry and left[at].outcome == :unassigned(item.reason)
  }
}

spec fn is_held_over(entry: Entry, plan: Plan) -> Bool {
  entry.outcome.agent() is not none
    and not is_in_month(plan, handover(entry.inquiry, entry.outcome))
}

spec fn lists_held_over(held_over: [Handover], entries: [Entry], plan: Plan) -> Bool {
  late = entries.filter(entry => is_held_over(entry, plan))
  held_over.size == late.size and every at, item in held_over {
    late[at].outcome.agent() == item.agent
      and item.at == handover(late[at].inquiry, late[at].outcome)
  }
}

internal spec fn spares_agents(assignments: [Assignment], plan: Plan) -> Bool {
  opaque
  (every item in assignments { is_at_work(plan, item.agent, item.handover()) })
    and every name, _ in plan.agents {
      every day: time.Date {
        has_room(plan, name, day, count_assigned(assignments, plan, name, day))
      }
    }
}

internal spec fn count_assigned(
  assignments: [Assignment],
  plan: Plan,
  agent: Text,
  day: time.Date,
) -> Int {
  assignments.count(item => item.agent == agent and is_on(day, plan, item.handover()))
}

// The report lists only inquiries of the plan's month. None is handed over before it, and
// `held_over` has as many for each later day as the agent is handed then.
internal spec fn Report.keeps_to_month(self, plan: Plan) -> Bool {
  opaque
  (every item in @assignments {
    is_in_month(plan, item.inquiry.at) and has_begun(plan, item.handover())
  })
    and (every item in @unassigned { is_in_month(plan, item.inquiry.at) })
    and every name: Text {
      every day: time.Date {
        if months_after(plan, day) > 0 {
          count_handovers(@held_over, plan, name, day)
            == count_assigned(@assignments, plan, name, day)
        }
      }
    }
}

// What a statement has received is just what this report lists for its share.
spec fn Report.counts_own_leads(self) -> Bool {
  opaque
  every statement in @statements {
    every tally in statement.grades {
      tally.received.units == one_lead * count_received(@assignments, statement.share, tally.grade)
    }
  }
}

spec fn count_received(assignments: [Assignment], share: Share, grade: Text) -> Int {
  assignments.count(item => {
    item.agent == share.agent
      and item.neighborhood == share.neighborhood
      and item.inquiry.grade == grade
  })
}

// Deals the inquiries in order of time. Those with the same time keep the order that they're given
// in.
pub fn deal_month(take plan: Plan, take inquiries: List<Inquiry>) -> Report {
  // Each inquiry is in one of the two lists, as often as it was given. The logbook makes that once.
  claim if succeeds {
    every inquiry: Inquiry {
      mentions(result.assignments, result.unassigned, inquiry)
        == (old inquiries).count(given => given == inquiry)
    }
  }

  claim if succeeds { result.is_fair(old plan, old inquiries) }

  // By the report's own list and the plan's `held_over`, nobody was handed more than their cap on
  // any day of the plan's time zone, or any lead while they were away or off hours.
  claim if succeeds { spares_agents(result.assignments, old plan) }
  claim if succeeds {
    result.keeps_to_month(old plan) and result.counts_own_leads()
  }

  var dealer = Dealer.new(plan)
  inquiries.sort_by(inquiry => inquiry.at)
  for at, next in inquiries {
    invariant dealer.logbook.entries.map(entry => entry.inquiry) == inquiries[..at]
    invariant every inquiry: Inquiry {
      times_logged(dealer.logbook.entries, inquiry)
        == inquiries[..at].count(given => given == inquiry)
    }

    _ = dealer.deal(next)
  }

  Report.of(dealer)
}

// Reports on what has been dealt so far, with credits as if the month ended there.
pub fn Report.of(dealer: Dealer) -> Report {
  claim result.tells(dealer.history())
  claim spares_agents(result.assignments, dealer.plan) by { spared(dealer, result.assignments) }
  claim result.keeps_to_month(dealer.plan) by { kept_to_month(result, dealer.history()) }
  claim result.counts_own_leads() by { counted_own_leads(result, dealer.history()) }
  claim every inquiry: Inquiry {
    mentions(result.assignments, result.unassigned, inquiry)
      == times_logged(dealer.logbook.entries, inquiry)
  }

  (assignments, unassigned) = sort_out(dealer.logbook.entries)
  statements = dealer.accounts.map(account => statement_of(account))
  total_credit = statements.sum(statement => statement.credit)
  buyers = buyers_after(dealer.plan, dealer.logbook.entries)
  month = dealer.plan.month
  held_over = held_past_month(dealer.plan, dealer.logbook.entries)
  Report { month, assignments, unassigned, statements, total_credit, buyers, held_over }
}

fn held_past_month(plan: Plan, entries: [Entry]) -> List<Handover> {
  proved require every entry in entries {
    is_on(entry.day, plan, handover(entry.inquiry, entry.outcome))
  }

  claim lists_held_over(result, entries, plan)

  var held_over = List<Handover>()
  for entry in entries {
    if entry.day.year_month() != plan.month and entry.outcome.agent() is some(agent) {
      held_over.push(Handover { agent, at: entry.outcome.held_until() else entry.inquiry.at })
    }
  }

  held_over
}

fn buyers_after(plan: Plan, entries: [Entry]) -> Map<Text, Text> {
  proved require plan.knows_who_has_left()
  claim every buyer: Text {
    result.get(buyer) == History { plan, entries }.usual_agent(buyer)
  }

  var buyers = Map<Text, Text>()
  for buyer, agent in plan.buyers {
    if plan.agents.has(agent) { buyers[buyer] = agent }
  }

  for entry in entries {
    if entry.outcome.agent() is some(agent) { buyers[entry.inquiry.buyer] = agent }
  }

  buyers
}

fn sort_out(entries: [Entry]) -> (List<Assignment>, List<Unassigned>) {
  claim lists_assigned(result.0, entries) and lists_unassigned(result.1, entries)
  claim every inquiry: Inquiry {
    mentions(result.0, result.1, inquiry) == times_logged(entries, inquiry)
  }

  var assignments = List<Assignment>(), unassigned = List<Unassigned>()
  for entry in entries {
    inquiry = entry.inquiry
    match entry.outcome {
      :dealt(agent, neighborhood, held_until) =>
        assignments.push(Assignment { inquiry, agent, neighborhood, is_kept: false, held_until })
      :kept(agent, neighborhood, held_until) =>
        assignments.push(Assignment { inquiry, agent, neighborhood, is_kept: true, held_until })
      :unassigned(reason) => unassigned.push(Unassigned { inquiry, reason })
    }
  }

  (assignments, unassigned)
}

fn statement_of(account: Account) -> Statement {
  claim result.share == account.share
    and result.grades == account.balances.map(balance => balance.tally)
  claim result.credit.units == credits.cents_owed(account.share.price, result.grades)

  grades = account.tallies()
  credit = credits.credit(account.share.price, grades)
  Statement { share: account.share, grades, credit }
}
