// A month's assignments and credits. `deal_month` is the place to start with the library.
import json { Json }
import time
import ./accounts { Account, Tally }
import ./credits
import ./dealer { Dealer }
import ./logbook { Entry, Inquiry, Obstacle }
import ./plans { Money, Plan, Share }

// `neighborhood` names the share that the lead counted toward, if any did.
pub data Assignment { inquiry: Inquiry, agent: Text, neighborhood: Text?, is_kept: Bool }
pub data Unassigned { inquiry: Inquiry, reason: Obstacle }
pub data Statement { share: Share, grades: List<Tally>, credit: Money }

pub data Report {
  month: time.YearMonth,
  assignments: List<Assignment>,
  unassigned: List<Unassigned>,
  statements: List<Statement>,
  total_credit: Money,
  buyers: Map<Text, Text>,  // Each buyer's agent, for next month's plan.
}

pub Report is Json

spec fn mentions(assignments: [Assignment], unassigned: [Unassigned], inquiry: Inquiry) -> Int {
  assignments.count(item => item.inquiry == inquiry)
    + unassigned.count(item => item.inquiry == inquiry)
}

spec fn times_logged(entries: [Entry], inquiry: Inquiry) -> Int {
  entries.count(entry => entry.inquiry == inquiry)
}

// Deals the inquiries in order of time. Those with the same time keep the order that they're given
// in.
pub fn deal_month(take plan: Plan, take inquiries: List<Inquiry>) -> Report {
  // Each inquiry is in one of the two lists, as often as it was given. The logbook makes that once.
  claim if succeeds {
    every inquiry: Inquiry {
      mentions(result.assignments, result.unassigned, inquiry)
        == (old inquiries).count(given => given == inquiry)
    }
  }

  var dealer = Dealer.new(plan)
  inquiries.sort_by(inquiry => inquiry.at)
  for at, next in inquiries {
    invariant every inquiry: Inquiry {
      times_logged(dealer.logbook.entries, inquiry)
        == inquiries[..at].count(given => given == inquiry)
    }

    _ = dealer.deal(next)
  }

  Report.of(dealer)
}

// Reports on what has been dealt so far, with credits as if the month ended there.
pub fn Report.of(dealer: Dealer) -> Report {
  claim every inquiry: Inquiry {
    mentions(result.assignments, result.unassigned, inquiry)
      == times_logged(dealer.logbook.entries, inquiry)
  }

  (assignments, unassigned) = sort_out(dealer.logbook.entries)
  statements = dealer.accounts.map(account => statement_of(account))
  total_credit = statements.sum(statement => statement.credit)

  var buyers = Map<Text, Text>()
  for buyer, agent in dealer.plan.buyers { buyers[buyer] = agent }
  for assignment in assignments { buyers[assignment.inquiry.buyer] = assignment.agent }

  Report { month: dealer.plan.month, assignments, unassigned, statements, total_credit, buyers }
}

fn sort_out(entries: [Entry]) -> (List<Assignment>, List<Unassigned>) {
  claim every inquiry: Inquiry {
    mentions(result.0, result.1, inquiry) == times_logged(entries, inquiry)
  }

  var assignments = List<Assignment>(), unassigned = List<Unassigned>()
  for entry in entries {
    inquiry = entry.inquiry
    match entry.outcome {
      :dealt(agent, neighborhood) =>
        assignments.push(Assignment { inquiry, agent, neighborhood, is_kept: false })
      :kept(agent, neighborhood) =>
        assignments.push(Assignment { inquiry, agent, neighborhood, is_kept: true })
      :unassigned(reason) => unassigned.push(Unassigned { inquiry, reason })
    }
  }

  (assignments, unassigned)
}

fn statement_of(account: Account) -> Statement {
  credit = credits.credit(account.share.price, account.tallies)
  Statement { share: account.share, grades: account.tallies, credit }
}
