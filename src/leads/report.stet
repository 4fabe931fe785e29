// A month's assignments and credits. `deal_month` is the place to start with the library.
import json { Json }
import time
import ./accounts { Account, Tally }
import ./credits
import ./dealer { Dealer }
import ./logbook { Entry, Inquiry, Obstacle }
import ./plans { Money, Plan, Share }

// `neighborhood` names the share that the lead counted toward, if any did.
pub data Assignment { inquiry: Inquiry, agent: Text, neighborhood: Text?, is_kept: Bool }
pub data Unassigned { inquiry: Inquiry, reason: Obstacle }
pub data Statement { share: Share, grades: List<Tally>, credit: Money }

pub data Report {
  month: time.YearMonth,
  assignments: List<Assignment>,
  unassigned: List<Unassigned>,
  statements: List<Statement>,
  total_credit: Money,
  buyers: Map<Text, Text>,  // Each buyer's agent, for next month's plan.
}

pub Report is Json

// Deals the inquiries in order of time. Those with the same time keep the order that they're given
// in.
pub fn deal_month(take plan: Plan, take inquiries: List<Inquiry>) -> Report {
  var dealer = Dealer.new(plan)
  inquiries.sort_by(inquiry => inquiry.at)
  for inquiry in take inquiries { _ = dealer.deal(inquiry) }
  Report.of(dealer)
}

// Reports on what has been dealt so far, with credits as if the month ended there.
pub fn Report.of(dealer: Dealer) -> Report {
  assignments = dealer.logbook.entries.filter_map(entry => assignment_in(entry))
  unassigned = dealer.logbook.entries.filter_map(entry => unassigned_in(entry))
  statements = dealer.accounts.map(account => statement_of(account))
  total_credit = statements.sum(statement => statement.credit)

  var buyers = Map<Text, Text>()
  for buyer, agent in dealer.plan.buyers { buyers[buyer] = agent }
  for assignment in assignments { buyers[assignment.inquiry.buyer] = assignment.agent }

  Report { month: dealer.plan.month, assignments, unassigned, statements, total_credit, buyers }
}

fn assignment_in(entry: Entry) -> Assignment? {
  inquiry = entry.inquiry
  match entry.outcome {
    :dealt(agent, neighborhood) => Assignment { inquiry, agent, neighborhood, is_kept: false }
    :kept(agent, neighborhood) => Assignment { inquiry, agent, neighborhood, is_kept: true }
    :unassigned(_) => none
  }
}

fn unassigned_in(entry: Entry) -> Unassigned? {
  :unassigned(reason) = entry.outcome else return none
  Unassigned { inquiry: entry.inquiry, reason }
}

fn statement_of(account: Account) -> Statement {
  credit = credits.credit(account.share.price, account.tallies)
  Statement { share: account.share, grades: account.tallies, credit }
}
