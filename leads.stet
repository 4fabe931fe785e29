// Deals a property site's buyer inquiries among the agents who bought shares of its neighborhoods.
// This is all that other projects can use. The code is in src/leads.
pub module

import ./src/leads/accounts
import ./src/leads/agents
import ./src/leads/dealer
import ./src/leads/logbook
import ./src/leads/plans
import ./src/leads/report

// Deals a month's inquiries in order of time, and reports the assignments and the credits owed.
pub fn deal_month(take plan: Plan, take inquiries: List<Inquiry>) -> Report
    fails PlanError | InquiryError {
  claim if succeeds { result.is_fair(old plan, old inquiries) }

  report.deal_month(plan, inquiries)
}

// What the site supplies.
pub type Plan = plans.Plan
pub type Share = plans.Share
pub type CatchUp = plans.CatchUp
pub type Hold = plans.Hold
pub type Handover = plans.Handover
pub type Agent = agents.Agent
pub type Shift = agents.Shift
pub type Weekday = agents.Weekday
pub type Absence = agents.Absence
pub type AbsenceKind = agents.AbsenceKind
pub type Inquiry = logbook.Inquiry

// Dealing inquiries as they arrive.
pub type Dealer = dealer.Dealer
pub type Outcome = logbook.Outcome
pub type Obstacle = logbook.Obstacle

// What's reported.
pub type Report = report.Report
pub type Assignment = report.Assignment
pub type Unassigned = report.Unassigned
pub type Statement = report.Statement
pub type Tally = accounts.Tally

// What's refused.
pub type PlanError = plans.PlanError
pub type InquiryError = dealer.InquiryError
pub type InquiryProblem = dealer.InquiryProblem

// The names and numbers in all of those.
pub type Name = agents.Name
pub type Cap = agents.Cap
pub type Money = plans.Money
pub type Price = plans.Price
pub type Hundredths = plans.Hundredths
pub type Percent = plans.Percent
pub type Points = plans.Points
pub type Leads = plans.Leads
pub type Amount = accounts.Amount
pub type Factor = plans.Factor
pub type BurstLimit = plans.BurstLimit
pub type HoldHours = plans.HoldHours
