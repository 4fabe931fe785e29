// Lays a report out for people to read.
import unicode
import zone
import ./leads/accounts { Tally }
import ./leads/logbook { Inquiry, Obstacle }
import ./leads/plans { Leads }
import ./leads/report { Assignment, Report, Statement }

// Times are shown by `clocks`, which are the plan's.
pub fn render(report: Report, clocks: zone.Zone) -> Text {
  [assignments(report, clocks), unassigned(report), credits(report)].join("\n")
}

fn assignments(report: Report, clocks: zone.Zone) -> Text {
  var rows: List<List<Text>> = [inquiry_heading() + ["Agent", "Share"]]
  for item in report.assignments {
    note = note_on(item, clocks)
    rows.push(inquiry_cells(item.inquiry) + [item.agent, item.neighborhood else "-", note])
  }

  "Assigned in {report.month}: {report.assignments.size}\n" + unicode.format_table(rows, [])
}

fn note_on(item: Assignment, clocks: zone.Zone) -> Text {
  var notes = List<Text>()
  if item.is_kept { notes.push("returning buyer") }
  if item.held_until is some(until) {
    notes.push(clocks.format("held until %Y-%m-%d %H:%M", until))
  }

  notes.join(", ")
}

fn unassigned(report: Report) -> Text {
  var rows: List<List<Text>> = [inquiry_heading() + ["Reason"]]
  for item in report.unassigned {
    rows.push(inquiry_cells(item.inquiry) + [explain(item.reason)])
  }

  "Unassigned: {report.unassigned.size}\n" + unicode.format_table(rows, [])
}

fn inquiry_heading() -> List<Text> { ["Inquiry", "Buyer", "Area", "Grade"] }

fn inquiry_cells(inquiry: Inquiry) -> List<Text> {
  [inquiry.id, inquiry.buyer, inquiry.area, inquiry.grade]
}

table explain(reason: Obstacle) -> Str {
  :no_share  => "nobody has a share of the area"
  :language  => "no agent there speaks the language"
  :away      => "every suitable agent is away"
  :off_hours => "no suitable agent is at work"
  :at_cap    => "every suitable agent at work is at their cap"
}

fn credits(report: Report) -> Text {
  var rows: List<List<Text>> = [["Agent", "Share", "Price", "Credit", "Leads received/earned"]]
  for statement in report.statements { rows.push(statement_cells(statement)) }
  "Credits owed: {report.total_credit}\n"
    + unicode.format_table(rows, [:left, :left, :right, :right])
}

fn statement_cells(statement: Statement) -> List<Text> {
  share = statement.share
  [
    share.agent,
    "{share.percent.text().without_trailing_zeros()}% of {share.neighborhood}",
    "{share.price}",
    "{statement.credit}",
    statement.grades.map(tally => progress(tally)).join(", "),
  ]
}

fn progress(tally: Tally) -> Text {
  "{tally.grade} {short(tally.received)}/{short(tally.earned)}"
}

fn short(leads: Leads) -> Text { leads.text().without_trailing_zeros() }
