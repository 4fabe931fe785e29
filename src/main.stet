// The command that drives the library in leads/.
import cli
import csv
import io
import json
import system
import ./leads/calendar { load_clocks }
import ./leads/dealer { InquiryError }
import ./leads/logbook { Inquiry }
import ./leads/plans { Plan, PlanError }
import ./leads/report { deal_month }
import ./tables

// Deals a month of buyer inquiries among agents, and reports the assignments and the credits owed.
data Options {
  plan: cli.File,       // the month's shares and agents, as JSON
  inquiries: cli.File,  // the month's inquiries, as CSV
  json: Bool,           // print the report as JSON
}

Options is cli.Cli { plan as "PLAN", inquiries as "INQUIRIES" }

data BadInput { message: Text }

fn read_plan(file: cli.File) -> Plan {
  source = io.read(file.path())
  json.decode_strict<Plan>(source) catch e {
    fail BadInput { message: "in the plan: {with_names(e)}" }
  }
}

// An error's own text is meant for logs, so it has * for each name. `public_message` has the names,
// but drops the line.
fn with_names(e: json.Error) -> Text {
  (hidden, line) = e.logged_path().cut_text(", line ")
  if not hidden.has('*') { return "{e}" }

  // The path is spelled as in the file, escapes and all, and a long name may be cut inside one.
  path = json.unquote("\"{e.path}\"") else e.path
  place = if line is some(number) { "{path}, line {number}" } else { path }
  "\"{place}\": {e.reason}"
}

fn read_inquiries(file: cli.File) -> List<Inquiry> {
  bytes = io.read(file.path())
  source = bytes.utf8() else fail BadInput { message: "the inquiries aren't UTF-8 text" }

  // A stray space would otherwise turn a returning buyer into a new one.
  options = csv.RecordOptions { trim_cells: true }
  csv.decode<Inquiry>(source, ',', options) catch e {
    fail BadInput { message: "in the inquiries: {e}" }
  }
}

fn run(options: Options) -> Text {
  plan = read_plan(options.plan)
  time_zone = copy plan.time_zone  // So that the plan can be handed over, and not copied whole.
  report = deal_month(plan, read_inquiries(options.inquiries))
  if options.json { return json.encode(report) + "\n" }
  tables.render(report, load_clocks(time_zone))
}

fn complain(exit_code: u8, message: Str) -> u8 {
  io.report(exit_code, "leads: {system.unquoted_line(message)}")
}

fn main() -> u8 {
  options = cli.read<Options>("leads") catch e { return cli.report(e) }
  output = run(options) catch e {
    return match e {
      io.Error(problem) => complain(2, "{problem}")
      BadInput(problem) => complain(1, problem.message)
      PlanError(problem) => complain(1, "in the plan: {problem}")
      InquiryError(problem) => complain(1, "{problem}")
    }
  }

  io.with_stdout(add => add(output)) catch e { return complain(3, "the output is incomplete: {e}") }
  0
}
