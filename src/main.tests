// These tests run the real main on a simulated machine.
import time
import server/scenarios { CommandResult, run_command, start_command, write_file }
import ./leads/agents { Name }
import ./leads/plans { Handover, Hold }
import ./leads/samples { away_for, from_kim, hourly, moment, office, on, share, shift, simple_plan }

const demo_plan: Str = embed "../demo/plan.json"
const demo_inquiries: Str = embed "../demo/inquiries.csv"
const demo_report: Str = embed "../demo/report.txt"

fn with_demo(scene: fn()) {
  files = [("plan", demo_plan.bytes), ("inquiries", demo_inquiries.bytes)]
  scenarios.run(main, autostart: false, files: files, scene)
}

fn refusal(message: Str) -> CommandResult {
  CommandResult { exit_code: 1, stderr: "leads: {message}\n" }
}

fn write_month(plan: Plan, inquiries: [Inquiry]) {
  write_file("plan", json.encode(plan))
  var rows = "id,at,buyer,area,grade,language\n"
  for asked in inquiries {
    rows.add("{asked.id},{asked.at},{asked.buyer},{asked.area},{asked.grade},")
    rows.add("{asked.language else ""}\n")
  }

  write_file("inquiries", rows)
}

test "the demo's report is printed as tables" with scenarios {
  with_demo(() => {
    expect run_command("plan inquiries") == CommandResult { stdout: demo_report }
  })
}

test "the demo's report reads back as JSON" with scenarios {
  with_demo(() => {
    printed = json.decode_strict<report.Report>(run_command("--json plan inquiries").stdout)
    expect printed
      == deal_month(json.decode<Plan>(demo_plan), csv.decode<Inquiry>(demo_inquiries, ','))
    expect printed.assignments.size == 6 and printed.unassigned.size == 4
    expect printed.total_credit == 134.07
  })
}

test "the table says when nobody speaks the language, and when everyone is away" with scenarios {
  var plan = simple_plan([100]), inquiries = hourly(2)
  plan.agents["Ana"].absences = away_for(:outage, 24)
  inquiries[0].language = "fr"
  with_demo(() => {
    write_month(plan, inquiries)
    expect run_command("plan inquiries").stdout.lines()[5..] == [
      "q0       buyer 0  east  hot    no agent there speaks the language",
      "q1       buyer 1  east  hot    every suitable agent is away",
      "",
      "Credits owed: 1000.00",
      "Agent  Share           Price   Credit  Leads received/earned",
      "Ana    100% of East  1000.00  1000.00  hot 0/2",
    ]
  })
}

test "spaces around a cell don't matter" with scenarios {
  with_demo(() => {
    write_file("spaced", demo_inquiries.replace(",", " , "))
    expect run_command("plan spaced") == run_command("plan inquiries")
  })
}

test "a buyer in one month's report stays with their agent in the next month" with scenarios {
  with_demo(() => {
    printed = json.decode<report.Report>(run_command("--json plan inquiries").stdout)
    february = demo_plan.replace(`"2027-01"`, `"2027-02"`)
    write_file("plan", february.replace(`{"kim": "Ben"}`, json.encode(printed.buyers)))
    write_file(
      "inquiries",
      """
        id,at,buyer,area,grade,language
        r1,2027-02-01T10:00:00-06:00,kim,78702,hot,en
        r2,2027-02-01T10:00:00-06:00,quy,78702,hot,en
        r3,2027-02-01T10:00:00-06:00,lee,78702,hot,en
        """,
    )
    next = json.decode<report.Report>(run_command("--json plan inquiries").stdout)
    expect next.assignments.map(made => "{made.agent} {made.is_kept}")
      == ["Ben true", "Cy true", "Ana true"]
  })
}

// Kim and Lee are the buyers of Dee, who isn't one of the agents. Only Kim asks this month.
fn write_month_without_dee(former_agents: List<Name>) {
  var plan = Plan { ..simple_plan([50, 50]), former_agents }
  plan.buyers = Map.of_pairs([("kim", "Dee"), ("lee", "Dee"), ("max", "Ben")])
  write_month(plan, [from_kim(1, on(1, 0))])
}

test "the buyers of an agent who has left are dealt as new ones" with scenarios {
  with_demo(() => {
    write_month_without_dee(former_agents: ["Dee"])
    printed = json.decode<report.Report>(run_command("--json plan inquiries").stdout)
    expect printed.assignments.map(made => "{made.agent} {made.is_kept}") == ["Ana false"]
    expect printed.buyers == Map<Text, Text>.of_pairs([("kim", "Ana"), ("max", "Ben")])
  })
}

test "a plan is refused unless it's clear who has left" with scenarios {
  (former_agents, message) = each<(List<Name>, Str)>(
    ([], "there's no agent named Dee. If they've left, list them in former_agents"),
    (["Dee", "Ben"], "Ben is in both agents and former_agents"),
  )
  with_demo(() => {
    write_month_without_dee(former_agents)
    expect run_command("--json plan inquiries") == refusal("in the plan: {message}")
  })
}

// Ana works on Sundays from `from`, and Chicago's clocks skip from 02:00 to 03:00 on 14 March. Kim
// asks twice on the night before, and once at work time.
fn write_overnight_month(from: Str) {
  plan = Plan {
    ..simple_plan([100], [shift([:sun], from, "12:00")]),
    month: time.YearMonth { year: 2027, month: 3 },
    time_zone: "America/Chicago",
    hold: Hold { hours: 4 },
  }

  write_month(plan, [
    from_kim(1, moment("2027-03-13T22:00:00-06:00")),
    from_kim(2, moment("2027-03-13T23:00:00-06:00")),
    from_kim(3, moment("2027-03-14T10:00:00-05:00")),
  ])
}

test "a held lead's note is by the plan's clocks, and has no seconds" with scenarios {
  (from, shown) = each(("02:30", "2027-03-14 03:00"), ("01:29:59", "2027-03-14 01:29"))
  with_demo(() => {
    write_overnight_month(from)
    expect run_command("plan inquiries").stdout.lines()[2..5] == [
      "q1       kim    east  hot    Ana    East   held until {shown}",
      "q2       kim    east  hot    Ana    East   returning buyer, held until {shown}",
      "q3       kim    east  hot    Ana    East   returning buyer",
    ]
  })
}

test "in JSON, only a held lead has held_until" with scenarios {
  with_demo(() => {
    write_overnight_month(from: "02:30")
    printed = run_command("--json plan inquiries").stdout
    expect printed.count(`"held_until":"2027-03-14T08:00:00.000Z"`) == 2
    expect printed.count("held_until") == 2
  })
}

// Ana and Ben work office hours in Chicago, and take one lead a day. A buyer can wait three days.
fn chicago_office(year: Int, month: Int) -> Plan {
  var plan = Plan {
    ..office(),
    month: time.YearMonth { year, month },
    time_zone: "America/Chicago",
    hold: Hold { hours: 72 },
  }

  for name in ["Ana", "Ben"] { plan.agents[name].daily_cap = 1 }
  plan
}

test "a lead is held into the next year, and then fills its agent's cap there" with scenarios {
  with_demo(() => {
    friday = moment("2027-12-31T18:00:00-06:00")
    write_month(chicago_office(2027, 12), [from_kim(0, friday)])
    expect run_command("plan inquiries").stdout.lines()[2]
      == "q0       kim    east  hot    Ana    East   held until 2028-01-03 09:00"

    printed = run_command("--json plan inquiries").stdout
    held_over = `,"held_over":[{"agent":"Ana","at":"2028-01-03T15:00:00.000Z"}]`
    expect printed.contains(`"held_until":"2028-01-03T15:00:00.000Z"`)
    expect printed.ends_with(held_over + "}\n")

    // The field is pasted into January's plan just as it was printed.
    january = chicago_office(2028, 1)
    write_month(january, [from_kim(0, moment("2028-01-03T10:00:00-06:00"))])
    write_file("plan", json.encode(january).replace(`,"held_over":[]`, held_over))
    expect run_command("plan inquiries").stdout.lines()[2]
      == "q0       kim    east  hot    Ben    East"
  })
}

test "a returning buyer's note has the day of the next month" with scenarios {
  with_demo(() => {
    plan = Plan { ..chicago_office(2027, 1), buyers: Map.of_pairs([("kim", "Ben")]) }
    write_month(plan, [from_kim(0, moment("2027-01-31T20:00:00-06:00"))])
    ran = run_command("plan inquiries")
    expect ran.stdout.lines()[2]
      .ends_with("Ben    East   returning buyer, held until 2027-02-01 09:00")
  })
}

test "an inquiry after the month is refused, though a lead could be held until then"
    with scenarios {
  with_demo(() => {
    write_month(chicago_office(2027, 1), [from_kim(0, moment("2027-02-01T00:00:00-06:00"))])
    expect run_command("plan inquiries") == refusal("inquiry q0: it isn't in the plan's month")
  })
}

test "an inquiry that's outside the years 0 to 9999 by the plan's clocks is refused"
    with scenarios {
  (month, time_zone, at, is_dealt) = each(
    ("9999-12", "Asia/Tokyo", "9999-12-31T14:59:59Z", true),
    ("9999-12", "Asia/Tokyo", "9999-12-31T15:00:00Z", false),
    ("9999-12", "Asia/Tokyo", "9999-12-31T18:00:00Z", false),
    ("0000-01", "Etc/GMT+8", "0000-01-01T08:00:00Z", true),
    ("0000-01", "Etc/GMT+8", "0000-01-01T02:00:00Z", false),
  )
  with_demo(() => {
    write_file(
      "plan",
      demo_plan.replace(`"2027-01"`, "\"{month}\"").replace("America/Chicago", time_zone),
    )
    write_file("inquiries", "id,at,buyer,area,grade,language\nq0,{at},lee,78721,hot,\n")
    ran = run_command("plan inquiries")
    if is_dealt {
      expect ran.exit_code == 0 and ran.stdout.starts_with("Assigned in {month}: 1\n")
    } else {
      expect ran == refusal("inquiry q0: it isn't in the plan's month")
    }
  })
}

test "in JSON, only a month that holds a lead past its end has held_over" with scenarios {
  with_demo(() => {
    write_overnight_month(from: "02:30")
    expect run_command("--json plan inquiries").stdout.ends_with(`"buyers":{"kim":"Ana"}}` + "\n")
  })
}

// Changes some text in one of the demo's files, and expects the command to refuse it.
fn expect_refusal(file: Str, good: Str, bad: Str, message: Str) {
  original = if file == "plan" { demo_plan } else { demo_inquiries }
  write_file(file, original.replace(good, bad))
  expect run_command("plan inquiries") == refusal(message)
}

test "a bad plan is refused with the reason" with scenarios {
  with_demo(() => {
    expect_refusal(
      "plan",
      `"percent": 40`,
      `"percent": 0`,
      `in the plan: "shares[0].percent": must be above 0 and at most 100`,
    )
    expect_refusal(
      "plan",
      `"percent": 40`,
      `"percent": 80`,
      "in the plan: the shares of Downtown add up to more than 100%",
    )
    expect_refusal(
      "plan",
      "daily_cap",
      "dailycap",
      `in the plan: "agents.Ana.dailycap": line 13: dailycap isn't allowed here. Did you mean daily_cap?`,
    )
    expect_refusal(
      "plan",
      `"price": 250}` + "\n  ]",
      `"price": 250}, {"agent": "Dee", "neighborhood": "Eastside", "percent": 5, "price": 50}],`
        + `"former_agents": ["Dee"]`,
      "in the plan: Dee is in former_agents, but has a share of Eastside",
    )
    expect_refusal(
      "plan",
      `"Cy": {`,
      `"Ben": {`,
      `in the plan: "agents.Ben, line 22": appears twice`,
    )
  })
}

test "a plan that names what it doesn't have, or repeats a share, is refused" with scenarios {
  good = simple_plan([50, 50])
  anas = good.shares[0]
  (plan, message) = each(
    (Plan { ..good, time_zone: "Mars" }, "there's no time zone named Mars"),
    (Plan { ..good, shares: [anas, share("Zed", "East", 50)] }, "there's no agent named Zed"),
    (
      Plan { ..good, shares: [anas, share("Ben", "North", 50)] },
      "there's no neighborhood named North",
    ),
    (Plan { ..good, shares: [anas, anas] }, "Ana has two shares of East"),
    (
      Plan { ..good, held_over: [Handover { agent: "Zed", at: on(1, 9) }] },
      "there's no agent named Zed. If they've left, list them in former_agents",
    ),
  )
  with_demo(() => {
    write_month(plan, hourly(1))
    expect run_command("plan inquiries") == refusal("in the plan: {message}")
  })
}

test "an error in the plan says whose it is" with scenarios {
  (good, bad, message) = each(
    (`["en"],`, `["en"], "daily_cap": -1,`, `"agents.Ben.daily_cap, line 16": can't be negative`),
    (`"cold": 1`, `"cold": 0`, `"grades.cold, line 4": must be at least 1`),
    (`"Eastside": ["78702"`, `"Uptown": [7`, `"neighborhoods.Uptown[0], line 7": must be a string`),
    (`"kim": "Ben"`, `"kim": " Ana"`, `"buyers.kim, line 28": can't begin or end with a space`),
    (`"kim": "Ben"`, `"Jos\u00e9": 7`, `"buyers.José, line 28": must be a string`),
    (`"kim": "Ben"`, `"a\nb": 7`, `"buyers.a\x0ab, line 28": must be a string`),
  )
  with_demo(() => expect_refusal("plan", good, bad, "in the plan: {message}"))
}

test "whichever value in the plan is wrong, no name is hidden" with scenarios {
  value = each(0..demo_plan.count(`": `))
  var parts = demo_plan.split_text(`": `).map(part => Text(part))
  parts[value + 1] = `true, "unknown": ` + parts[value + 1]
  with_demo(() => {
    write_file("plan", parts.join(`": `))
    ran = run_command("plan inquiries")
    expect ran.exit_code == 1 and not ran.stderr.contains("*")
  })
}

test "a hold's hours and grace are whole numbers from 0 to 168" with scenarios {
  field = each("hours", "grace")
  (value, is_valid) = each(
    ("0", true),
    ("168", true),
    ("169", false),
    ("-1", false),
    ("1.5", false),
    (`"2"`, false),
    ("null", false),
  )
  with_demo(() => {
    write_file(
      "plan",
      demo_plan.replace(`"buyers"`, "\"hold\": \{\"{field}\": {value}}, \"buyers\""),
    )
    ran = run_command("plan inquiries")
    if is_valid {
      expect ran.exit_code == 0 and ran.stderr == ""
    } else {
      expect ran.exit_code == 1 and ran.stdout == ""
      expect ran.stderr.starts_with("leads: in the plan: \"hold.{field}\": ")
    }
  })
}

test "a bad inquiry is refused with the reason" with scenarios {
  with_demo(() => {
    expect_refusal("inquiries", "q2", "q1", "inquiry q1: another inquiry has the same id")
    expect_refusal("inquiries", "lee", "", "in the inquiries: buyer: can't be blank, on line 2")
    expect_refusal(
      "inquiries",
      "09:15:00-06:00",
      "09:15:00",
      "in the inquiries: at: must be a date and time, such as 2026-01-02T03:04:05Z, on line 2",
    )
  })
}

test "an inquiry whose grade isn't in the plan is refused" with scenarios {
  with_demo(() => {
    write_month(simple_plan([50, 50]), [Inquiry { ..hourly(1)[0], grade: "tepid" }])
    expect run_command("plan inquiries") == refusal("inquiry q0: its grade isn't in the plan")
  })
}

test "inquiries that aren't UTF-8 are refused" with scenarios {
  with_demo(() => {
    write_file("inquiries", demo_inquiries.bytes.replace("lee", ['l', 0xE9, 'e']))
    expect run_command("plan inquiries") == refusal("the inquiries aren't UTF-8 text")
  })
}

test "a name in the plan that ends in a space is refused, since no cell could match it"
    with scenarios {
  with_demo(() => {
    write_file("inquiries", demo_inquiries.replace("kim", "kim "))
    expect_refusal(
      "plan",
      `"kim"`,
      `"kim "`,
      `in the plan: "buyers.kim , line 28": its name can't begin or end with a space`,
    )
  })
}

test "a space around a name, in either file or both, never changes the report" with scenarios {
  name = each("kim", "78702", "hot", "vi", "Ben", "Downtown")
  space = each(" ", "\u{a0}")
  padded = each(space + name, name + space)
  (in_plan, in_inquiries) = each((padded, name), (name, padded), (padded, padded))
  with_demo(() => {
    write_file("plan", demo_plan.replace("\"{name}\"", "\"{in_plan}\""))
    write_file("inquiries", demo_inquiries.replace(",{name}", ",{in_inquiries}"))
    ran = run_command("plan inquiries")
    if ran != (CommandResult { stdout: demo_report }) {
      expect ran.stdout == "" and ran.exit_code == 1 and ran.stderr.contains("with a space")
    }
  })
}

test "a missing file or operand exits with 2" with scenarios {
  with_demo(() => {
    expect run_command("plan x")
      == CommandResult { exit_code: 2, stderr: "leads: \"x\": no such file or folder\n" }
    expect run_command("plan").exit_code == 2
  })
}

test "a reader that goes away ends the tool with 141" with scenarios {
  with_demo(() => {
    process = start_command("plan inquiries")
    process.close_output()
    expect process.wait_for_exit(1m) == 141
  })
}

// Changes one byte of a file, or cuts the file off there.
test "damaged input gives a report or a refusal" (in_plan: Bool, position: u16, new_byte: u8?)
    with scenarios {
  var damaged = copy (if in_plan { demo_plan } else { demo_inquiries }).bytes
  index = Int(position) % damaged.size
  if new_byte is some(byte) { damaged[index] = byte } else { damaged.truncate(index) }
  with_demo(() => {
    write_file(if in_plan { "plan" } else { "inquiries" }, damaged)
    ran = run_command("plan inquiries")
    expect if ran.stderr == "" {
      ran.exit_code == 0
    } else {
      ran.exit_code == 1 and ran.stdout == ""
    }
  })
}
