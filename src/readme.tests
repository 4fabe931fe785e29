// The examples in README.md.
import json
import leads { Dealer, Inquiry, Plan, Report }
import time

const plan_json: Str = embed "../demo/plan.json"

test "deal one inquiry, and report so far" {
  var dealer = Dealer.new(json.decode_strict<Plan>(plan_json))
  at = time.parse("2027-01-04T09:15:00-06:00") else panic("that's a timestamp")
  outcome = dealer.deal(Inquiry { id: "q1", at, buyer: "lee", area: "78701", grade: "hot" })
  expect outcome == :dealt("Ana", "Downtown", none)
  expect Report.of(dealer).assignments.size == 1
}

const readme: Str = embed "../README.md"
const inquiries_csv: Str = embed "../demo/inquiries.csv"
const report_txt: Str = embed "../demo/report.txt"

// main.tests checks that the command prints this report for these files.
test "README.md shows the demo as it is" {
  expect readme.contains(each(plan_json, inquiries_csv, report_txt))
}
