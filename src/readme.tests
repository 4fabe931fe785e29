// The example in README.md.
import json
import leads { Dealer, Inquiry, Plan, Report }
import time

const plan_json: Str = embed "../demo/plan.json"

test "deal one inquiry, and report so far" {
  var dealer = Dealer.new(json.decode_strict<Plan>(plan_json))
  at = time.parse("2027-01-04T09:15:00-06:00") else panic("that's a timestamp")
  outcome = dealer.deal(Inquiry { id: "q1", at, buyer: "lee", area: "78701", grade: "hot" })
  expect outcome == :dealt("Ana", "Downtown", none)
  expect Report.of(dealer).assignments.size == 1
}
