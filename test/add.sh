#!/bin/sh
# Adds the library to a new project, as the site would, and deals the demo's plan from there.
set -eu
top=$(cd "$(dirname "$0")/.." && pwd)

# Outside this project, so that the new one can't reach the library by any other way.
site=$(mktemp -d)
trap 'rm -rf "$site"' EXIT
cd "$site"
stet new . tool empty
stet add "$top" site/leads
cp "$top/demo/plan.json" src/

cat > src/main.stet <<'END'
import json
import time
import site/leads { Inquiry, Plan, deal_month }

const plan_json: Str = embed "plan.json"

fn main() {
  at = time.parse("2027-01-04T09:15:00-06:00") else panic("that's a timestamp")
  inquiry = Inquiry { id: "q1", at, buyer: "lee", area: "78701", grade: "hot" }
  report = deal_month(json.decode_strict<Plan>(plan_json), [inquiry])
  Console.print("{report.assignments[0].agent} {report.total_credit}")
}
END

[ "$(stet run)" = "Ana 300.00" ]
