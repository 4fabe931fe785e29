# Sharing neighborhood buyer leads

A property site sells real estate agents a part of the inquiries that buyers make about each
neighborhood. This program decides which agent gets each inquiry, and works out what the site owes
those who got less than they paid for. It's a Stet library, with a small command that drives it.

- A *share* is what an agent buys, such as 40% of Downtown's inquiries for one month. A neighborhood
  is a list of areas, such as ZIP codes, and two neighborhoods may overlap.
- A *lead* is an inquiry that goes to an agent. The site gives each one a *grade*, such as hot or
  cold. Each grade is counted apart, so 40% means 40% of the hot leads and 40% of the cold ones.
- A *credit* is the part of a share's price that the site pays back, if the share ends the month with
  fewer leads than it earned.

An agent is never handed a lead while they're away, outside their hours or at their daily cap, and a
buyer who comes back stays with their agent while that agent is available.

## Running a month
A month takes two files. The *plan* says who bought what, and when each agent can take leads. This one
is demo/plan.json:

```json
{
  "month": "2027-01",
  "time_zone": "America/Chicago",
  "grades": {"hot": 5, "cold": 1},
  "neighborhoods": {
    "Downtown": ["78701", "78702"],
    "Eastside": ["78702", "78721"]
  },
  "agents": {
    "Ana": {
      "languages": ["en", "es"],
      "hours": [{"days": ["mon", "tue", "wed", "thu", "fri"], "from": "09:00", "until": "18:00"}],
      "daily_cap": 2
    },
    "Ben": {
      "languages": ["en"],
      "absences": [
        {"kind": "pause", "from": "2027-01-06T00:00:00-06:00", "until": "2027-01-08T00:00:00-06:00"}
      ]
    },
    "Cy": {"languages": ["en", "vi"], "daily_cap": 3}
  },
  "shares": [
    {"agent": "Ana", "neighborhood": "Downtown", "percent": 40, "price": 400},
    {"agent": "Ben", "neighborhood": "Downtown", "percent": 30, "price": 300},
    {"agent": "Cy", "neighborhood": "Eastside", "percent": 30, "price": 250}
  ],
  "buyers": {"kim": "Ben"}
}
```

The other file lists the month's inquiries. This one is demo/inquiries.csv:

```csv
id,at,buyer,area,grade,language
q1,2027-01-04T09:15:00-06:00,lee,78702,hot,en
q2,2027-01-04T10:40:00-06:00,max,78702,cold,en
q3,2027-01-04T11:05:00-06:00,noor,78701,cold,es
q4,2027-01-04T14:30:00-06:00,olga,78701,hot,es
q5,2027-01-05T09:50:00-06:00,kim,78721,cold,
q6,2027-01-05T13:00:00-06:00,pat,78702,hot,en
q7,2027-01-06T10:10:00-06:00,quy,78702,hot,vi
q8,2027-01-06T20:45:00-06:00,raj,78701,cold,en
q9,2027-01-07T12:20:00-06:00,lee,78701,cold,en
q10,2027-01-08T16:00:00-06:00,sam,78745,hot,en
```

From the top of this project, build the command and give it the two files:

```sh
stet build
tmp/main demo/plan.json demo/inquiries.csv
```

It prints who got each lead, why the other inquiries went to nobody, and what the site owes:

```text
Assigned in 2027-01: 6
Inquiry  Buyer  Area   Grade  Agent  Share
q1       lee    78702  hot    Ana    Downtown
q2       max    78702  cold   Ana    Downtown
q5       kim    78721  cold   Ben    -         returning buyer
q6       pat    78702  hot    Ben    Downtown
q7       quy    78702  hot    Cy     Eastside
q9       lee    78701  cold   Ana    Downtown  returning buyer

Unassigned: 4
Inquiry  Buyer  Area   Grade  Reason
q3       noor   78701  cold   every suitable agent at work is at their cap
q4       olga   78701  hot    every suitable agent at work is at their cap
q8       raj    78701  cold   no suitable agent is at work
q10      sam    78745  hot    nobody has a share of the area

Credits owed: 134.07
Agent  Share             Price  Credit  Leads received/earned
Ana    40% of Downtown  400.00  125.00  hot 1/1.6, cold 2/1.6
Ben    30% of Downtown  300.00    4.17  hot 1/0.9, cold 0/0.6
Cy     30% of Eastside  250.00    4.90  hot 1/0.9, cold 0/0.6
```

Downtown had four hot inquiries and four cold ones, so Ana's 40% earned her 1.6 of each. She got only
one hot lead, and extra cold ones can't make up for that. A hot lead is worth 5 points, so she's short
of 3 of the 9.6 points that she paid for, and gets the same part of her 400.00 back.

Add `--json` to get the report as JSON. If a lead has to wait for its agent, its note in the table is
like "held until 2027-01-05 09:00", by the plan's clocks. In JSON it has `held_until`, which is in UTC
like an inquiry's `at`.

The command exits with 1 for bad input, 2 for a wrong argument or a file it can't read, and 3 if
output was lost, as on a full disk. A month of a million inquiries takes about 7 seconds and 800 MB.
With a `hold` it takes about 12 seconds, or 50 if the caps are full for a week ahead all month.

### What the files hold
The plan is JSON, and has these fields.

| Field | What it holds |
|-|-|
| `month`, `time_zone` | The month, and the IANA zone whose clocks it, the hours and the caps go by |
| `grades` | Each grade's points, which say what one lead is worth beside another |
| `neighborhoods` | Each one's areas, such as ZIP codes. Two overlap where they list the same area |
| `agents` | Each one's `languages`, and optionally `hours`, `daily_cap` and `absences` |
| `shares` | An `agent`, a `neighborhood`, a `percent` and the `price` paid for the month |
| `buyers` (optional) | Each earlier buyer's agent. Last month's JSON report has this field. |
| `held_over` (optional) | The `agent` of each lead that last month held into this one, and the moment `at` which they get it. Last month's JSON report has this field, if there are any. |
| `former_agents` (optional) | The names of agents who have left, whose `buyers` are dealt as new ones. They can't be in `agents` or have a share |
| `catch_up` (optional) | The `factor` and the `burst` of steps 4 and 5 below. The default is `{"factor": 2, "burst": 2}` by default |
| `hold` (optional) | The `hours` that a buyer may wait, and the `grace` in step 3 below. Both are whole hours from 0 to 168. The default is `{"hours": 0, "grace": 2}`, which holds nothing |

An absence's `kind` is `pause` if the agent asked for it, and otherwise `outage`. An agent with no
`hours` takes leads at any time, and one with no `daily_cap` takes any number.

The inquiries are CSV, and may be in any order. Each time needs its offset from UTC. An empty
`language` means that any agent will do.

### From one month to the next
Run the months in order, and copy two fields from each JSON report into the next month's plan, in
place of any that it has:
- Copy `buyers`, so that buyers stay with their agents.
- Copy `held_over`, which the report has only if a lead is held past the month's end. It looks like
  `[{"agent": "Ana", "at": "2027-02-01T09:00:00.000Z"}]`. Each of those takes a place in its agent's
  cap for that day, and counts for nothing else. **If you leave it out, an agent can be handed more
  than their cap in the month's first week,** and nothing will warn you.

A month's plan also decides the handovers in the days after it. So list the absences of next month's
first week in both plans. A lead that's already held stands, whatever the next plan says. It isn't
moved for an absence, new hours, a lower cap or an agent who has left, and neither report flags it.

## How leads are dealt
A share *earns* its percentage of each inquiry in its neighborhood, unless its agent is on a pause
that they asked for. Its *deficit* on a grade is what it has earned less what it has got. It's *owed*
a lead if it has a deficit on that grade when only this inquiry and those that went to an agent are
counted, returning buyers' included.

The inquiries are dealt in order of time, and each goes through these steps.

1. **Openings.** An agent is *available* if they're not away, within their hours and below their daily
   cap. Their *opening* is the first such moment from the inquiry's time on. It has to be within the
   `hours` of the plan's `hold`, which are 0 by default, and it may be in the next month. An agent
   who's on a pause when the buyer asks has no opening, however soon the pause ends.
2. **Returning buyers.** A buyer goes back to their own agent if that agent has an opening, in any area
   and any language, and even if another agent is free sooner. That skips steps 3 to 7, except that
   the ranking picks which of the agent's shares of the area the lead counts toward. A buyer whose
   agent has left is dealt as a new one.
3. **Eligible shares.** A share is *eligible* if it covers the area, and its agent speaks the buyer's
   language and is available at once. If no such agent is available at once, the eligible shares are
   those whose opening is within the hold's `grace` of the soonest. If none has an opening, the
   inquiry is unassigned. Steps 4 to 7 each narrow down the shares that are left, and never to none.
4. **The limit on bursts.** This makes catching up gradual, and applies only to *limited* leads. A
   lead is limited if an eligible agent is back from an outage, or if one is back from a pause and no
   eligible share is owed the lead. An agent is *back* from an absence that ended after the month's
   first moment, and by their opening.

   A share's *pace* is the part of those leads that it would get against its eligible rivals if it
   were twice its size (the `factor`). An agent's shares of the same area are enlarged together. A
   share can run two leads ahead of its pace (the `burst`), and beyond that it's passed over for one
   that's within the limit. So a 20% share that an outage left far behind an 80% one takes three leads
   in a row, and then one in three.
5. **Floors.** For limited leads, each share also has a *floor*, which is what it would get if all its
   rivals were twice their size. A share that would fall more than two leads short of that is
   *overdue*, and the most overdue goes first. So a 20% share gets one lead in nine while two of 40%
   catch up.

   Leads from any of a share's areas make up its floor, so it may get none in an overlap if it gets
   enough elsewhere. After a pause, an agent can still wait while rivals are owed the leads, and all
   month if the area is oversold.
6. **Kept places.** Poor leads could fill an agent's cap before a better one came. So a share *keeps
   its last place* if its agent has a cap of at least 2 with one place left on the day of the
   handover, and it has a deficit of a whole lead or more on a grade with more points. Those shares
   are passed over, unless all that are left keep a place. A returning buyer can still take the place,
   and so can another share of the same agent. Nobody knows whether a better lead will come, so this
   keeps just one place a day, which may go unused, and none for a cap of 1.
7. **The ranking.** The share that's owed the most of the lead's grade gets it. If there's a tie, or
   none is owed it, it goes by the greatest deficit on that grade, counting this inquiry and the
   unassigned ones too. After that it goes by the deficit over all grades, and then by the plan's order.
8. **The accounts.** The lead is handed over at its agent's opening, and is *held* if that's later than
   the inquiry. It counts toward the cap of the day that it's handed over. For everything else, it
   counts from when the buyer asked, and only in that month.

   A pause isn't won back. While an agent of the area is on one, a lead counts toward deficits only as
   the part that was earned from it. With 40% paused and 60% not, that's 0.6 of a lead. In statements,
   credits, caps, bursts and floors it's a whole one.

### Credits
At the month's end, a share's shortfall is what it earned and didn't get, valued by the grades'
points. Parts of a lead count. Extra leads make up for missing ones of the same or a poorer grade, but
never for better ones. The credit is the price times the shortfall, over what the share would have
earned with no pause. It's rounded to the nearest cent, with a half going to the agent.

[NOTES.md](NOTES.md) has the rules that must always hold, and the finer ones.

## Using the library
In another project, run `stet add DIR site/leads`, and write `import site/leads` where the example
has `import leads`. [leads.stet](leads.stet) lists what you get. `deal_month(plan, inquiries)` returns
a month's `Report`. To deal inquiries as they arrive, keep a `Dealer`. Neither reads a file or a
clock. An `Outcome` with an agent ends with the moment that the lead is held until, or `none` if it's
to be handed over at once. Check a name from outside with `Name.of`, since a blank or padded one is
a panic.

```stet
import json
import leads { Dealer, Inquiry, Plan, Report }
import time

const plan_json: Str = embed "../demo/plan.json"

test "deal one inquiry, and report so far" {
  var dealer = Dealer.new(json.decode_strict<Plan>(plan_json))
  at = time.parse("2027-01-04T09:15:00-06:00") else panic("that's a timestamp")
  outcome = dealer.deal(Inquiry { id: "q1", at, buyer: "lee", area: "78701", grade: "hot" })
  expect outcome == :dealt("Ana", "Downtown", none)
  expect Report.of(dealer).assignments.size == 1
}
```

## What's proved, and what's tested
`stet prove` checks the proofs, and `stet test --scripts` runs the tests.

### Proved
The rules are stated in [rules.stet](src/leads/rules.stet). These are proved for every plan and every
sequence of inquiries:
- **Nothing is lost.** A `Dealer` refuses an inquiry only if its id is repeated, its grade is unknown
  or it's outside the month, and then nothing changes. Every other is recorded once.
- **Unassigned inquiries.** An inquiry is unassigned only if there's no opening for the buyer's agent,
  nor for any agent who covers the area and speaks the language, however late in the month it comes.
- **Caps and time off.** Held or not, nobody is handed more leads in a day than their cap, nor any
  while away or outside their hours. The plan's `held_over` counts toward the caps, and if that alone
  fills a day, nothing is added to it.
- **Two months.** If two months have the same time zone, no inquiry is in both reports, and each
  report's statements count as received only the leads that it lists. If you also copy `held_over`,
  they hand no agent more than their cap on any day, or the larger cap if the plans differ.
- **Held leads.** A lead is handed over at the first moment that its agent is available, and within
  the hold's `hours`, even if that's in the next month. Unless it's going back to the buyer's own
  agent, it's held only if no share could take it at once, and until no later than the `grace` after
  the soonest opening.
- **Returning buyers** stay with their agent if that agent has an opening, and go to them at once if
  they're available. A former agent's buyers are dealt as new ones.
- **Who's next.** Any other lead goes to the eligible share that's owed the most of its grade, and
  among equals to the one with the greatest deficit on it. Only the limit on bursts, the floors and
  kept places come before that, in that order, and the first two only for limited leads. Unless an
  eligible agent is back from an outage, only a kept place sends the lead past a share that's owed it
  to one that's owed less.
- **Kept places.** A share that keeps its last place isn't dealt the lead if an eligible rival keeps
  none, unless the lead is limited and that rival is at the limit or the share is overdue. Keeping a
  place never leaves the lead unassigned.
- **Pauses.** While an agent is on a pause, neither their share's deficits nor what it's owed can
  change. Taking a lead meanwhile costs another share no more in the ranking than the area's other
  shares earned from it, and so nothing if they're all paused. After the pause, the paces and floors
  below hold for limited leads. How many leads each agent gets in all isn't proved.
- **Entitlement.** A share earns exactly its percentage of each inquiry in its neighborhood, under
  that inquiry's grade, and nothing during a pause that its agent asked for.
- **Leads received.** A lead is counted once, under its grade, by one share of the agent who got it.
  Only a returning buyer outside all of their agent's neighborhoods counts toward none.
- **Catching up.** Taking a limited lead never puts a share more than `burst` leads ahead of its pace
  in step 4, counting from any earlier point, unless every eligible share is at that limit. A pace is
  never below the share's percentage. Unless the area is sold above 100%, an agent's paces leave part
  of each lead to their rivals, before each pace is rounded up to 0.01%.
- **Floors.** Passing a share over for a limited lead never leaves it more than `burst` leads short
  of its floor in step 5, counting from any earlier point, unless the lead goes to another overdue
  share, or this one is at its own limit on bursts. Unless the area is sold above 100%, a share with a
  rival has a floor of at least its percentage divided by the `factor`, rounded down to 0.01%.
- **Credits.** A credit is exactly what's described above, to the cent. It's between zero and
  the price, and never more than was paid for the leads that were earned and not received. Missing
  leads of a grade are paid for in full, however many poorer ones the share got, unless it's ahead
  on another grade that's at least as good.
- **The report** has each inquiry in exactly one of its two lists, with the agent and the share that
  it went to, and when it's held until. Its statements have the entitlements, leads and credits
  above, and its total is the sum of the credits. Its `buyers` has each buyer's latest agent, unless
  that one has left, and its `held_over` has just the handovers after the month's end. `deal_month`
  deals in order of time.

### Where the proofs stop
- A lead goes by the hours, absences and cap in the plan of the month in which the buyer asked. So a
  held lead can reach an agent whom only the next month's plan has away, off hours or gone.
- Paces and floors apply only to limited leads that the share is eligible for, and that don't go back
  to a buyer's own agent. They count all grades together, so they promise a number of leads, and no
  mix of grades.
- Nothing is held outside the years 0 to 9999, by the plan's clocks or in UTC. Nor is anything held
  for a day of the month before, where the clocks go back across the month's first midnight, since
  that day's caps aren't known.
- The proofs stop at the `Report` value, and don't rule out a panic or a call that never ends.
  Arithmetic and lookups that aren't proved safe are checked at run time. The time zone database, and
  the library that reads it, are taken as given.

### Only tested
- Which languages match is only tested, and so is the reason that's given for an unassigned inquiry.
- Who wins a tie is only tested, with or without a pause. So is that inquiries with the same time are
  dealt in the order given.
- Which plans are refused is only tested, and so is that `deal_month` accepts a valid month.
- Reading the files, the messages about them, and printing the tables and the JSON are only tested.

That the rules add up to fair shares is only tested, and in these kinds of month:
- Among agents who can all take every lead when they aren't away, each ends the month near their share
  if there are no absences, and after pauses gets close to their share of the leads that follow, if
  the area is sold at exactly 100%. Paces and floors leave each a fair part of the leads after outages,
  and nobody is shut out after pauses unless the area is sold above 100%.
- Among agents with the same hours and languages, each gets at least their percentage of the leads that
  are dealt, less two of each grade, however many inquiries go unassigned.
- After a pause, an agent who's always available gets a part of the leads that a rival's cap, hours,
  language or outage leaves over.
- Beside a rival with no cap, an agent with a cap of 2 or more gets about a hot lead a day, if they
  earn that many.

The tests compare the library with a slow model on random months, which include holds, changes of the
clocks, zones east of UTC and two months in a row. They also check the spec's rules on a month of
200,000 inquiries through the built command, with a hold and without.
