# Sharing neighborhood buyer leads

A Stet library, in src/leads, that deals a property site's buyer inquiries among the agents who
bought shares of its neighborhoods. It reports the assignments, the unassigned inquiries and the
credits owed for shortfalls. A small command drives it.

    stet build
    tmp/main demo/plan.json demo/inquiries.csv           # prints demo/report.txt
    tmp/main demo/plan.json demo/inquiries.csv --json

The command exits with 1 for bad input, 2 for a wrong argument or a file it can't read, and 3 if
output was lost, as on a full disk. A month of a million inquiries takes about 7 seconds and 800 MB.
With a `hold` it's about 12 seconds, or 50 if the caps are full for a week ahead all month.

## How leads are dealt
1. **Entitlement.** A share earns its percentage of each inquiry in its neighborhood, unless its
   agent is on a pause that they asked for. Each grade is counted apart, so 30% means 30% of the hot
   leads and 30% of the cold ones.
2. **Openings.** An agent is *available* if they're not away, within their hours and below their
   daily cap. Their *opening* for an inquiry is the first such moment from its time on. It has to be
   within the `hours` of the plan's `hold`, which are 0 by default, and may be in the next month. An
   agent who's on a pause when the buyer asks has none. A lead is handed over at its agent's opening,
   and is *held* if that's later than the inquiry. It counts toward the cap of the day that it's
   handed over. For everything else, it counts from when the buyer asks, and only in that month.
3. **Returning buyers** go to their agent, if that agent has an opening. A buyer whose agent has left
   is dealt as a new one.
4. **Any other inquiry** goes to the eligible share that ranks highest. A share is *eligible* if it
   covers the area, and its agent speaks the buyer's language and is available at once. If none is,
   it's those whose opening is within the hold's `grace` of the soonest, and if none has an opening,
   the inquiry is unassigned. A share is *owed* the lead if it's behind on that grade, counting only
   the inquiries that were dealt, and this one. Those that are owed it come first, the furthest behind
   leading. Ties and the rest go by who's furthest behind counting unassigned inquiries too. A pause
   isn't won back: while an agent of the area is on one, a lead counts here only as the part that was
   earned from it. With 40% paused and 60% not, that's 0.6 of a lead. In statements, caps, bursts and
   floors it's a whole one.
5. **Catching up is gradual.** An agent is *back* from an absence that ended after the month's first
   moment, and by their opening. A lead is *limited* if one of its eligible agents is back from an
   outage, or if one is back from a pause and no eligible share is owed it. For those leads only, a
   share is dealt them as if it were at most twice its size against its eligible rivals, and can run
   two leads ahead of that pace. Beyond that, it's passed over for one that's within the limit. So a
   20% share that an outage left far behind an 80% one takes three leads in a row, and then one in
   three. An agent's shares of the same area are enlarged together.
6. **Floors.** For a limited lead, each share also has a *floor*, which is what it would get if all
   its rivals were twice their size. A share that would fall more than two leads short of that is
   *overdue*, and the most overdue goes first. So a 20% share gets one lead in nine while two of 40%
   catch up. Leads from any of a share's areas make up its floor, so it may get none in an overlap if
   it gets enough elsewhere. After a pause, an agent can still wait while rivals are owed the leads,
   and all month if the area is oversold.
7. **A place is kept for a better lead.** A share *keeps its last place* from a lead if its agent has
   a cap of at least 2 with one place left on the day of the handover, and it's a whole lead or more
   behind on a grade with more points, counting unassigned inquiries too. Of the shares that remain
   after steps 5 and 6, those are passed over before the ranking, unless all of them keep a place. A
   returning buyer can still take it. Nobody knows whether a better lead will come, so this keeps just
   one place a day, which may go unused, and none for a cap of 1.
8. **Credits.** A shortfall is valued by the grades' points, and the same part of the price is owed
   back. Extra leads make up for missing ones of a poorer grade, but never for better ones.

[NOTES.md](NOTES.md) has the finer rules.

## Input
The plan is JSON, as in [demo/plan.json](demo/plan.json).

| Field | What it holds |
|-|-|
| `month`, `time_zone` | The month, and the IANA zone whose clocks it, the hours and the caps go by |
| `grades` | Each grade's points, which say what one lead is worth beside another |
| `neighborhoods` | Each one's areas, such as ZIP codes. Two overlap where they list the same area |
| `agents` | Each one's `languages`, and optionally `hours`, `daily_cap` and `absences` |
| `shares` | An `agent`, a `neighborhood`, a `percent` and the `price` paid for the month |
| `buyers` (optional) | Each earlier buyer's agent. Last month's JSON report has this field. |
| `held_over` (optional) | The `agent` of each lead that last month held into this one, and the moment `at` which they get it. Last month's JSON report has this field, if there are any. |
| `former_agents` (optional) | The names of agents who have left, whose `buyers` are dealt as new ones. They can't be in `agents` or have a share |
| `catch_up` (optional) | The limit in steps 5 and 6, which is `{"factor": 2, "burst": 2}` by default |
| `hold` (optional) | The `hours` that a buyer may wait, and the `grace` in step 4. Both are whole hours from 0 to 168. The default is `{"hours": 0, "grace": 2}`, which holds nothing |

An absence's `kind` is `pause` if the agent asked for it, and otherwise `outage`. An agent with no
`hours` takes leads at any time, and one with no `daily_cap` takes any number.

The inquiries are CSV, in any order, as in [demo/inquiries.csv](demo/inquiries.csv). Each time needs
its offset from UTC. An empty `language` means that any agent will do.

## Held leads in the report
In JSON, a held assignment has `held_until`, in UTC like an inquiry's `at`. In the table, its note is
"held until 2027-01-05 09:00", by the plan's clocks.

## From one month to the next
Run the months in order, and copy two fields from each JSON report into the next month's plan, in
place of any that it has:
- `buyers`, so that buyers stay with their agents.
- `held_over`, which the report has only if a lead is held past the month's end. It looks like
  `[{"agent": "Ana", "at": "2027-02-01T09:00:00.000Z"}]`. Each of those takes a place in its agent's
  cap for that day, and counts for nothing else. **If you leave it out, an agent can be handed more
  than their cap in the month's first week,** and nothing will warn you.

A month's plan also decides the handovers in the days after it. So list the absences of next month's
first week in both plans. A lead that's already held stands, whatever the next plan says. It isn't
moved for an absence, new hours, a lower cap or an agent who has left.

## Using the library
In another project, run `stet add DIR site/leads`, and write `import site/leads` where the example
has `import leads`. [leads.stet](leads.stet) lists what you get. `deal_month(plan, inquiries)` returns
a month's `Report`. To deal inquiries as they arrive, keep a `Dealer`. Neither reads a file or a
clock. An `Outcome` with an agent ends with the moment that the lead is held until, or `none` if it's
to be handed over at once. Check a name from outside with `Name.of`, since a blank or padded one is
a panic.

```stet
import json
import leads { Dealer, Inquiry, Plan, Report }
import time

const plan_json: Str = embed "../demo/plan.json"

test "deal one inquiry, and report so far" {
  var dealer = Dealer.new(json.decode_strict<Plan>(plan_json))
  at = time.parse("2027-01-04T09:15:00-06:00") else panic("that's a timestamp")
  outcome = dealer.deal(Inquiry { id: "q1", at, buyer: "lee", area: "78701", grade: "hot" })
  expect outcome == :dealt("Ana", "Downtown", none)
  expect Report.of(dealer).assignments.size == 1
}
```

## What's proved, and what's tested
The rules are stated in [rules.stet](src/leads/rules.stet). These are proved for every plan and every
sequence of inquiries:
- **Nothing is lost.** A `Dealer` refuses an inquiry only if its id is repeated, its grade is unknown
  or it's outside the month, and then nothing changes. Every other is recorded once.
- **Unassigned inquiries.** An inquiry is unassigned only if there's no opening for the buyer's agent,
  nor for any agent who covers the area and speaks the language, however late in the month it comes.
- **Caps and time off.** Held or not, nobody is handed more leads in a day than their cap, nor any
  while away or outside their hours. The plan's `held_over` counts toward the caps, and if that alone
  fills a day, nothing is added to it.
- **Two months,** if they have the same time zone. No inquiry is in both reports, and each report's
  statements count as received only the leads that it lists. If you copy `held_over`, the two months
  together hand no agent more than their cap on any day, or the larger cap if the plans differ.
- **Held leads.** A lead is handed over at the first moment that its agent is available, and within
  the hold's `hours`, even if that's in the next month. Unless it's going back to the buyer's own
  agent, it's held only if no share could take it at once, and until no later than the `grace` after
  the soonest opening.
- **Returning buyers** stay with their agent if that agent has an opening, and go to them at once if
  they're available. A former agent's buyers are dealt as new ones.
- **Who's next.** Any other lead goes to the eligible share that's owed the most of its grade, and
  among equals to the one that's furthest behind on it. Only three things come before that, in this
  order: being within the limit on bursts and being the most overdue, both for limited leads alone,
  and not keeping a last place. Unless an eligible agent is back from an outage, only a kept place
  sends the lead past a share that's owed it to one that's owed less.
- **Kept places.** A share that keeps its last place isn't dealt the lead if an eligible rival keeps
  none, unless the lead is limited and that rival is at the limit or the share is overdue. Keeping a
  place never leaves the lead unassigned.
- **Pauses.** While an agent is on a pause, their share gets no further behind or ahead on any grade,
  by either count. Taking a lead meanwhile costs another share no more in the ranking than the area's
  other shares earned from it, and so nothing if they're all paused. After the pause, the paces and
  floors below hold for limited leads. How many leads each agent gets in all isn't proved.
- **Entitlement.** A share earns exactly its percentage of each inquiry in its neighborhood, under
  that inquiry's grade, and nothing during a pause that its agent asked for.
- **Leads received.** A lead is counted once, under its grade, by one share of the agent who got it.
  Only a returning buyer outside all of their agent's neighborhoods counts toward none.
- **Catching up.** Taking a limited lead never puts a share more than `burst` leads ahead of its pace
  in step 5, counting from any earlier point, unless every eligible share is at that limit. A pace is
  never below the share's percentage. Unless the area is sold above 100%, an agent's paces leave part
  of each lead to their rivals, before each pace is rounded up to 0.01%.
- **Floors.** Passing a share over for a limited lead never leaves it more than `burst` leads short
  of its floor in step 6, counting from any earlier point, unless the lead goes to another overdue
  share, or this one is at its own limit on bursts. Unless the area is sold above 100%, a share with a
  rival has a floor of at least its percentage divided by the `factor`, rounded down to 0.01%.
- **Credits.** A credit is exactly what step 8 and NOTES.md say, to the cent. It's between zero and
  the price, and never more than was paid for the leads that were earned and not received. Missing
  leads of a grade are paid for in full, however many poorer ones the share got, unless it's ahead
  on another grade that's at least as good.
- **The report** has each inquiry in exactly one of its two lists, with the agent and the share that
  it went to, and when it's held until. Its statements have the entitlements, leads and credits
  above, and its total is the sum of the credits. Its `buyers` has each buyer's latest agent, unless
  that one has left, and its `held_over` has just the handovers after the month's end. `deal_month`
  deals in order of time.

Those proofs have these limits:
- A lead goes by the hours, absences and cap in the plan of the month in which the buyer asked. So a
  held lead can reach an agent whom only the next month's plan has away, off hours or gone.
- Paces and floors apply only to limited leads that the share is eligible for, and that don't go back
  to a buyer's own agent. They count all grades together, so they promise a number of leads, and no
  mix of grades.
- Nothing is held outside the years 0 to 9999, or for a day of the month before where the clocks go
  back across the month's first midnight.
- The proofs stop at the `Report` value, and don't rule out a panic or a call that never ends.
  Arithmetic and lookups that aren't proved safe are checked at run time. The time zone database, and
  the library that reads it, are taken as given.

These are only tested:
- which languages match
- who wins a tie, with or without a pause, and that inquiries with the same time are dealt in the order given
- the reason that's given for an unassigned inquiry
- which plans are refused, and that `deal_month` accepts a valid month
- reading the files, the messages about them, and printing the tables and the JSON

That the rules add up to fair shares is only tested, and in these kinds of month:
- Among agents who can all take every lead when they aren't away, each ends the month near their share
  if there are no absences, and after pauses gets close to their share of the leads that follow, if
  the area is sold at exactly 100%. Paces and floors leave each a fair part of the leads after outages,
  and nobody is shut out after pauses unless the area is sold above 100%.
- Among agents with the same hours and languages, each gets at least their percentage of the leads that
  are dealt, less two of each grade, however many inquiries go unassigned.
- After a pause, an agent who's always available gets a part of the leads that a rival's cap, hours,
  language or outage leaves over.
- Beside a rival with no cap, an agent with a cap of 2 or more gets about a hot lead a day, if they
  earn that many.

The tests compare the library with a slow model on random months, which include holds, changes of the
clocks, zones east of UTC and two months in a row. They also check the spec's rules on a month of
200,000 inquiries through the built command, with a hold and without.
