# Reviews

## 2027-01-07, of commit 0c756c8

### What was tried
- 1,500 random months through the built command, in runs of three with `buyers` and `held_over`
  copied on, against a separate model written for this review. They had overlaps, ties, holds, both
  kinds of absence and changes of the clocks in 12 zones. Every assignment, reason, credit, `buyers`
  and `held_over` agreed, and no cap was exceeded across months.
- About 100 odd or damaged plans and CSV files, a link, a pipe, a full disk and a report given as a plan.
- A `Dealer` from another project, with repeated and out-of-order inquiries, and on into February.
- A million inquiries among 5,000 agents: 8 s, or 13 s with a 48-hour hold.
- Who gets the leads after a pause or an outage, when agents differ in caps, hours or areas.

### Bug: after a pause, another agent is shut out of an area that isn't oversold
The plan:

    {"month": "2027-01", "time_zone": "UTC", "grades": {"g": 1}, "neighborhoods": {"N": ["a"]},
     "agents": {
       "Ana": {"languages": ["en"], "absences": [
         {"kind": "pause", "from": "2027-01-01T00:00:00Z", "until": "2027-01-15T00:00:00Z"}]},
       "Ben": {"languages": ["en"]},
       "Cy": {"languages": ["en"], "daily_cap": 2}},
     "shares": [
       {"agent": "Ana", "neighborhood": "N", "percent": 40, "price": 400},
       {"agent": "Ben", "neighborhood": "N", "percent": 20, "price": 200},
       {"agent": "Cy", "neighborhood": "N", "percent": 40, "price": 400}]}

The inquiries are 744 new buyers', one each hour from 2027-01-01T00:00:00Z, in area `a`, of grade
`g` and with no language.

**The right answer:** Ben goes on getting leads once Ana is back. SPEC.md limits "catch-up bursts
after absences". README.md says that "a pause isn't won back", and listed as tested "that nobody is
shut out after pauses, unless the area is sold above 100%". NOTES.md and the owner's ticket accept a
wait after a pause only in an oversold area, and this one is sold at exactly 100%.

**What it did:** Ben, who is always available, gets nothing from January 15 at 00:00 until the 21st
at 21:00. Of those 165 leads, Ana gets 151 and Cy 14. Of the same 165, Ben gets 59 if Ana is never
away, and 29 if her absence is an outage. He ends the month ahead of his share, so there's no credit,
and nothing in the report flags it.

It's also seen with these changes:
- Ana's pause lasts until the 22nd. Ben gets none of the month's last 240 leads, and Ana gets 220.
- Cy has no cap, and works from 09:00 to 17:00 on Monday to Friday. Ben gets none of the first 149
  leads after the pause, with or without a 48-hour hold.
- There's no Cy. Ana has 50% of `a`, Ben has 50% of a neighborhood of `a` and `b`, and every fourth
  inquiry is in `b`. Ana takes 51 of `a`'s leads in a row after the pause, and 6 after an outage.

Each of these leads does go where README.md's step 4 says, so the rules disagree with each other here.

### For the owner to decide
These follow the rules as written, or are gaps that README.md or NOTES.md names. Each was tried.

1. **A held lead can go to an agent who's away or gone.** With caps of 2, January's four last-night
   inquiries are held for Ana and Ben until February 1. If only February's plan has Ana on a pause
   until the 15th, or in `former_agents`, it's accepted without a word, and her two buyers are offered
   to nobody else. This is the open question in NOTES.md.
2. **A mistake in copying `held_over` isn't noticed.** If February's plan leaves it out, each of those
   agents is handed 4 leads on the 1st. If January is run again with its own report's `held_over`,
   the four leads move to February 2.
3. **In an oversold area, "a while" after a pause can be the rest of the month.** One area has shares
   of 40% and 20% in one neighborhood, and 40% and 60% in another. With the inquiries above, the 20%
   agent pauses until the 15th, and gets none of the 408 leads after that, for a credit of 109.68 on
   200. A 5% share beside ones of 100% and 90% gets nothing all month, and its whole price back.
4. **The limit on bursts takes no notice of grades.** Ana and Ben have 50% each, she has an outage
   until the 15th, and the hourly inquiries go hot, cold, cold by turns. After it she gets 25 hot leads
   and 248 cold, and he gets 111 and 24. With cold, hot, cold, he gets 12 hot and 123 cold. She's
   credited for what she lacks. With grades in a random order, the mix is about even.
5. **A returning buyer can wait days for an agent who doesn't speak their language.** With `hours` of
   168, Ana's buyer asks in Spanish on Friday evening, and waits until Monday, though only Ben speaks
   it and he's free. And one buyer who asks six times on a Monday fills a cap of 1 for six working days.
6. **A CSV file that's cut short can pass for a whole one.** Cut just after its last comma, a Spanish
   inquiry has no language, and goes to an agent who only speaks English.
7. **A long hold is slow where many agents share an area and their caps are full.** With `hours` of
   168 and 100 agents in one area, each with a cap of 1, five shifts and 30 outages, 20,000 inquiries
   take 36 s. README.md's times for a million don't hold for such a plan.

## 2027-01-07, second review, of commit 71305ad

### What was tried
- Who gets the leads, and of which grades, when many inquiries go unassigned, when grades vary with
  the time of day, when caps stay full under a hold, and after outages in overlapping neighborhoods.
- 400 random months, each rewritten in ways that shouldn't matter: shuffled rows, reordered names,
  repeated areas, huge points and caps, and split shifts and absences. No assignment or credit
  changed, and dealing just the first half gave those inquiries the same outcomes. In 300 months
  built to divide exactly among up to 20 agents, nobody was owed a credit.
- About 60 odd headers, times, languages, numbers and shifts. None was misread or caused a panic.
- From another project: a plan built in code, a copied `Dealer`, and a `Plan` and a `Report` written
  as JSON and read back. All were right.
- 100,000 inquiries with 1,000 agents in one area (13 s), 1,000 grades (16 s), 2,000 absences for
  each of 10 agents (5 s), 40,000 areas (2 s) or two million earlier buyers (2 s).

### Bug: when many inquiries go unassigned, the smaller share gets almost none of the rest
The plan:

    {"month": "2027-01", "time_zone": "UTC", "grades": {"g": 1}, "neighborhoods": {"N": ["a"]},
     "agents": {
       "Ana": {"languages": ["en"], "hours": [
         {"days": ["mon", "tue", "wed", "thu", "fri"], "from": "09:00", "until": "17:00"}]},
       "Ben": {"languages": ["en"], "hours": [
         {"days": ["mon", "tue", "wed", "thu", "fri"], "from": "09:00", "until": "17:00"}]}},
     "shares": [
       {"agent": "Ana", "neighborhood": "N", "percent": 35, "price": 350},
       {"agent": "Ben", "neighborhood": "N", "percent": 65, "price": 650}]}

The inquiries are 744 new buyers', one each hour from 2027-01-01T00:00:00Z, in area `a`, of grade
`g` and with no language. 168 come in office hours, and the others are rightly unassigned.

**The right answer:** Ana gets a real part of the 168, and 35% would be 59. SPEC.md says that she
pays for a percentage of the inquiries, and she can take every lead that Ben can. Nobody is away or
has a cap, and the area is sold at exactly 100%. NOTES.md accepts that a small share gets nothing
only in an oversold area. The owner's ruling on unassigned inquiries was about who pays for them.

**What it did:** Ben gets 167. Ana gets one, on January 1, and nothing for the next 30 days. She's
credited 348.66 of her 350. If the file has only those 168 inquiries, she gets 59. If she has an
outage for the month's first minute, she gets 34.

It's also seen with these changes:
- The inquiries come at random times. In 20 such months, Ana gets 0 to 4 of about 165 leads.
- The shares are 20% and 80%, and both work from 07:00 to 21:00 every day. That leaves 42% unassigned,
  about as in the owner's trials. Ana gets 1 lead, and Ben gets 433.
- The shares are 10% and 90%, with a hold of 24 hours. Ana gets 2, and Ben gets 542. With 5% and 95%
  and a hold of 48 hours, they get 2 and 662.
- The shares are 10% and 90%, neither agent has hours, and every fourth buyer, from the first, asks
  in a language that neither speaks. Ana gets none, and Ben gets 558.

Each lead does go to the share that's furthest behind, as SPEC.md and rule 8 in NOTES.md say, and the
credits are right. It's listed as a bug because no owner would want this result, so a fix will need
a change of rule. Unlike the first review's bug, it needs no absence and no difference between agents.

### More on the first review's bug, which is still open
It also happens when all the agents have the same hours, caps and areas. In that review's plan, give
Cy an outage for the whole month in place of the cap. Ana takes the first 169 leads after her pause.

### For the owner to decide
These follow the rules as written, or are gaps that README.md or NOTES.md names. Each was tried. The
inquiries are hourly, as above.

1. **An agent with a cap can get almost only poor leads, and a hold makes it worse.** Rule 5 in
   NOTES.md says that nobody is left with only those. You accepted that free cold leads can fill a
   cap, but that was before holds. Let the inquiries from 12:00 to 17:00 be hot (5 points) and the
   others cold (1). Ana and Ben have 30% each and work from 09:00 to 18:00 every day, and her cap is 8.
   With no hold she gets 93 hot leads and no credit. With 48 hours she gets 2 hot and 252 cold, and
   180.78 of her 300 back. It needs no free leads, either: with 20% and a cap of 3 beside Ben's 80%,
   and no hours or hold, she gets 1 hot and 92 cold.
2. **Where caps can't keep up, a longer hold mostly adds waiting.** Ana and Ben have 50% each, those
   hours and caps of 8. With a hold of 16 hours, 503 leads are dealt, and the median wait is 8 hours.
   With 48 it's 527 and 39 hours, and with 168 it's 607 and 149 hours. The extra leads all come out of
   February's caps. With 48, all 217 unassigned inquiries say "no suitable agent is at work", though
   it's the full caps that keep them from being held.
3. **A floor gives no leads in an overlap to an agent who gets enough elsewhere.** Ana and Cy have 40%
   each of `a`, and outages until the 15th. Ben has 20% of a neighborhood of `a` and `b`, and every
   eighth inquiry is in `b`. From the 15th, the two take all 357 of `a`'s leads, since Ben's 50 from
   `b` make up his floor. Rule 6 says that they don't take every lead between them.
4. **Two agents can be given the same buyer a minute apart.** Ana works on weekdays with a cap of 1,
   and the hold is 48 hours. Her buyer asks on Saturday at 20:00, which is held for her until Monday,
   and again at 20:01. Ben gets that one at once, and the buyer with it. Ana is still handed hers on
   Monday, and it counts as received.
5. **A misspelled area costs an agent both the leads and the credit.** If a spreadsheet turns the ZIP
   code 02134 into 2134, the inquiry is unassigned as "nobody has a share of the area". The share
   earns nothing from it, and the command exits with 0.
6. **An error inside an agent's entry doesn't say whose it is.** A cap of -1 gives
   `"agents.*.daily_cap": can't be negative`, which is hard to find among thousands of agents.
