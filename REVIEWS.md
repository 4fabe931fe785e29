# Reviews

## 2027-01-07, of commit 0c756c8

### What was tried
- 1,500 random months through the built command, in runs of three with `buyers` and `held_over`
  copied on, against a separate model written for this review. They had overlaps, ties, holds, both
  kinds of absence and changes of the clocks in 12 zones. Every assignment, reason, credit, `buyers`
  and `held_over` agreed, and no cap was exceeded across months.
- About 100 odd or damaged plans and CSV files, a link, a pipe, a full disk and a report given as a plan.
- A `Dealer` from another project, with repeated and out-of-order inquiries, and on into February.
- A million inquiries among 5,000 agents: 8 s, or 13 s with a 48-hour hold.
- Who gets the leads after a pause or an outage, when agents differ in caps, hours or areas.

### Bug: after a pause, another agent is shut out of an area that isn't oversold
The plan:

    {"month": "2027-01", "time_zone": "UTC", "grades": {"g": 1}, "neighborhoods": {"N": ["a"]},
     "agents": {
       "Ana": {"languages": ["en"], "absences": [
         {"kind": "pause", "from": "2027-01-01T00:00:00Z", "until": "2027-01-15T00:00:00Z"}]},
       "Ben": {"languages": ["en"]},
       "Cy": {"languages": ["en"], "daily_cap": 2}},
     "shares": [
       {"agent": "Ana", "neighborhood": "N", "percent": 40, "price": 400},
       {"agent": "Ben", "neighborhood": "N", "percent": 20, "price": 200},
       {"agent": "Cy", "neighborhood": "N", "percent": 40, "price": 400}]}

The inquiries are 744 new buyers', one each hour from 2027-01-01T00:00:00Z, in area `a`, of grade
`g` and with no language.

**The right answer:** Ben goes on getting leads once Ana is back. SPEC.md limits "catch-up bursts
after absences". README.md says that "a pause isn't won back", and listed as tested "that nobody is
shut out after pauses, unless the area is sold above 100%". NOTES.md and the owner's ticket accept a
wait after a pause only in an oversold area, and this one is sold at exactly 100%.

**What it did:** Ben, who is always available, gets nothing from January 15 at 00:00 until the 21st
at 21:00. Of those 165 leads, Ana gets 151 and Cy 14. Of the same 165, Ben gets 59 if Ana is never
away, and 29 if her absence is an outage. He ends the month ahead of his share, so there's no credit,
and nothing in the report flags it.

It's also seen with these changes:
- Ana's pause lasts until the 22nd. Ben gets none of the month's last 240 leads, and Ana gets 220.
- Cy has no cap, and works from 09:00 to 17:00 on Monday to Friday. Ben gets none of the first 149
  leads after the pause, with or without a 48-hour hold.
- There's no Cy. Ana has 50% of `a`, Ben has 50% of a neighborhood of `a` and `b`, and every fourth
  inquiry is in `b`. Ana takes 51 of `a`'s leads in a row after the pause, and 6 after an outage.

Each of these leads does go where README.md's step 4 says, so the rules disagree with each other here.

### For the owner to decide
These follow the rules as written, or are gaps that README.md or NOTES.md names. Each was tried.

1. **A held lead can go to an agent who's away or gone.** With caps of 2, January's four last-night
   inquiries are held for Ana and Ben until February 1. If only February's plan has Ana on a pause
   until the 15th, or in `former_agents`, it's accepted without a word, and her two buyers are offered
   to nobody else. This is the open question in NOTES.md.
2. **A mistake in copying `held_over` isn't noticed.** If February's plan leaves it out, each of those
   agents is handed 4 leads on the 1st. If January is run again with its own report's `held_over`,
   the four leads move to February 2.
3. **In an oversold area, "a while" after a pause can be the rest of the month.** One area has shares
   of 40% and 20% in one neighborhood, and 40% and 60% in another. With the inquiries above, the 20%
   agent pauses until the 15th, and gets none of the 408 leads after that, for a credit of 109.68 on
   200. A 5% share beside ones of 100% and 90% gets nothing all month, and its whole price back.
4. **The limit on bursts takes no notice of grades.** Ana and Ben have 50% each, she has an outage
   until the 15th, and the hourly inquiries go hot, cold, cold by turns. After it she gets 25 hot leads
   and 248 cold, and he gets 111 and 24. With cold, hot, cold, he gets 12 hot and 123 cold. She's
   credited for what she lacks. With grades in a random order, the mix is about even.
5. **A returning buyer can wait days for an agent who doesn't speak their language.** With `hours` of
   168, Ana's buyer asks in Spanish on Friday evening, and waits until Monday, though only Ben speaks
   it and he's free. And one buyer who asks six times on a Monday fills a cap of 1 for six working days.
6. **A CSV file that's cut short can pass for a whole one.** Cut just after its last comma, a Spanish
   inquiry has no language, and goes to an agent who only speaks English.
7. **A long hold is slow where many agents share an area and their caps are full.** With `hours` of
   168 and 100 agents in one area, each with a cap of 1, five shifts and 30 outages, 20,000 inquiries
   take 36 s. README.md's times for a million don't hold for such a plan.
