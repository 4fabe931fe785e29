# Notes
The terms here are README.md's.

## Rules that must always hold
1. Each inquiry goes to exactly one agent or to the unassigned list. It's unassigned only if nobody
   could take it within the plan's hours, however late in the month it comes, and so never because of
   the limit on bursts or a kept place.
2. Each lead is listed in one month's report, and counts in no other month's statements.
3. A returning buyer stays with their agent while that agent is available.
4. Held or not, an agent is never handed more leads in a day than their cap, whichever months they were
   asked in, nor any while they're away or outside their hours, by the plan of the month in which the
   buyer asked.
5. A held lead reaches its agent at the first moment that they can take it, and no buyer waits longer
   than the plan allows. It stands, whatever next month's plan says.
6. Only a returning buyer, the limit on bursts, a floor or a kept place sends a lead past the eligible
   share that ranks highest. Those that are owed it rank first, and each grade is ranked apart. The
   limit and the floors only do so if an agent who could take the lead is back from an outage, or is
   back from a pause and no eligible share is owed it.
7. Agents who come back from an outage catch up gradually, and nobody is shut out. They don't take
   every lead, alone or between them. After a pause, nobody is shut out of the leads that no eligible
   share is owed.
8. An agent earns no entitlement, and so no credit, during a pause that they asked for. Covering the
   part that they gave up never puts another agent further back in line.
9. An agent is credited for what they paid for and didn't get, and never for more than they paid.

## Other rules

### Shares and credits
- Each inquiry is a lead, so a buyer who asks ten times counts as ten.
- Each share is an account of its own. Being ahead counts for the rest of the month, but being ahead in
  one neighborhood doesn't cost an agent leads or credit in another.
- Nothing carries over to the next month but the buyers' agents and `held_over`.
- The site pays for a shortfall that the agent's own hours, cap or languages caused.
- The site pays where overlapping neighborhoods are sold above 100% of an area. Each share earns its
  full percentage there, and what can't be delivered is credited, even if a small share gets nothing.
- The unsold part of a neighborhood is given away. An inquiry goes to an eligible agent even if all
  of them are ahead.
- During a pause, any lead counts toward deficits as the percentages of the area's shares that aren't
  paused, added up, and never as more than one lead. That goes for a returning buyer's too. It includes
  shares whose agents can't take the lead, as in an outage, so what they miss is still caught up.

### Buyers and held leads
- Who gets a lead, and when, is settled when the buyer asks and never reconsidered. A held lead takes
  its place in its day's cap ahead of later inquiries.
- A buyer's agent is the last who was given an inquiry of theirs, even one that's still held, or that
  reached a `Dealer` out of order. An agent who stays in the plan with no share keeps their buyers.
- An unassigned inquiry isn't offered again, and doesn't change who the buyer's agent is. Its reason
  is that of the agent who came closest when the buyer asked, in the order language, away, off hours,
  at cap.
- The report's `held_over` lists a handover whether or not its agent has a cap. The next plan counts it
  on its day by that plan's clocks, ahead of all that month's inquiries. One that's from an earlier
  month, is a former agent's or is beyond the cap does no harm.

### Bursts, floors and kept places
- An agent stays back from an absence for the rest of the month, however short it was. A limited lead
  is limited for all of its eligible shares, whatever put them behind.
- A lead that isn't limited neither adds to a share's burst nor wears it off. It adds nothing to a
  floor, but getting it still makes up for a lead that the share was short of its floor. A returning
  buyer's lead counts toward neither bursts nor floors.
- A share gets its floor even though that means larger credits for those who are catching up. Where an
  area is sold above 100%, the floors can hold another share below its own percentage.
- An agent's eligible shares aren't each other's rivals. They divide the pace that one share of their
  joint size would have, and each has its own burst.
- An inquiry adds nothing to the deficit on a better grade for which a place is kept. A share that
  keeps its last place is still eligible, so no lead is held for that reason.

### Time
- Shifts and absences include their start and not their end. A shift whose `until` isn't after its
  `from` ends on the next day, so 00:00 to 00:00 is a whole day.
- Where a pause and an outage overlap, the time counts as a pause. But its agent is still back from an
  outage afterward, even one that lay wholly inside the pause.
- Hours and caps go by the plan's clocks even when those change. A day of 23 or 25 hours has one cap,
  a skipped hour isn't worked, and a repeated one is worked twice. Absences go by the exact moment, and
  a hold's `hours` and `grace` count hours that really pass.
- An inquiry is in the month if the plan's clocks show that month, even where UTC is outside the
  years 0 to 9999. If the clocks are outside them, it's in no plan's month.

### Input
- A plan is refused if one neighborhood is sold above 100%, an agent has two shares of it, or it has
  a field or names an agent, a neighborhood or a time zone that isn't known.
- If a former agent is also in `agents` or has a share, the message names them. So it does if an agent
  in `buyers` or `held_over` is in neither list, and then it mentions `former_agents`. A name that's
  repeated in `former_agents`, or that no buyer has, does no harm.
- A message about a bad value in the plan names the agent, grade, neighborhood or buyer that it's
  under, by the first 100 bytes of the name.
- One bad inquiry fails the whole month.
- Languages match in any case, and whether an accented letter is one character or two. All other
  names have to match exactly, apart from plain spaces and tabs around a CSV cell. Otherwise a name
  that begins or ends with a space of any kind is refused.
