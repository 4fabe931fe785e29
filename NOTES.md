# Notes

## Open questions for the owner
1. **Should the site pay for a shortfall that the agent's own hours, cap or languages caused?** The
   spec excuses only a requested pause, so a share earns on every other inquiry in its neighborhood,
   even one that ends up unassigned. An agent with short hours or a low cap can be owed most of the
   price back.
2. **Who pays when overlapping neighborhoods add up to more than 100% of an area?** The site does.
   Each share earns its full percentage there, and what can't be delivered is credited. A small share
   can get nothing: against 90% and 100%, one of 10% gets no lead all month, and its whole price back.
3. **Should the unsold part of a neighborhood be given away?** It is. An inquiry goes to an eligible
   agent even if all of them are ahead, so that no buyer is left waiting. But free cold leads in the
   morning can fill an agent's cap, and the site then owes them for the afternoon's hot ones.
4. **Does a buyer go back to their first agent after another has stood in?** No. A buyer's agent is
   the one who was last given an inquiry of theirs, even one that reached a `Dealer` out of order.
5. **Should the limit on bursts hold back an agent who was never absent?** It does, though the spec
   only speaks of absences. Take two agents with 50% each, where half the buyers speak a language
   that only one of them does. The other is held to 34% of the leads, and is owed 32% of the price.
   Short hours do the same. The alternative is to limit only what was missed during an absence.
6. **Should an agent catch up after a pause that they asked for?** They do in effect. They earn
   nothing meanwhile, but whoever covered is now ahead, and so comes last. Of 300 leads split evenly,
   an agent who pauses for the first 100 gets 125 of the other 200. The alternative is not to count
   a paused agent's part against those who covered.
7. **Is it worth larger credits to keep leads coming to an agent who covered for others?** It's taken
   to be, so each share has a floor. If two 40% agents miss a third of the month, the 20% one gets 21
   of the other 200 leads and not none, and the two are owed 25% of their price and not 17%. A
   larger `factor` lowers the floors, and also lets agents catch up faster.
8. **What should become of the buyers of an agent who has left?** The plan is refused until they're
   taken out of `buyers`, since the name may be a slip. They could be dealt as new buyers instead.
   An agent who stays in the plan with no share keeps getting their buyers for free.
9. **May the limit on bursts be passed so that a buyer isn't left without an agent?** It is, when
   every eligible share is at the limit. In trials with mixed languages, a burst reached 2.4 leads
   with the default limit, and 9.6 with a `factor` and a `burst` of 1.

## Rules that must always hold
1. Each inquiry goes to exactly one agent or to the unassigned list, and it's unassigned only if
   nobody could take it.
2. A returning buyer stays with their agent while that agent is available.
3. I never get more leads in a day than my cap, and none while I'm away or outside my hours.
4. I earn no entitlement, and so no credit, during a pause that I asked for.
5. Unless the limit on bursts or a floor says otherwise, a lead goes to the eligible agent who is
   furthest behind on leads of that grade, so nobody is left with only the poor ones.
6. Agents who come back from an absence catch up gradually. They don't take every lead, alone or
   between them.
7. I'm credited for what I paid for and didn't get, and never for more than I paid.

## Other rules
- Each share is an account of its own. Being ahead in one neighborhood doesn't cost an agent leads
  or credit in another, and a lead in an overlap counts toward just one share, the furthest behind.
- Being ahead counts for the rest of the month.
- Each inquiry is a lead, so a buyer who asks ten times counts as ten.
- A tie goes to the share that's further behind over all grades, and then to the first in the plan.
- The limit on bursts applies whatever put a share behind. It never leaves an inquiry unassigned,
  and returning buyers don't count toward it. If every eligible share is at the limit, the lead is
  dealt as if none were.
- A pace is never below the share's own percentage of the leads that it's eligible for. But where an
  area is sold above 100%, the other shares' floors can hold it below that.
- Floors apply to a lead if any of its eligible agents has an absence in the plan that has ended, so
  they last for the rest of the month. Returning buyers don't count toward them. A share that's at
  the limit on bursts is passed over even if it's overdue.
- An agent's eligible shares aren't each other's rivals. They divide the pace that one share of their
  joint size would have, and each has its own burst.
- A returning buyer stays with their agent in any area and any language. The lead counts toward the
  agent's cap, and toward their share if they have one that covers the area.
- An unassigned inquiry isn't offered again, and doesn't change who the buyer's agent is. Its reason
  is that of the agent who came closest, in the order language, away, off hours, at cap.
- Shifts and absences include their start and not their end. A shift whose `until` isn't after its
  `from` ends on the next day, so 00:00 to 00:00 is a whole day. Where a pause and an outage
  overlap, the time counts as a pause.
- Hours and caps go by the plan's clocks even when those change. A day of 23 or 25 hours has one cap,
  a skipped hour isn't worked, and a repeated one is worked twice. Absences go by the exact moment.
- A credit is the price times the shortfall, over what the share would have earned with no pause.
  Parts of a lead count, and it's rounded to the nearest cent, with a half going to the agent.
- Nothing carries over to the next month but the buyers' agents.
- A plan is refused if one neighborhood is sold above 100%, an agent has two shares of it, or it has
  a field or names an agent, a neighborhood or a time zone that isn't known.
- One bad inquiry fails the whole month. Inquiries with the same time are dealt in the order given.
- Languages match in any case, and whether an accented letter is one character or two. All other
  names have to match exactly, apart from plain spaces and tabs around a CSV cell. Otherwise a name
  that begins or ends with a space of any kind is refused.
