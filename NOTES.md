# Notes

## Open questions for the owner
None.

## Rules that must always hold
1. Each inquiry goes to exactly one agent or to the unassigned list, and it's unassigned only if
   nobody could take it within the plan's hours, however late in the month it comes.
2. A returning buyer stays with their agent while that agent is available.
3. Held or not, I'm never handed more leads in a day than my cap, whichever months they were asked
   in, nor any while I'm away or outside my hours, by the plan of the month in which the buyer asked.
4. I earn no entitlement, and so no credit, during a pause that I asked for.
5. Only a returning buyer, the limit on bursts, a floor or a kept place sends a lead past the
   eligible shares that are owed it. Each grade is ranked apart.
6. Agents who come back from an outage catch up gradually, and nobody is shut out. They don't take
   every lead, alone or between them. After a pause, nobody is shut out of the leads that no
   eligible share is owed.
7. I'm credited for what I paid for and didn't get, and never for more than I paid.
8. Unless an agent who could take a lead is back from an outage, or is back from a pause and no
   eligible share is owed it, only a returning buyer or a kept place keeps it from the one that
   ranks highest.
9. Covering the part that a paused agent gave up never puts me further back in line.
10. A held lead reaches me at the first moment that I can take it, and no buyer waits longer than the
    plan allows.
11. Each lead is listed in one month's report, and counts in no other month's statements.
12. Keeping a place for a better lead never leaves the poorer one unassigned.
13. A held lead stands, whatever next month's plan says.

## Other rules
- An agent's opening for an inquiry is the first moment, from its time on, when they're available. It
  has to be at most the hold's `hours` after the inquiry. An agent who's on a pause when the buyer
  asks has none, however soon it ends. A pause that starts later only puts the opening off, as an
  outage does.
- An opening may be after the month's end, where this plan's hours, absences and caps still apply.
  It's never beyond the year 9999, by the plan's clocks or in UTC. Nor is it on a day of the month
  before, if the clocks go back across the first midnight, since that day's caps aren't known.
- A lead belongs to the month in which the buyer asked. It's in that month's report, ranking,
  statements and `buyers`, even if it's handed over in the next.
- A returning buyer waits for their agent's opening, even if another agent is available sooner. Any
  other inquiry is held only if no share is eligible when the buyer asks. Then the eligible shares
  are those whose opening is at most `grace` hours after the soonest, of those that cover the area
  and speak the language. The lead is handed over at its own agent's opening.
- `hours` and `grace` count hours that really pass. A plan is refused unless both are whole numbers
  from 0 to 168.
- Who gets a lead, and when, is settled when the buyer asks and never reconsidered. From then it
  counts in the ranking, statements, bursts and floors, and its agent is the buyer's agent.
  Entitlement, and what a lead counts for during a pause, go by when the buyer asked.
- Caps go by the day of the handover. A held lead takes its place on that day ahead of later
  inquiries, and an agent who's at their cap may have an opening on a later day.
- The report's `held_over` has the agent and the moment of each handover after the month's end,
  whether or not the agent has a cap. In next month's plan, each takes a place in its agent's cap on
  its day by that plan's clocks, ahead of all that month's inquiries, and counts for nothing else.
  One that's from an earlier month, is a former agent's or is beyond the cap does no harm.
- If next month's plan has a held lead's agent away, off hours, gone or with a lower cap, the lead
  still fills that day's cap, and neither report flags it.
- The site pays for a shortfall that the agent's own hours, cap or languages caused. A share earns on
  every inquiry in its neighborhood outside a pause, even one that ends up unassigned.
- The site pays where overlapping neighborhoods are sold above 100% of an area. Each share earns its
  full percentage there, and what can't be delivered is credited, even if a small share gets nothing.
- The unsold part of a neighborhood is given away. An inquiry goes to an eligible agent even if all
  of them are ahead.
- A buyer's agent is the last who was given an inquiry of theirs, even one that reached a `Dealer`
  out of order.
- Each share is an account of its own. Being ahead in one neighborhood doesn't cost an agent leads
  or credit in another, and a lead in an overlap counts toward just one share, the highest ranked.
- Being ahead counts for the rest of the month.
- Each inquiry is a lead, so a buyer who asks ten times counts as ten.
- A share is *owed* a lead if it's behind on that grade, counting only this inquiry and those that
  went to an agent, returning buyers' included. Shares that are owed it rank first, the furthest
  behind by that count leading. Ties and the rest go by who's furthest behind on the grade counting
  unassigned inquiries too, then over all grades, and then by the plan's order. The same ranking
  picks which of an agent's shares a returning buyer's lead counts toward.
- A share *keeps its last place* from a lead if its agent's cap is at least 2 and has exactly one
  place left on the day of the handover, and it's a whole lead or more behind on a grade with more
  points. That counts unassigned inquiries too, and this inquiry adds nothing to another grade. Of
  the shares that remain after the limit on bursts and the floors, those that keep their last place
  are passed over, unless all of them do. They're still eligible, so no lead is held for that reason.
  A returning buyer can take the place, and so can another share of the same agent.
- While the agent of any share that covers an inquiry's area is on a pause, its lead counts for less
  in the ranking, by both counts and in ties. It counts as the percentages of the area's
  shares that aren't paused, added up, and never as more than one lead. Those include shares whose
  agents can't take it, as in an outage, so what they miss is still caught up. The same goes for a
  returning buyer's lead. It's one whole lead in statements, credits and daily caps, and toward the
  limit on bursts and the floors.
- The limit on bursts and the floors apply to a lead if one of its eligible agents is back from
  an outage, which ended after the month's first moment by the plan's clocks, and by that agent's
  opening. However short the outage was, that lasts for the rest of the month, and holds for all of
  the lead's eligible shares, whatever put them behind. An outage that lies wholly inside a pause
  counts like any other.
- They also apply, in just the same way, if an eligible agent is back from a pause in that sense and
  no eligible share is owed the lead. So after a pause an agent can still wait while rivals are owed
  the leads, and all month if the area is oversold.
- Any other lead neither adds to a share's burst nor wears it off. It adds nothing to a floor, but
  getting it still makes up for a lead that the share was short of its floor.
- The limit on bursts never leaves an inquiry unassigned, and returning buyers don't count toward it.
  If every eligible share is at the limit, it's passed, and the lead is dealt as if none were.
- A pace is never below the share's own percentage of the leads that it's eligible for. But where an
  area is sold above 100%, the other shares' floors can hold it below that.
- A share gets its floor even though that means larger credits for those who are catching up.
  Returning buyers don't count toward floors. A share that's at the limit on bursts is passed over
  even if it's overdue.
- An agent's eligible shares aren't each other's rivals. They divide the pace that one share of their
  joint size would have, and each has its own burst.
- A returning buyer stays with their agent in any area and any language. The lead counts toward the
  agent's cap, and toward their share if they have one that covers the area.
- A buyer whose agent is in `former_agents` is dealt as a new buyer, and is left out of the report's
  `buyers` unless they get a new agent this month. A name that's repeated there, or that no buyer
  has, does no harm. An agent who stays in the plan with no share still keeps their buyers.
- An unassigned inquiry isn't offered again, and doesn't change who the buyer's agent is. Its reason
  is that of the agent who came closest when the buyer asked, in the order language, away, off hours,
  at cap.
- Shifts and absences include their start and not their end. A shift whose `until` isn't after its
  `from` ends on the next day, so 00:00 to 00:00 is a whole day. Where a pause and an outage
  overlap, the time counts as a pause.
- Hours and caps go by the plan's clocks even when those change. A day of 23 or 25 hours has one cap,
  a skipped hour isn't worked, and a repeated one is worked twice. Absences go by the exact moment.
- A credit is the price times the shortfall, over what the share would have earned with no pause.
  Parts of a lead count, and it's rounded to the nearest cent, with a half going to the agent.
- Nothing carries over to the next month but the buyers' agents and `held_over`.
- A plan is refused if one neighborhood is sold above 100%, an agent has two shares of it, or it has
  a field or names an agent, a neighborhood or a time zone that isn't known.
- A plan is refused, with the name in the message, if that name is in both `agents` and
  `former_agents`, if a share belongs to a former agent, or if an agent in `buyers` or `held_over`
  is in neither list. That last message mentions `former_agents`.
- An inquiry is in the month if the plan's clocks show that month, even where UTC is outside the
  years 0 to 9999. If the clocks are outside them, it's in no plan's month.
- A message about a bad value in the plan names the agent, grade, neighborhood or buyer that it's
  under, by the first 100 bytes of the name.
- One bad inquiry fails the whole month. Inquiries with the same time are dealt in the order given.
- Languages match in any case, and whether an accented letter is one character or two. All other
  names have to match exactly, apart from plain spaces and tabs around a CSV cell. Otherwise a name
  that begins or ends with a space of any kind is refused.
