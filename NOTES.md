# Notes

## Open questions for the owner
1. **Should the site pay for a shortfall that the agent's own hours, cap or languages caused?** The
   spec excuses only a requested pause, so a share earns on every other inquiry in its neighborhood,
   even one that ends up unassigned. An agent with short hours or a low cap can be owed most of the
   price back.
2. **Who pays when overlapping neighborhoods add up to more than 100% of an area?** The site does.
   Each share earns its full percentage there, and what can't be delivered is credited.
3. **Should the unsold part of a neighborhood be given away?** It is. An inquiry goes to an eligible
   agent even if all of them are ahead, so that no buyer is left waiting.
4. **Does a buyer go back to their first agent after another has stood in?** No. A buyer's agent is
   the one who got their latest assigned inquiry.

## Rules that must always hold
1. Each inquiry goes to exactly one agent or to the unassigned list, and it's unassigned only if
   nobody could take it.
2. A returning buyer stays with their agent while that agent is available.
3. I never get more leads in a day than my cap, and none while I'm away or outside my hours.
4. I earn no entitlement, and so no credit, during a pause that I asked for.
5. A lead goes to the eligible agent who is furthest behind on leads of that grade, so nobody is
   left with only the poor ones.
6. An agent who comes back from an absence catches up gradually, and doesn't take every lead.
7. I'm credited for what I paid for and didn't get, and never for more than I paid.
