// Where to look next for an agent's opening. Availability only begins at a few kinds of moment, so
// the search can jump from one of those to the next.
import time
import zone
import ./agents { Agent }

// Returns the next moment at which an agent who isn't available `at` this one might be. That's the
// end of their absence, or else the start of a shift, midnight or a change of the clocks.
pub fn next_chance(agent: Agent, clocks: zone.Zone, at: Moment) -> Moment {
  if agent.away_until(at) is some(back) { return back }
  shown = at + 1s * clocks.offset_at(at).seconds
  midnight = shown.round_down(24h)
  chance = at + (agent.next_start(shown - midnight) - (shown - midnight))
  if clocks.next_change(at) is some(change) { min(chance, change) } else { chance }
}
