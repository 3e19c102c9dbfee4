# Notes

## Open questions about the spec
- **Is trouble on both sides of a gap one episode or two?** One, since no sample showed it ending.
  Only its recorded ticks count toward its length or can catch it.
- **Is the target for each kind of episode, or for all together?** For each rule, at that rule's
  worst start. Otherwise many long stops could hide that every descriptor spike is missed.
- **When has a cumulative counter caught an episode?** When its average rate between two
  consecutive looks breaks the rule, and the episode was recorded between them. A look that merely
  lands inside a burst sees only a total, so it catches nothing.
- **What is cheapest?** The fewest looks an hour. At the same period, fixed beats jittered.

## Rules that must always hold
1. A fixed schedule's worst case really is its worst: every starting offset on the grid is tried.
2. An episode counts once, however many looks catch it.
3. Nothing is called caught or missed on the strength of a moment that wasn't recorded.
4. The recommended schedule meets our target for every rule, and no cheaper one that was tested does.
5. Every episode that the recommended schedule can miss is shown to us.
6. Recording never disturbs the job, and never overwrites an earlier recording.
7. A sample is never filed under a tick at which it wasn't taken.
