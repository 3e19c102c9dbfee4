# Notes

## Rules that must always hold
1. A fixed schedule's worst case really is its worst: every starting offset on the grid is tried.
2. An episode counts once, however many looks catch it.
3. Nothing is called caught or missed on the strength of a moment that wasn't recorded.
4. The recommended schedule meets our target for every rule, and no cheaper one that was tested does.
5. Every episode that the recommended schedule can miss is shown to us, and with `--now`, so is every
   one that today's can.
6. Recording never disturbs the job, and never overwrites an earlier recording.
7. A sample is never filed under a tick at which it wasn't taken.
8. A load that stays on the safe side of a CPU limit above 0% makes no episode, if its totals lag by
   under 30ms and the recording has no gaps. That's so with a window or without, however large the job
   and however busy the machine. A limit of 0% is outside this rule.
9. Every reading that meets a rule is in exactly one episode, or is dropped with one by `for`, or is
   counted as left out. One that's in a bad window is never left out, and every episode of a rule with
   a window has a bad one.
10. A look that lands in a dip never catches a share episode.
11. No episode is called cured unless the recommended schedule catches it from every tested start.
12. `record` never takes a running job for one that has ended, however quickly it hands over.
13. When `record` ends normally, every tick that it lost is reported as a gap.

## Other rules that a user would notice
### Recording
- A process joins the job if its parent is a member, or a member started its group or its session,
  even one that has since ended. It's taken not to have existed at the sample before, and stays until
  it ends. An outsider that moves to one of the job's groups joins within 100 sweeps.
- `record` refuses a thread's ID.
- The recorder leaves itself out, and stops when only zombies are left. If it can't be sure of that,
  as when process IDs wrap around during a sweep, it looks again at the next tick.
- A process is a zombie only once all its threads have ended. One that a debugger has stopped is
  stopped.
- A sweep that doesn't end in the first half of its tick is dropped, which leaves a gap.
- The time of a read is usually known to 1ms, and at worst to 5ms, which counts toward rule 8's 30ms.
  If five tries can't do as well as that, the process's counters are unreadable in that sample.
- A recording lasts until `record` stopped, or until `--for` ran out if that's sooner. A tick that it
  still had time to sample when it stopped isn't part of it. A recording that's still growing, or that
  a kill or an error ended, lasts through its last sample.
- A recording is synced only when `record` ends, so an earlier power cut can lose samples or damage a
  line. An incomplete last line is left out with a warning. After any other damage, the file is refused
  until it's cut off before that line.

### Rules and episodes
- `in` matches a process that had the name at any time. Reports show a process's last name.
- A process's name in a rule can't have `over DURATION` or `…% of DURATION` anywhere in it, even
  with a share or a duration that no window could have. `hand over fist` and `50% of all` are names.
- A rule's durations are read to the microsecond, so a window that's shorter than that is refused.
- Time before and after the recording, and a metric that couldn't be read, count as gaps do.
- An episode's length is its recorded ticks times the spacing, and only those can catch it. So one
  sample counts as one tick, and two 1s stops with a gap between them meet `for 2s`.
- What a counter did before its process's first sample or after its last is lost, and for a slower
  sampler that goes by the looks. For a rule with `<` or `<=`, the last is the one before it's a zombie.
- Where a recording doesn't say when a process was read, its rate goes by the sample's own time.

### Replaying
- One high average of a counter catches every episode of its rule and process that was recorded between
  those two looks, if only in a dip. A look that merely lands in a burst catches nothing.
- The usual periods are rounded down to the recording's grid. One from `--every` or `--now` has to be
  on it, and no longer than the recording, even if there are no episodes. Today's is tried with jitter
  too, like any other.
- If no schedule meets the target, the misses of the most frequent one are shown, or with `--now`,
  today's.
