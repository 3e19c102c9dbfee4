# Notes

## Rules that must always hold
1. A fixed schedule's worst case really is its worst: every starting offset on the grid is tried.
2. An episode counts once, however many looks catch it.
3. Nothing is called caught or missed on the strength of a moment that wasn't recorded.
4. The recommended schedule meets our target for every rule, and no cheaper one that was tested does.
5. Every episode that the recommended schedule can miss is shown to us.
6. Recording never disturbs the job, and never overwrites an earlier recording.
7. A sample is never filed under a tick at which it wasn't taken.
8. A load that stays on the safe side of a CPU limit above 0% makes no episode, if its totals lag by
   under 30ms and the recording has no gaps. That's so with a window or without, however large the job
   and however busy the machine. A limit of 0% is outside this rule.
9. Every reading that meets a rule is in one episode, or is dropped with one by `for`, or is counted
   as left out.
10. Every reading that meets the test in a bad window is in exactly one episode, unless `for` drops
    that episode, and no episode is without a bad window.
11. A look that lands in a dip never catches a share episode.
12. With `--now`, every episode that today's schedule can miss is shown.
13. No episode is called cured unless the recommended schedule catches it from every tested start.
14. `record` never takes a running job for one that has ended, however quickly it hands over.
15. When `record` ends normally, every tick that it lost is reported as a gap.

## Other rules that a user would notice
- A process joins the job if its parent is a member, or a member started its group or its session,
  even one that has since ended. It stays until it ends.
- A new member is taken not to have existed at the sample before. An outsider that moves to one of
  the job's groups joins within 100 sweeps.
- `record` refuses a thread's ID.
- The recorder leaves itself out, and stops when only zombies are left. If it can't be sure of that,
  as when process IDs wrap around during a sweep, it looks again at the next tick.
- A sweep that doesn't end in the first half of its tick is dropped, which leaves a gap.
- A recording lasts until `record` stopped, or until `--for` ran out if that's sooner. A tick that it
  still had time to sample when it stopped isn't part of it. A recording that's still growing, or that
  a kill or an error ended, lasts through its last sample.
- A recording is synced only when `record` ends. An earlier power cut can lose samples, or leave a
  damaged line, and then the file is refused until it's cut off before that line.
- Time before and after the recording, and a metric that couldn't be read, count as gaps do.
- Trouble on both sides of a gap is one episode. Only its recorded ticks count toward its length or
  can catch it, so two 1s stops with a gap between them meet `for 2s`.
- An episode's length is its recorded ticks times the spacing, so one sample counts as one tick.
- `in` matches a process that had the name at any time, or its first 15 bytes, which is all that the
  kernel keeps. Reports show a process's last name.
- A process's name in a rule can't have `over DURATION` or `…% of DURATION` anywhere in it, even
  with a share or a duration that no window could have. `hand over fist` and `50% of all` are names.
- A rule's durations are read to the microsecond, so a window that's shorter than that is refused.
- A window skips a gap of any length, so its readings can be far apart in time.
- A process is a zombie only once all its threads have ended. One that a debugger has stopped is
  stopped.
- For a rule with `<` or `<=`, what a process did between its last living sample and its first as a
  zombie is lost. Any other rule counts it.
- A rate needs two samples of the same process, and a slower sampler needs two looks at it. What a
  process did before the first look or after the last is lost.
- A rate goes by when that process was read, which in a large job is some time after its sample's.
  Recordings from before those times were kept go by the samples' own.
- The time of a read is usually known to 1ms, and at worst to 5ms, which counts toward rule 8's 30ms.
  If five tries can't do as well as that, the process's counters are unreadable in that sample.
- A counter catches an episode when its average between two consecutive looks meets the rule, and
  the episode was recorded between them, if only in a dip. A look that merely lands in a burst
  catches nothing.
- One high average catches every episode of its rule and process between those two looks.
- The kernel adds a reaped child's `read` and `written` to its parent's. They count as unreadable in
  that sample, so that the parent gets no false burst. One that reaps in every tick has no rate.
- The usual periods are rounded down to the recording's grid. One from `--every` or `--now` has to be
  on it, and no longer than the recording, even if there are no episodes.
- The period from `--now` is tried with jitter too, but only the fixed schedule is today's.
- The target is for each rule by itself, at that rule's worst start.
- The cheapest schedule has the fewest looks an hour. At the same period, fixed beats jittered.
- If no schedule meets the target, the misses of the most frequent one are shown, or with `--now`,
  today's.
- A recording's incomplete last line is left out with a warning. Any other damage is an error.
