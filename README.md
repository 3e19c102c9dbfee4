# How Often Should We Look

`how-often` records a Linux job's processes from /proc in fine detail, and finds the episodes of
trouble that you define. It then replays slower sampling schedules, recommends the cheapest that
meets your detection target, and shows the episodes that it would still miss.

## Try it
This records a demo job for about 25 seconds.

    stet build -o tmp/how-often
    demo/job.sh & tmp/how-often record $! -o tmp/demo.jsonl
    tmp/how-often episodes tmp/demo.jsonl demo/rules
    tmp/how-often replay tmp/demo.jsonl demo/rules --target 80

The last command prints a report like this one, which is shortened:

    Episodes caught from the worst / average / best start:
    Every  Jitter  Looks/h  Starts    spike (5)    stuck (5)  Meets 80%
    500ms    none     7200       5  4 / 4.6 / 5  5 / 5.0 / 5        yes
       1s    none     3600      10  3 / 4.1 / 5  5 / 5.0 / 5         no
       1s   500ms     3600     200  2 / 4.0 / 5  5 / 5.0 / 5         no
      20s    none      180     200  0 / 0.3 / 1  0 / 0.6 / 2         no

    Recommended: look every 500ms without jitter (7200 looks an hour).

    Still missed when looking every 500ms without jitter, out of 5 starts:
    Rule   Process    PID  First seen                Length  Missed  Unknown  At worst start
    spike  sleep    11667  2027-01-08T22:18:10.179Z   300ms       2        0  missed

## Recording
`record PID... -o FILE` follows those processes and their descendants until they end, until `--for`
runs out, or until Ctrl-C. It samples every 100ms, or as `--every` says, down to 1ms. A tick that it
can't sample in time is a *gap*. Run it as the job's user or as root, or some metrics can't be read.

The file is lines of JSON (src/samples.stet). It can be read while it grows, and after a kill.

## Rules
A rules file has one rule to a line, `NAME: TEST [for DURATION] [in PROCESS]`, and lines of comment
that start with `#`. An *episode* is one spell in which one process meets one rule's test. `for`
leaves out shorter ones, and `in` keeps to the processes with that name.

    spike: fds > 200
    stuck: state is stopped for 2s in worker
    paging: faults > 0/s

| Metric | Example | |
|-|-|-|
| state | `state is disk-wait` | or running, sleeping, stopped or zombie |
| fds, threads | `fds >= 1000` | the comparisons are `>`, `>=`, `<` and `<=` |
| memory | `memory > 2G` | resident bytes, where K, M and G are powers of 1,024 |
| cpu | `cpu > 80%` | a counter, as a share of one core |
| faults | `faults > 10/m` | a counter of major page faults, for each `/s`, `/m` or `/h` |
| read, written | `written > 50M/s` | counters of bytes, including those to pipes and sockets |

A look catches a state, fds, threads or memory episode by landing in it. A cumulative counter keeps
what happened between looks, so its episode is caught if the *average* between two consecutive looks
meets the test. A slow schedule can therefore catch every `faults > 0/s` in a long-lived process,
and yet lose a short `cpu > 80%` in the average.

## Replaying
`replay` tries the recording's own spacing, and the usual periods up to 5 minutes that fit in the
recording. To choose the periods, repeat `--every`.
- A fixed schedule is judged at every starting offset on the recording's grid.
- With jitter, each look is delayed at random by up to `--jitter` percent of the period (50). That's
  run from every offset, and at least 200 times, so its worst case is only the worst that was seen.
- `--target` (95) is the percentage of *each* rule's episodes to catch from the worst start.
- `--all-misses` lists what every schedule misses, and not just the recommended one.

No claim is made about events shorter than the recording's spacing, or inside its gaps. Where the
answer depends on such a moment, it's *unknown*, which never counts as caught.

The exit code is 0 for success, 1 if nothing could be recommended or recorded, 2 for bad input, and
3 if the output or the recording was cut short by an error.

On four cores, recording 500 processes at 100ms took 8% of one. Eight hours of 20 busy processes
made a 190 MB file, and replaying its 57,000 episodes took 17 seconds.

## What's proved, and what's tested
Proved:
- A fixed schedule gets a score for every offset, and the worst is the least of them. No score is
  more than the number of episodes.
- A fixed schedule catches a state, fds, threads or memory episode if and only if it looks at a tick
  where that was seen. It isn't said to miss one if it looks where that may have been going on.
- Once each sample is marked as trouble, clear or unknown, grouping the marks into episodes loses no
  tick of trouble and makes none up.
- Given the scores, the recommended schedule meets the target for every rule from every start, and
  no slower one does. If none is recommended, none meets the target.
- An episode that's left off a schedule's list of misses is caught from every tested start.
- A sweep is written only after a check that it began and ended in one tick.
- The program starts and signals no process, and changes files only by creating and adding to a new one.

Only tested:
- Marking the samples, where episodes begin and end, how far they reach into gaps, and what counters
  and jittered schedules catch. These are compared with a model that lists every look.
- Reading /proc and following the job, on a fake /proc and on a real job.
- Reading rules and recordings, `for` and `in`, and printing the reports.
