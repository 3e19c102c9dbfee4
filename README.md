# How Often Should We Look

If you check a batch job once a minute, brief trouble can come and go between two looks. `how-often`
tells you how often you'd have to look to catch it. It records a Linux job's processes in fine detail,
and finds each *episode* of the trouble that you define, such as a spike in open files or a stopped
worker. It then replays slower schedules over that recording, recommends the cheapest one that catches
enough of the episodes, and shows you those that it would still miss.

## Try it
Run these commands from this folder, at a terminal or in a script. They build the program, record a
demo job for about 25 seconds, list its episodes, and find a schedule that catches 80% of them.

    stet build -o tmp/how-often
    setsid -w demo/job.sh &
    sleep 0.2
    tmp/how-often record $! -o tmp/demo.jsonl
    tmp/how-often episodes tmp/demo.jsonl demo/rules
    tmp/how-often replay tmp/demo.jsonl demo/rules --target 80

`setsid` gives the job a session of its own, which helps `record` to find its workers. At a terminal
it needs `-w`, or `$!` names a process that has already ended. The pause lets it take effect before
`record` looks. A recording is never overwritten, so remove tmp/demo.jsonl before you try again.

The file demo/rules says what counts as trouble:

    spike: fds > 200
    stuck: state is stopped

The last command prints a report like this one, which is shortened:

    Episodes caught from the worst / average / best start:
    Every  Jitter  Looks/h  Starts    spike (5)    stuck (5)  Meets 80%
    500ms    none     7200       5  4 / 4.6 / 5  5 / 5.0 / 5        yes
       1s    none     3600      10  3 / 4.1 / 5  5 / 5.0 / 5         no
       1s   500ms     3600     200  2 / 4.0 / 5  5 / 5.0 / 5         no
      20s    none      180     200  0 / 0.3 / 1  0 / 0.6 / 2         no

    Recommended: look every 500ms without jitter (7200 looks an hour).

    Still missed when looking every 500ms without jitter, out of 5 starts:
    Rule   Process    PID  First seen                Length  Missed  Unknown  At worst start
    spike  sleep    11667  2027-01-08T22:18:10.179Z   300ms       2        0  missed

Each row of the first table is a schedule. What it catches depends on when it happens to start, so it's
tried from every start, and judged by the worst. Here, looking once a second can catch as few as 3 of
the 5 spikes, while looking every 500ms always catches at least 4. The second table shows the spike
that can still slip past, which it does from 2 of the 5 starts.

To study a job of your own, start it in the same way, and write your own [rules](#rules). If you already
check it on a schedule, add that to `replay`, as in `--now 1m`, to see what you're missing today.

## How far to trust it
It's proved that each spell of trouble in the recording counts as one episode, unless your rule leaves
it out. It's proved that the recommended schedule is the cheapest tested one that meets your target, and
that every episode which it can miss gets a row in the report. It's also proved that the program starts
and signals no process, and changes no file but its own new recording.

Reading /proc, following the job, reading your rules, telling whether a state or a level meets one, and
printing the answers are only tested. [The full list](#whats-proved-and-whats-only-tested) is below.

## Limits
- Nothing is known of events that are shorter than the recording's spacing, or inside its gaps.
- A worker that detaches itself, as `setsid -f` or a daemon does, is missed with no warning.
- A process that's too brief to have a rate, which takes two samples, looks idle to counter rules.
- `read` and `written` miss most network traffic, and files that are mapped into memory.
- `read` and `written` are unreadable in a sample in which a process has reaped a child, since the
  kernel adds the child's totals to its own. So one that runs commands can lose its own flood.
- `state` is that of a process's first living thread, and not of the rest.
- Gaps can make false CPU episodes at a fine spacing, and a gap of any length joins two episodes.
- `in` goes by a name's first 15 bytes, which is all that the kernel keeps. It can also match a script's
  command that was sampled before its exec, while it still had the script's name.
- A process that's exiting, but isn't yet a zombie, can briefly meet a `memory <` or `fds <` rule. At
  100ms, 4 of 10 workers of 2 GB met `memory < 1M`, and none did with `for 300ms`.
- A job that pipes its own recorder into `tee` keeps it running until `--for` runs out.
- Telling that a job has ended is less sure where /proc/loadavg is hidden.
- Counter rules on a wide job take gigabytes of memory, and a night of flickering episodes takes over
  a minute to replay.

## Recording
`record PID... -o FILE` follows those processes and their descendants until they end, until `--for`
runs out, or until Ctrl-C. It samples every 100ms, or as `--every` says, down to 1ms. A tick that it
can't sample in time is a *gap*, even at the very end. Run it as the job's user or as root, or some
metrics can't be read.

Start the job with `setsid -w` if you can. Unless it has a process group or a session of its own, a
worker whose parent ends at once, as in `(worker &)`, isn't found. So before it samples, `record`
warns about each named process whose group and session are both led by no named process.

The file is lines of JSON, as src/samples.stet describes. It can be read while it grows, and after a kill.

## Rules
A rules file has one rule to a line, `NAME: TEST [WINDOW] [for DURATION] [in PROCESS]`, and lines of
comment that start with `#`. An *episode* is one spell in which one process meets one rule's test.
`for` leaves out shorter ones, and `in` keeps to the processes with that name.

    spike: fds > 200
    stuck: state is stopped for 2s in worker
    paging: faults > 0/s

| Metric | Example | Notes |
|-|-|-|
| state | `state is disk-wait` | or running, sleeping, stopped or zombie |
| fds, threads | `fds >= 1000` | the comparisons are `>`, `>=`, `<` and `<=` |
| memory | `memory > 2G` | resident bytes, where K, M and G are powers of 1,024 |
| cpu | `cpu > 80%` | a counter, as a share of one core |
| faults | `faults > 10/m` | a counter of major page faults, for each `/s`, `/m` or `/h` |
| read, written | `written > 50M/s` | counters of the bytes in `read` and `write` calls |

`read` and `written` are the kernel's totals, `rchar` and `wchar` in /proc/PID/io.
- They count the bytes that pass through `read`, `write`, their variants such as `pread` and `writev`,
  and `sendfile`. That's on any file, pipe, terminal or socket, whether or not a disk is touched.
- They miss `send`, `recv` and their variants such as `sendto` and `recvmsg`, which are the usual calls
  for a socket. They also miss files that are mapped into memory (`mmap`), `splice` and io_uring.

So a flood on a socket or to a mapped file can give `0 episodes`, with no note.

A look catches a state, fds, threads or memory episode by landing in it. A cumulative counter keeps
what happened between looks, so its episode is caught if the *average* between two consecutive looks
meets the test. A slow schedule can therefore catch every `faults > 0/s` in a long-lived process,
and yet lose a short `cpu > 80%` in the average.

For a rule with `<` or `<=`, a process has ended at the first sample that shows it as a *zombie*, which
has finished but hasn't been reaped. So it isn't taken to be idle, or short of descriptors or memory.
That goes for windows, the counts on the rule's line and replaying too. It still matches `in`.

If a rule tests for running, sleeping or disk-wait, which differ from thread to thread, its line counts
the processes that it covers that were ever recorded with more than one thread, as in
`(only one thread was watched in 2 processes)`.

### Windows
    flood: written > 10M/s over 1s for 5s
    slow: state is disk-wait 30% of 5s in saver

**Use a window when trouble flickers,** as a flood that's written in chunks does, or a slow disk. It
joins the flickers into one episode, and leaves out a lone blip, such as a logger's flush. Make it long
enough to hold several flickers. **Use `for` when trouble is steady,** and only matters if it lasts,
as with a stopped worker. `for` joins nothing, so by itself it drops every piece of a flickering flood.
Use both for flickering trouble that has to last. The window comes first, and `for` then drops the
short episodes that it made.

A *reading* is a tick at which a process has a value for the metric, or for a counter, a rate. A
*window* is any run of as many consecutive readings of one process as the duration has ticks, rounded
up. It skips any number of ticks without a reading, and a process with too few readings has no episodes.
- `SHARE% of DURATION` is for state, fds, threads and memory. A window is *bad* if at least that share
  of its readings meet the test. The share is a whole number from 1 to 100.
- `over DURATION` is for cpu, faults, read and written. A window is bad if its total growth, over its
  total time, meets the test. For a `cpu` limit above 0%, the time used also has to be 30ms or more
  from what the limit allows.
- Bad windows that overlap, or have no reading between them, give one episode, from their first reading
  that meets the test through their last. Its other readings are *dips*.
- `Length` and `for` count the dips. The tables gain a column, `Met`, which doesn't.
- A reading that meets the test, but is in no episode even before `for` is applied, is counted on the
  rule's line, as in `(4 readings left out by the window)`.

A slower sampler has no window. A look in a dip doesn't catch a share episode, and an `over` episode
is caught by the average between two looks, as any counter's is.

### CPU episodes
The kernel's CPU total can lag, so swings of under 30ms are ignored, at any spacing. A `cpu` rule with
no window keeps a *balance* for each process. A tick that has a rate adds the CPU time used, less what
the limit allows in the time that elapsed. For `<` and `<=` it subtracts that. Other ticks add nothing.
- There's an episode once the balance is 30ms or more above its lowest since the last one was over.
- It's over once the balance is 30ms or more below its highest in that episode, or when the process
  or the recording ends.
- Its ticks are those with a rate from just after that low through that high, dips included. Of equal
  lows the last counts, and of equal highs the first.
- A tick whose own rate meets the test, but which is in no episode even before `for` is applied, is
  counted on the rule's line, as in `(2 readings left out as too near the limit)`.

So `cpu > 95%` needs 600ms of one full core, `cpu < 5%` needs 600ms of idleness, and a load that's
exactly at a limit makes no episode, even for `>=`. A limit of 0% has no balance, and judges each tick
by itself. A slower schedule's averages are taken at face value.

## Replaying
`replay` tries the recording's own spacing, and the usual periods up to 5 minutes that fit in the
recording. To choose the periods, repeat `--every`.
- A fixed schedule is judged at every starting offset on the recording's grid.
- With jitter, each look is delayed at random by up to `--jitter` percent of the period (50). That's
  run from every offset, and at least 200 times, so its worst case is only the worst that was seen.
- `--target` (95) is the percentage of *each* rule's episodes to catch from the worst start.
- The cheapest schedule has the fewest looks an hour. At the same period, fixed beats jittered.
- `--all-misses` lists what every schedule misses, and not just the recommended one.
- `--now PERIOD` names the fixed schedule that you use today, to show what a change would cure.

Where an answer depends on a moment that wasn't recorded, it's *unknown*, which never counts as caught.

### What today's schedule misses
    tmp/how-often replay tmp/demo.jsonl demo/rules --target 80 --now 5s

The period is tried along with the others, and can be recommended like any of them. The report says
whether it meets the target, and lists its misses in place of the usual ones. This is shortened too:

    Recommended: look every 500ms without jitter (7200 looks an hour).
    Today's schedule, every 5s without jitter, doesn't meet the target.

    Still missed when looking every 5s without jitter, out of 50 starts:
    Rule   Process   PID  First seen                Length  Missed  Unknown  At worst start  Cured
    spike  sleep    4154  2027-01-09T08:33:59.859Z   300ms      47        0  missed          no
    spike  sleep    4158  2027-01-09T08:34:03.459Z    1.5s      35        0  missed          yes

- `Cured` is `yes` if the recommended schedule catches the episode from every tested start, `no` if it
  doesn't, and `-` if nothing is recommended. For a jittered one, another run could do worse.
- If the recommended schedule can miss episodes that today's always catches, a second table lists them.
- `--all-misses` lists each schedule's misses once, and only today's have the new column.
- The exit code is 0 if there's a recommendation, even if today's schedule falls short.

## Exit codes
The exit code is 0 for success, 1 if nothing could be recommended or recorded, 2 for bad input, and
3 if the output or the recording was cut short by an error.

## What's proved, and what's only tested
The proofs cover runs that finish. They don't rule out a panic, or running out of memory.

They're about the answers that are worked out. **How those are printed is only tested:** the wording,
the layout, each number and time, and the exit code. So is all of the list that `episodes` prints.

### Making a recording
These things are proved:
- Each sample comes from one *sweep*, or pass over /proc, that began and ended in the same tick. It's
  given the time at which that sweep began, and no tick gets two samples.
- The program starts and signals no process, and changes files only by creating, adding to and syncing
  a new one. Unless it's killed, it syncs the file after its last write, even if an error ends the
  recording.
- Unless an error or a kill ends it, the recorder counts every tick that it was too late to sample, up
  to `--for`, and the last line that it writes is for the last tick that it counted. A recording's
  gaps are just its ticks that have no sample. That no extra tick is counted, and that the last line
  is read back, are only tested.
- The job begins with just the processes that you named, and each is one that /proc lists.

Reading /proc, following the job and telling when it has ended are only tested. That's done on real
jobs, and on a fake /proc where IDs are reused, and processes come and go in the middle of a sweep.
It's also only tested that every sweep which is on time is written, and that the file has the values
that it found. So are what's left after a signal, a full disk or a power cut, and the warning about
workers that can be missed.

### Finding episodes
Given each process's recorded values, these things are proved:
- A tick stands for the sample that was taken in it. A gap, an unreadable value and growth across a
  gap are unknown. A rate is the growth over the time between the two reads of that process, as the
  recording gives it, and is compared exactly.
- For a rule with `<` or `<=`, a process's values and its life end at the first sample that shows it
  as a zombie, and no other rule loses any values. What follows is about those that are left.
- One spell of trouble is one episode, which reaches each way until a sample shows that it has ended.
  No tick of a process is in two of a rule's episodes, none is made up, and none is lost unless `for`
  or `in` leaves it out. If the rule has a window or a CPU balance, that says which ticks are trouble.
- The bad windows are just those described above, and each stretch of them is one episode, from its
  first reading that meets the test through its last. So every reading that meets the test in a bad
  window is in exactly one episode, unless `for` drops it, and every episode has such a reading.
- Given a CPU balance, each big enough rise is one episode, from its low through its high, as
  described above. That the right balance is used, and that 30ms is big enough, are only tested.
- A load that stays on the safe side of a CPU limit above 0% makes no episode, with any window or
  none. That's if the process has no gap or unreadable total, and its totals never go down, and each
  is under 30ms behind what it had used at the time that's recorded for its read, and never ahead.
  That those times are right to a few milliseconds, however slow the sweep, is only tested.
- A reading that meets a rule is in one episode, or is dropped with one by `for`, or else is in the
  rule's count of those left out, which has no others.

Reading the rules and the recorded values is only tested. So are whether a state or a level meets a
rule, which names `in` matches, the lengths that `for` and `Met` go by, and the count of processes with
several threads.

### Judging schedules
These things are proved:
- A schedule catches a state, fds, threads or memory episode if and only if it looks at a reading of
  it that meets the test, so never by a look in a dip.
- It catches a counter's episode if and only if two consecutive looks both find the process in the
  recording, have some of the episode between them, and give an average that meets the test.
- An episode isn't judged missed if the answer depends on an unknown moment inside it or next to it.
  Adding up the `Missed` and `Unknown` columns is only tested.
- A schedule is judged by how many of each rule's episodes it catches from each start. A fixed one is
  judged at every offset, and none does worse than its worst case.
- The recommended schedule meets your target for every rule from every tested start, and no slower one
  that was tested does. Fixed wins a tie. If none is recommended, either none meets the target or no
  rule has any episodes.
- The report has a row for every episode that the recommended schedule can fail to catch from a tested
  start. It's in that schedule's table, or with `--now`, it may be in today's.
- Today's schedule is the fixed one with the period from `--now`, and its table has a row for every
  episode that some start doesn't catch. `Cured` is `yes` if and only if the recommended schedule
  catches that episode from every tested start.

It's only tested which periods are tried, and for jitter, how long its delays can be, that they vary,
and how many runs it gets. So are the "sure choice" beside a jittered recommendation, the line on
whether today's schedule meets the target, and that the second table repeats none of today's rows.

Finding and replaying are also compared with a slow model (src/model.tests), as far as the printed
tables. It draws several processes and rules, with windows, gaps, late samples, slow sweeps,
zombies and reused IDs.

## How long it takes
These were measured on four cores.
- Recording 500 processes at 100ms took 10% of one core. Every process on the machine adds a little to
  each sweep, so 1ms is too fine where there are several hundred.
- Eight hours of 20 busy processes made a 190 MB file, and replaying its 57,000 episodes took 17
  seconds. In a large job, the file also says how late each busy process was read. With that on every
  reading, the same night took 70% longer to replay.
- A finer grid has more starts to try, so at 1ms, 2,400 episodes took 22 seconds, and 36,000 take minutes.
- An hour's window finds a night's episodes as quickly as a second's. Its episodes can be far longer,
  which added three seconds to the replay in the worst case that we tried.
- With no window, a night of 20 flickering workers had 923,000 episodes, and took 73 seconds to replay.
- Replaying a night of 500 mostly idle processes with three counter rules took 3.2 GB and 10 seconds.

## Working on it
`stet prove` proves the claims, and `stet test --scripts` runs the tests. NOTES.md has the rules that
must always hold, and the smaller ones that this page leaves out.

Each module's own tests are beside it. Those in src/end_to_end/ run the whole program on a simulated
machine, with a file for each subject, and the scripts in test/ run the built program on real jobs and
whole nights. To give a test a small recording, draw it as src/sketches.tests explains.
