# Reviews

## 2027-01-09, at 4f5403f
One bug, and five gaps for the owner to decide on.

### Bug: a large job on a busy machine gets CPU episodes that never happened
On four cores, with `over: cpu > 100% in sh` in the file `rules`:

    setsid bash -c 'for i in $(seq 3000); do sleep 28 & done
                    timeout 24 sh -c "while :; do :; done" & wait' &
    job=$!; sleep 4
    # Other work, outside the job, keeps the machine busy for two seconds in every four.
    (for round in 1 2 3 4; do
       sleep 2; for i in $(seq 8); do timeout 2 sh -c 'while :; do :; done' & done; wait
     done) &
    tmp/main record $(pgrep -s $job -x sh) -o tmp/alone --every 1s --for 15s &
    tmp/main record $job -o tmp/whole --every 1s --for 15s; wait
    tmp/main episodes tmp/whole rules

Run it as a script, so that `$!` is the job.
- **Right answer:** `over: 0 episodes`. One thread can't use more than one core, and by rule 8 in
  NOTES.md a load on the safe side of the limit makes no episode in a recording without gaps. The
  kernel's lag isn't to blame, since `tmp/alone`, of the same process over the same seconds, had none.
- **What it did:** `It has no gaps`, and then 4, 1 and 3 episodes in three runs, with no warning.
  `replay` recommended a schedule on the strength of them. With 500 processes at the default 100ms,
  one run in five had an episode.
- README.md did say that a slow sweep skews a rate, but rule 8 makes no exception for that.

### Gaps for the owner to decide on
Each follows from README.md or NOTES.md, but could mislead an operator.
1. **A worker that detaches itself is missed, even if the job was started with `setsid`.** In
   `setsid sh -c 'sleep .55; setsid -f ./worker; sleep 2.5'` the worker was never recorded. Nor was a
   daemon (fork, setsid, fork) that held 300 descriptors for 1.5s, so `fds > 200` gave `0 episodes`.
   `record` gave no warning, and README.md reads as if `setsid` were enough.
2. **A job of short-lived processes looks idle.** A shell ran 60 children in turn, each spinning for
   80ms. That's about five seconds of a full core, and `cpu > 50%` gave a bare `0 episodes`. Nothing
   counts the processes that were seen too briefly to have a rate.
3. **A gap of any length joins two episodes.** A worker that was seen stopped for one 1s tick, and for
   another an hour later, with a gap between, is one `2s+` episode, and meets `for 2s`.
4. **`in` can't tell long names apart.** `in settlement-worker-a` gave an episode of
   `settlement-worker-b`, shown as `settlement-work`, and didn't say that the name had been cut.
5. **Counter rules take much memory on a wide job.** A 10 MB recording of 500 mostly idle processes,
   for eight hours at 100ms, took 3.2 GB (and 10s) to replay with three counter rules.

### What else was tried, with nothing wrong
- 4,000 random recordings against a model written for this review, with gaps, late samples, unreadable
  values, windows, `for` and `--now`, and no jitter. The counts, recommendation, exit code, line about
  today and rows of misses all agreed, including `Cured` and 376 second tables.
- The edges of `--now`, `--target`, `--jitter` and `--seed`, and rules with huge numbers, a byte order
  mark or CRLF.
- Recordings with no sample or one, cut short, doubled or piped in, and a report sent to a full disk.
- `record` under `nohup` and sent SIGHUP, to a dangling link, of a process with three busy threads, and
  of one whose names had parentheses, a newline, an escape and bytes that aren't UTF-8.
- Whole nights with 288,000 short-lived processes, or with a twentieth of the ticks lost. Each replayed
  in under two seconds with `--now`, and so did the first with `--all-misses`.
