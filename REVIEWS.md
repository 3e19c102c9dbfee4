# Reviews
The first review's bug, and the second's three bugs and its gap 2, have since been dealt with. The
other gaps are still open.

## 2027-01-09, at 4f5403f
One bug, and five gaps for the owner to decide on.

### Bug: a large job on a busy machine gets CPU episodes that never happened
On four cores, with `over: cpu > 100% in sh` in the file `rules`:

    setsid bash -c 'for i in $(seq 3000); do sleep 28 & done
                    timeout 24 sh -c "while :; do :; done" & wait' &
    job=$!; sleep 4
    # Other work, outside the job, keeps the machine busy for two seconds in every four.
    (for round in 1 2 3 4; do
       sleep 2; for i in $(seq 8); do timeout 2 sh -c 'while :; do :; done' & done; wait
     done) &
    tmp/main record $(pgrep -s $job -x sh) -o tmp/alone --every 1s --for 15s &
    tmp/main record $job -o tmp/whole --every 1s --for 15s; wait
    tmp/main episodes tmp/whole rules

Run it as a script, so that `$!` is the job.
- **Right answer:** `over: 0 episodes`. One thread can't use more than one core, and by rule 8 in
  NOTES.md a load on the safe side of the limit makes no episode in a recording without gaps. The
  kernel's lag isn't to blame, since `tmp/alone`, of the same process over the same seconds, had none.
- **What it did:** `It has no gaps`, and then 4, 1 and 3 episodes in three runs, with no warning.
  `replay` recommended a schedule on the strength of them. With 500 processes at the default 100ms,
  one run in five had an episode.
- README.md did say that a slow sweep skews a rate, but rule 8 makes no exception for that.

### Gaps for the owner to decide on
Each follows from README.md or NOTES.md, but could mislead an operator.
1. **A worker that detaches itself is missed, even if the job was started with `setsid`.** In
   `setsid sh -c 'sleep .55; setsid -f ./worker; sleep 2.5'` the worker was never recorded. Nor was a
   daemon (fork, setsid, fork) that held 300 descriptors for 1.5s, so `fds > 200` gave `0 episodes`.
   `record` gave no warning, and README.md reads as if `setsid` were enough.
2. **A job of short-lived processes looks idle.** A shell ran 60 children in turn, each spinning for
   80ms. That's about five seconds of a full core, and `cpu > 50%` gave a bare `0 episodes`. Nothing
   counts the processes that were seen too briefly to have a rate.
3. **A gap of any length joins two episodes.** A worker that was seen stopped for one 1s tick, and for
   another an hour later, with a gap between, is one `2s+` episode, and meets `for 2s`.
4. **`in` can't tell long names apart.** `in settlement-worker-a` gave an episode of
   `settlement-worker-b`, shown as `settlement-work`, and didn't say that the name had been cut.
5. **Counter rules take much memory on a wide job.** A 10 MB recording of 500 mostly idle processes,
   for eight hours at 100ms, took 3.2 GB (and 10s) to replay with three counter rules.

### What else was tried, with nothing wrong
- 4,000 random recordings against a model written for this review, with gaps, late samples, unreadable
  values, windows, `for` and `--now`, and no jitter. The counts, recommendation, exit code, line about
  today and rows of misses all agreed, including `Cured` and 376 second tables.
- The edges of `--now`, `--target`, `--jitter` and `--seed`, and rules with huge numbers, a byte order
  mark or CRLF.
- Recordings with no sample or one, cut short, doubled or piped in, and a report sent to a full disk.
- `record` under `nohup` and sent SIGHUP, to a dangling link, of a process with three busy threads, and
  of one whose names had parentheses, a newline, an escape and bytes that aren't UTF-8.
- Whole nights with 288,000 short-lived processes, or with a twentieth of the ticks lost. Each replayed
  in under two seconds with `--now`, and so did the first with `--all-misses`.

## 2027-01-09, second review, at cbe4c92
Three more bugs, worst first, and seven more gaps. The first review's findings weren't tried again.
Run the commands as a script, so that `$!` is the job.

### Bug 1: `read` and `written` miss a flood on a socket that uses `send` and `recv`
With `out: written > 1M/s` and `in: read > 1M/s` in the file `rules`:

    cat > flood.py <<'END'
    import socket, time
    server = socket.create_server(("127.0.0.1", 0))
    out = socket.create_connection(server.getsockname()); into, _ = server.accept()
    time.sleep(1); end = time.time() + 2; total = 0
    while time.time() < end: out.sendall(bytes(16384)); total += len(into.recv(1 << 20))
    print(total >> 20, "MB"); time.sleep(1)
    END
    setsid python3 flood.py & sleep .5
    tmp/main record $! -o tmp/net
    tmp/main episodes tmp/net rules

- **Right answer:** one episode of each rule. Over 1,000 MB went each way in two seconds, and README.md
  calls these "counters of bytes, including those to pipes and sockets". The same job with `os.write`
  and `os.read` on the same sockets does get one of each.
- **What it did:** `It has no gaps`, `out: 0 episodes` and `in: 0 episodes`, with no note, in every run.
  So did 12 GB over a Unix socket. These are the ordinary calls for a socket, so a job's network floods
  can look like a quiet night.

### Bug 2: `record` can stop while the job is still running, and call that a success
This job's steps each start the next and then end, all in the job's own session. The last is stopped
for a second. With `stuck: state is stopped` in `rules`:

    cat > step.sh <<'END'
    sleep .02
    if [ $1 -gt 0 ]; then sh step.sh $(($1 - 1)) &
    else (sleep 1; kill -CONT $$) & kill -STOP $$; touch tmp/done; fi
    END
    setsid sh -c 'sleep .3; sh step.sh 200 &' &
    tmp/main record $! -o tmp/chain
    ls tmp/done; tmp/main episodes tmp/chain rules

- **Right answer:** about six seconds recorded, and `stuck: 1 episode`. README.md says that `record`
  follows the descendants until they end. By NOTES.md a process joins if a member started its session,
  "even one that has since ended". No process here leaves the session, unlike the first review's gap 1.
- **What it did:** in 8 runs of 20, `record` stopped early, with exit 0 and a line such as
  `recorded 14 of 14 ticks`. The rest of the job was lost, and the report said `It has no gaps` and
  `stuck: 0 episodes`.
- One handover is enough, though rarely. A launcher that ends with `sh -c 'worker &' &` lost the rest of
  its worker's run in 2 runs of 600.

### Bug 3: a recording that ends in a gap is reported as having no gaps
On four cores, with any rules:

    setsid bash -c 'sleep 2; for i in $(seq 4000); do sleep 14 & done; wait' &
    tmp/main record $! -o tmp/late --for 12s
    tmp/main episodes tmp/late rules

- **Right answer:** a recording of 12s, with a gap of 9.6s. README.md says that a tick that can't be
  sampled in time is a gap, and `record` itself said `recorded 24 of 120 ticks` and `over a tenth of the
  recording is gaps`.
- **What it did:** `Recorded 1,197 processes every 100ms for 2.4s` and `It has no gaps`, and much the same
  in two more runs. In one, a worker was stopped during the lost time, and `replay` recommended a
  schedule and said `Nothing is missed`. Someone who has only the file or the report can't tell that the
  recorder was blind from the moment that the job got busy.

### Gaps for the owner to decide on
1. **A process that runs other commands loses its own floods,** since `written` is unreadable when it
   reaps a child. One wrote about 90M/s for 8s, and ran `true` four times a second. README.md's own
   `written > 10M/s over 1s for 5s` gave `0 episodes (written couldn't be read 30 times)`, and without
   the `true`, one of 8s. Ten 50M bursts, each followed by a command, were all lost too. README.md's only
   reason for an unreadable metric is running as the wrong user.
2. **A zombie meets `fds <` and `memory <` rules.** Three healthy workers ended, and were each reaped
   half a second later. `fds < 3` and `memory < 1M` got three episodes each.
3. **`in` matches a script's commands by chance,** if one is sampled between its fork and its exec.
   `state is sleeping for 400ms in saver` listed 3 of that script's 24 `sleep .5` commands. Half of
   the 24 had a `$(…)` of 20ms in a redirection, which delays the exec.
4. **Gaps make false CPU episodes,** which rule 8 allows. One spinning thread, recorded for 30s, got 11
   episodes of `cpu > 100%` at 1ms and one at 2ms. Only 6% of the ticks were lost at 1ms, which is too few
   for `record` to warn.
5. **README.md's advice to use `setsid` fails at a terminal.** With job control on, `setsid` forks, so
   `setsid job & how-often record $!` is refused with `there's no running process`, and the job runs
   unrecorded. `setsid -w` works.
6. **A job that starts its own recorder through a pipe keeps it running.** After
   `how-often record $$ -o FILE 2>&1 | tee log &`, the recorder and `tee` wait for each other. A job of 1s
   was recorded until `--for` ran out.
7. **A flickering rule with no window is slow at the default spacing too.** A night of 20 workers, each in
   disk-wait for a random fifth of its ticks, has 923,000 episodes. It took 73s on four cores to replay.

### What else was tried, with nothing wrong
- Jitter, which the first review's model left out. For 2,778 episodes of an `fds` rule, with periods of 2
  to 600 ticks and `--jitter` from 1 to 100, `Missed` agreed with the exact odds to within chance. The
  delays' limit, the number of starts and the averages were right.
- Four busy threads against `cpu > 400%`, at 7ms, 33ms and 100ms, made no episode.
