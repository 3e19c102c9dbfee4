#!/usr/bin/env python3
"""Records one spinning thread among 3,000 sleeping processes, while the sweeps' speed varies."""
import os, signal, subprocess, time
from helpers import episode_counts, report, start_recording


JOB = """
for i in $(seq 3000); do sleep 120 & done
timeout --foreground 120 sh -c 'while :; do :; done' &
echo; wait
"""
RULES = """
over: cpu > 100%
averaged: cpu > 100% over 6s
busy: cpu > 1% in sh
"""

open("rules", "w").write(RULES)
job = subprocess.Popen(["bash", "-c", JOB], stdout=subprocess.PIPE, start_new_session=True)
try:
    job.stdout.readline()
    recorder = start_recording(job.pid, "--every", "2s", "--for", "16s")

    # For two seconds in every four the recorder gets a third of its time, as on a busy machine.
    # Real work would starve the loop too, and the scripts that run beside this one.
    while recorder.poll() is None:
        if time.monotonic() % 4 < 2:
            recorder.send_signal(signal.SIGSTOP)
            time.sleep(0.02)
            recorder.send_signal(signal.SIGCONT)
        time.sleep(0.01)
    assert recorder.returncode == 0
finally:
    os.killpg(job.pid, signal.SIGKILL)
    job.wait()

listing = report("episodes")
assert episode_counts(listing) == {"over": 0, "averaged": 0, "busy": 1}, listing
