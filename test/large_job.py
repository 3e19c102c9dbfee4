#!/usr/bin/env python3
"""Records one spinning thread among 3,000 sleeping processes, while the sweeps' speed varies."""
import os, re, signal, subprocess, time

PROGRAM = os.environ["PROGRAM"]
JOB = """
for i in $(seq 3000); do sleep 120 & done
timeout --foreground 120 sh -c 'while :; do :; done' &
echo; wait
"""
RULES = """
over: cpu > 100%
averaged: cpu > 100% over 6s
busy: cpu > 1% in sh
"""

open("rules", "w").write(RULES)
job = subprocess.Popen(["bash", "-c", JOB], stdout=subprocess.PIPE, start_new_session=True)
try:
    job.stdout.readline()
    recorder = subprocess.Popen([PROGRAM, "record", str(job.pid), "-o", "night", "--every", "2s", "--for", "16s"])

    # For two seconds in every four the recorder gets a third of its time, as on a busy machine.
    # Real work would starve the loop too, and the scripts that run beside this one.
    while recorder.poll() is None:
        if time.monotonic() % 4 < 2:
            recorder.send_signal(signal.SIGSTOP)
            time.sleep(0.02)
            recorder.send_signal(signal.SIGCONT)
        time.sleep(0.01)
    assert recorder.returncode == 0
finally:
    os.killpg(job.pid, signal.SIGKILL)
    job.wait()

listing = subprocess.run([PROGRAM, "episodes", "night", "rules"], capture_output=True, text=True, check=True).stdout
counts = re.findall(r"^(\w+): (\d+) episode", listing, re.M)
assert counts == [("over", "0"), ("averaged", "0"), ("busy", "1")], listing
