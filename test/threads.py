#!/usr/bin/env python3
"""Records a real process that has several threads, which /proc shows in odd ways."""
import os, re, signal, subprocess, sys
from helpers import episode_counts, report, run, wait_until

# The first thread ends, and leaves another that holds 300 descriptors and 150 MB.
WORKER = """
import ctypes, threading, time
held = [open("/dev/null") for _ in range(300)]
block = b"x" * (150 << 20)
thread = threading.Thread(target=time.sleep, args=[300])
thread.start()
print(thread.native_id, flush=True)
ctypes.CDLL(None).pthread_exit(None)
"""

RULES = """
spike: fds > 200
fat: memory > 100M
stuck: state is stopped
undead: state is zombie
"""


def state_of(thread):
    return open(f"/proc/{job.pid}/task/{thread}/stat").read().rsplit(")")[-1].split()[0]


open("rules", "w").write(RULES)
job = subprocess.Popen([sys.executable, "-c", WORKER], stdout=subprocess.PIPE)
try:
    thread = int(job.stdout.readline())
    wait_until(lambda: state_of(job.pid) == "Z")
    job.send_signal(signal.SIGSTOP)
    wait_until(lambda: state_of(thread) == "T")

    # The job is in this script's group and session.
    recorded = run("record", job.pid, "-o", "night", "--for", "2s")
    assert recorded.returncode == 0 and re.search(rf"\b{job.pid}\b.*setsid", recorded.stderr), recorded
    listing = report("episodes")
    assert episode_counts(listing) == {"spike": 1, "fat": 1, "stuck": 1, "undead": 0}, listing

    # /proc has a hidden folder for each thread, which looks just like a second process.
    for ids in [thread], [job.pid, thread]:
        refusal = run("record", *ids, "-o", "twice", "--for", "1s")
        assert refusal.returncode == 2 and f"{thread} is a thread" in refusal.stderr, refusal
        assert not os.path.exists("twice")
finally:
    job.kill()
    job.wait()
