#!/usr/bin/env python3
"""Records a real job through the real /proc, and checks the episodes that are found.

Each step waits until the recording shows it, so a slow machine can't change the counts.
"""
import json, os, re, signal, subprocess, sys, time
from helpers import episode_counts, report, start_recording, wait_until

# The job's shell starts this worker, which runs each line that it's sent.
WORKER = """
import os, sys
open("/proc/self/comm", "w").write("odd) T (name")
print(os.getpid(), flush=True)
for line in sys.stdin:
    exec(line)
    print("done", flush=True)
"""

RULES = """
spike: fds > 200
stuck: state is stopped
fat: memory > 100M
flood: written > 1M/s in odd) T (name
busy: cpu > 20% in odd) T (name
"""


def latest(metric):
    """The worker's last recorded value, or -1."""
    lines = open("night").read().split("\n")[1:-1] if os.path.exists("night") else []
    sets = [change["set"] for line in lines for change in json.loads(line).get("changes", []) if "set" in change]
    values = [value for pid, name, value in sets if (pid, name) == (worker, metric) and value is not None]
    return values[-1] if values else -1


def episodes(rule):
    return episode_counts(report("episodes"))[rule]


def tell(line):
    print(line, file=job.stdin, flush=True)
    assert job.stdout.readline() == "done\n"


open("rules", "w").write(RULES)
job = subprocess.Popen(["sh", "-c", '"$0" -c "$1"; true', sys.executable, WORKER],
                       stdin=subprocess.PIPE, stdout=subprocess.PIPE, text=True, start_new_session=True)
worker = int(job.stdout.readline())
recorder = start_recording(job.pid, "--every", "50ms", "--for", "5m")
try:
    usual = len(os.listdir(f"/proc/{worker}/fd"))
    wait_until(lambda: latest("fds") == usual)
    for _ in range(3):
        tell("held = [open('/dev/null') for _ in range(300)]")
        wait_until(lambda: latest("fds") == usual + 300)
        tell("held = None")
        wait_until(lambda: latest("fds") == usual)

    # The recorder is stopped in the middle of the worker's stop, which is still one episode.
    os.kill(worker, signal.SIGSTOP)
    wait_until(lambda: latest("state") == ord("T"))
    recorder.send_signal(signal.SIGSTOP)
    time.sleep(0.5)
    recorder.send_signal(signal.SIGCONT)
    time.sleep(0.2)
    os.kill(worker, signal.SIGCONT)
    wait_until(lambda: latest("state") == ord("S"))

    tell("block = b'x' * (150 << 20)")
    wait_until(lambda: 150 << 20 < latest("memory") < 200 << 20)
    wait_until(lambda: episodes("flood") > 0, lambda: tell("open('/dev/null', 'wb').write(block)"))
    wait_until(lambda: episodes("busy") > 0, lambda: tell("sum(range(10_000_000))"))

    # The job's shell isn't reaped until the recorder has ended by itself.
    job.stdin.close()
    assert recorder.wait(60) == 0
    assert job.wait(60) == 0
finally:
    recorder.kill()
    if job.poll() is None:
        os.killpg(job.pid, signal.SIGKILL)

listing = report("episodes")
assert listing.startswith("Recorded 2 processes every 50ms"), listing
assert [episodes(rule) for rule in ("spike", "stuck", "fat")] == [3, 1, 1], listing
assert re.search(rf"^stuck +odd\) T \(name +{worker} .*\+$", listing, re.M), listing
assert "Recommended: look every" in report("replay")
