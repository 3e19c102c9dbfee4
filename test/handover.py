#!/usr/bin/env python3
"""Records real jobs whose steps each start the next and then end. The last step stops itself."""
import os, signal, subprocess, time
from helpers import episode_counts, run, start_recording, wait_until

# It's given the number of steps that are left, and a pause for each.
STEP = """
[ $2 = 0 ] || sleep $2
if [ $1 -gt 0 ]; then sh step.sh $(($1 - 1)) $2 & else echo $$ > last; kill -STOP $$; fi
"""


def check_recorder():
    assert recorder.poll() is None, "record stopped while the job was running"
    time.sleep(0.05)


def has_recorded_job():
    return os.path.exists("night") and "began" in open("night").read()


def has_recorded_stop():
    return episode_counts(run("episodes", "night", "rules").stdout).get("stuck") == 1


open("step.sh", "w").write(STEP)
open("rules", "w").write("stuck: state is stopped\n")

# Somebody else's short commands mustn't keep the recorder going.
noise = subprocess.Popen(["sh", "-c", "while :; do /bin/true; done"])
try:
    for steps, pause in (200, ".02"), (2000, "0"):
        job = subprocess.Popen(["sh", "-c", f"read _; sh step.sh {steps} {pause} &"],
                               stdin=subprocess.PIPE, start_new_session=True)
        recorder = start_recording(job.pid)
        try:
            wait_until(has_recorded_job, check_recorder, seconds=120)
            job.communicate(b"\n")
            wait_until(has_recorded_stop, check_recorder, seconds=120)
            os.kill(int(open("last").read()), signal.SIGCONT)
            assert recorder.wait(10) == 0
        except BaseException:
            recorder.kill()
            os.killpg(job.pid, signal.SIGKILL)
            raise
        os.remove("night")
finally:
    noise.kill()
    noise.wait()
