"""What the scripts share. They keep their recording in the file night, and their rules in rules."""
import os, re, subprocess, time

PROGRAM = os.environ["PROGRAM"]


def run(*args):
    """Runs the program to its end, whatever its exit code."""
    return subprocess.run([PROGRAM, *map(str, args)], capture_output=True, text=True)


def start_recording(pid, *options):
    return subprocess.Popen([PROGRAM, "record", str(pid), "-o", "night", *options])


def report(command, *options):
    """What `episodes` or `replay` prints. It has to succeed."""
    result = run(command, "night", "rules", *options)
    assert result.returncode == 0, result
    return result.stdout


def episode_counts(text):
    """How many episodes a report gives each rule, by the rule's name."""
    found = re.findall(r"^(\w+): ([\d,]+) episode", text, re.M)
    return {rule: int(count.replace(",", "")) for rule, count in found}


def wait_until(condition, meanwhile=lambda: time.sleep(0.02), seconds=60):
    deadline = time.monotonic() + seconds
    while not condition():
        assert time.monotonic() < deadline, f"still waiting after {seconds}s"
        meanwhile()
