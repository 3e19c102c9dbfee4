#!/usr/bin/env python3
"""Replays eight hours of 20 flickering processes, with gaps, by a second's window and an hour's."""
import os, re, resource
from helpers import report

TICKS, PROCESSES = 8 * 36000, 20
CHUNK = 4 << 20
readings = high_readings = 0
with open("night", "w") as night:
    night.write('{"how_often":1,"started":"2027-01-08T22:00:00Z","spacing_us":100000}\n')
    for tick in range(TICKS):
        if tick % 100 == 50:
            continue
        # Every other tick has a spike and a chunk, so half the starts of an even period see only dips.
        is_high = tick % 2 == 1
        readings += tick > 0
        high_readings += is_high
        changes = []
        for pid in range(1000, 1000 + PROCESSES):
            if tick == 0:
                changes.append(f'{{"began":[{pid},"worker"]}}')
            changes.append(f'{{"set":[{pid},"fds",{500 if is_high else 8}]}}')
            if is_high or tick == 0:
                changes.append(f'{{"set":[{pid},"written",{high_readings * CHUNK}]}}')
        night.write(f'{{"at_us":{tick * 100_000 + 80},"changes":[{",".join(changes)}]}}\n')


def timed_report(command, window):
    """Returns the report, and the CPU time that it took, which other scripts don't disturb."""
    with open("rules", "w") as rules:
        rules.write(f"spike: fds > 100 50% of {window}\nflood: written > 10M/s over {window}\n")
    before = resource.getrusage(resource.RUSAGE_CHILDREN).ru_utime
    text = report(command)
    return text, resource.getrusage(resource.RUSAGE_CHILDREN).ru_utime - before


def length(ticks):
    minutes, tenths = divmod(ticks, 600)
    return f"{minutes // 60}h{minutes % 60}m{tenths / 10:g}s"


reports = {}
for command in ["episodes", "replay"]:
    (by_second, second_s), (by_hour, hour_s) = timed_report(command, "1s"), timed_report(command, "1h")
    print(f"{command} took {second_s:.1f}s of CPU time for 1s, and {hour_s:.1f}s for 1h")
    assert by_second == by_hour, by_second + by_hour
    assert hour_s < 3 * second_s
    reports[command] = by_hour
os.remove("night")

assert "spike: 20 episodes\nflood: 20 episodes\n" in reports["episodes"], reports["episodes"]
rows = re.findall(r"^spike +worker +\d+ +\S+ +(\S+) +(\S+)$", reports["episodes"], re.M)
assert rows == [(length(readings) + "+", length(high_readings))] * PROCESSES, rows
assert re.search(r"^ *1s +none +3600 +10 +0 / 10.0 / 20 +20 / 20.0 / 20", reports["replay"], re.M), reports["replay"]
