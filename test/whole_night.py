#!/usr/bin/env python3
"""Replays eight hours of 20 busy processes at 100ms, and checks the spikes' scores by brute force."""
import os, random, re, time
from helpers import episode_counts, report

TICKS, PROCESSES = 8 * 36000, 20
chance = random.Random(1)
spikes, spike_ends, cpu, busy_ticks = [], [0] * PROCESSES, [0] * PROCESSES, 0
with open("night", "w") as night:
    night.write('{"how_often":1,"started":"2027-01-08T22:00:00Z","spacing_us":100000}\n')
    for tick in range(TICKS):
        changes = []
        for index in range(PROCESSES):
            pid = 1000 + index
            if tick == 0:
                changes.append(f'{{"began":[{pid},"worker"]}}')
            if tick == spike_ends[index]:
                changes.append(f'{{"set":[{pid},"fds",8]}}')
            elif spike_ends[index] < tick < TICKS - 1000 and chance.random() < 0.0002:
                spike_ends[index] = tick + chance.randint(1, 300)
                spikes.append(range(tick, spike_ends[index]))
                changes.append(f'{{"set":[{pid},"fds",500]}}')
            # One tick in a hundred is busy, which makes tens of thousands of counter episodes.
            is_busy = chance.random() < 0.01
            busy_ticks += is_busy and tick > 0
            cpu[index] += 100_000 if is_busy else 20_000
            changes.append(f'{{"set":[{pid},"cpu",{cpu[index]}]}}')
        night.write(f'{{"at_us":{tick * 100_000 + 80},"changes":[{",".join(changes)}]}}\n')

open("rules", "w").write("spike: fds > 100\nbusy: cpu > 60%\nnear: cpu > 95%\n")
began = time.monotonic()
usual = report("replay")
print(f"replay took {time.monotonic() - began:.1f}s")
open("rules", "w").write("spike: fds > 100\n")
compared = report("replay", "--every", "5s", "--now", "1m", "--target", "80")
os.remove("night")

assert episode_counts(usual)["busy"] > 50_000, usual
assert f"near: 0 episodes ({busy_ticks:,} readings left out as too near the limit)" in usual, usual
assert f"spike: {len(spikes):,} episodes" in usual, usual
for every, period in [("1s", 10), ("10s", 100), ("1m0s", 600)]:
    caught = [0] * period
    for spike in spikes:
        for offset in {tick % period for tick in spike}:
            caught[offset] += 1
    row = re.search(rf"^ *{every} +none +\d+ +{period} +(\d+) / ([\d.]+) / (\d+)", usual, re.M)
    assert row.groups() == (str(min(caught)), f"{sum(caught) / period:.1f}", str(max(caught))), row.group()

# Once a minute can miss any of the spikes, and every 5s is sure of just those that last that long.
assert "Recommended: look every 5s without jitter" in compared, compared
rows = [line.split() for line in compared.splitlines() if line.startswith("spike ") and "worker" in line]
assert [(int(row[5]), row[8]) for row in rows] == [
    (600 - len(spike), "yes" if len(spike) >= 50 else "no") for spike in spikes], compared
