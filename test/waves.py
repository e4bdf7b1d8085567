#!/usr/bin/env python3
"""Plans long workloads of waves with the built program, $PROGRAM, and checks that each is quick and
no dearer than it should be. It runs in an empty folder.

The work is judged by the candidates tried, since the program may be built without optimizing, and
so be 30 times as slow. An argument sets the seconds that each plan may take."""
import os
import random
import re
import subprocess
import sys

SECONDS = int(sys.argv[1]) if len(sys.argv) > 1 else 300

# A search that crawls tries hundreds of thousands on the shortest of these traces.
MOST_CANDIDATES = 30_000

# Each has its block sizes, and its waves as (bytes, start, length, requests, held), in seconds.
A = ([32, 64, 128, 256, 512],
     [(32, 25, 5, 55000, 25), (64, 55, 15, 10000, 60), (128, 50, 20, 10000, 60),
      (256, 95, 40, 35000, 30), (512, 25, 30, 45000, 20), (128, 90, 25, 30000, 50),
      (32, 25, 30, 60000, 25)])
B = ([16, 32, 64, 128, 512],
     [(16, 15, 35, 8000, 20), (32, 20, 25, 8000, 20), (64, 20, 25, 5000, 25),
      (128, 10, 15, 5000, 20), (512, 75, 20, 6000, 35), (128, 30, 30, 6000, 45)])


def scaled(waves, factor):
    return [(size, start, length, int(requests * factor), held)
            for size, start, length, requests, held in waves]


def events_of(waves, rng=None):
    """Returns the lines as (id, bytes), where a free has 0 for its bytes. With `rng`, the requests
    come at random times."""
    events = []
    for size, start, length, requests, held in waves:
        for at in range(requests):
            ms = 1000 * start + 1000 * length * (rng.randrange(requests) if rng else at) // requests
            request = len(events) // 2
            events += [(ms, request, size), (ms + 1000 * held, request, 0)]
    return [(request, size) for _, request, size in sorted(events)]


def record(name, events):
    with open(name, "w") as file:
        file.writelines(f"alloc {id} {size}\n" if size else f"free {id}\n" for id, size in events)


def serves(sizes, counts, events):
    free, held = dict(zip(sizes, counts)), {}
    for request, size in events:
        if not size:
            free[held.pop(request)] += 1
            continue
        held[request] = next((block for block in sizes if block >= size and free[block]), None)
        if held[request] is None:
            return False
        free[held[request]] -= 1
    return True


def plan(sizes, *arguments):
    command = [os.environ["PROGRAM"], "--sizes", ",".join(map(str, sizes)), *arguments]
    report = subprocess.check_output(command, text=True, timeout=SECONDS)
    assert figure("candidates tried", report) <= MOST_CANDIDATES, report
    return report


def figure(label, report):
    return int(re.search(rf"^{label} +(\d+)$", report, re.M)[1])


def bare_counts(report):
    return [int(count) for count in re.findall(r"^ +\d+ +\d+ +(\d+) +\d+$", report, re.M)]


# The bytes are those that a search with no limit on its trades ends with.
for (sizes, waves), unlimited_bytes in [(A, 22_133_408), (B, 4_008_288)]:
    events = events_of(waves)
    record("waves", events)
    report = plan(sizes, "waves")
    assert serves(sizes, bare_counts(report), events), report
    assert figure("bytes recommended", report) <= 1.01 * unlimited_bytes, report

# B at five times its length, whole and then as a sequence with a margin.
sizes, events = B[0], events_of(scaled(B[1], 5))
for name, part in [("whole", events), ("a", events[:1000]), ("b", events[1000:200_000]),
                   ("c", events[200_000:])]:
    record(name, part)
report = plan(sizes, "--startup", "a", "b", "+", "c", "--margin", "10")
shipped = [int(count) for count in re.findall(r"^ +\d+ +(\d+) +\d+$", report, re.M)]
assert bare_counts(report) == bare_counts(plan(sizes, "whole")), report
assert serves(sizes, bare_counts(report), events) and serves(sizes, shipped, events), report


def drawn_workload(rng):
    """Fresh waves seldom make a search crawl, so most draws move one of A's or B's instead."""
    sizes, waves = rng.choice([A, B])
    waves = list(waves)
    for at in rng.sample(range(len(waves)), rng.choice([0, 1, 1, 1, len(waves)])):
        size, start, length, requests, held = waves[at]
        waves[at] = (size, start + rng.randint(-5, 5), max(length + rng.randint(-5, 5), 1),
                     requests * rng.uniform(0.8, 1.2), held + rng.randint(-5, 5))
    return sizes, scaled(waves, 15_000 / sum(wave[3] for wave in waves))


for seed in range(60):
    rng = random.Random(seed)
    sizes, waves = drawn_workload(rng)
    events = events_of(waves, rng if seed % 3 else None)
    record("drawn", events)
    report = plan(sizes, "drawn")
    assert serves(sizes, bare_counts(report), events), (seed, report)
