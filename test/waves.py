#!/usr/bin/env python3
"""Plans long workloads of waves with the built program, $PROGRAM, and checks that each is quick and
no dearer than it should be. It runs in an empty folder.

The work is judged by the candidates tried, since the program may be built without optimizing, and
so be 30 times as slow. An argument sets the seconds that each plan may take."""
import pathlib
import random
import sys

from planner import bare_counts, figure, margin_counts, run, serves

SECONDS = int(sys.argv[1]) if len(sys.argv) > 1 else 300

# A search that crawls tries hundreds of thousands on the shortest of these traces.
MOST_CANDIDATES = 30_000


def scaled(waves, factor):
    return [(size, start, length, int(requests * factor), held)
            for size, start, length, requests, held in waves]


def read_workload(name, scale):
    """Returns the block sizes, and the waves as (bytes, start, length, requests, held)."""
    lines = pathlib.Path(__file__).with_name(name).read_text().splitlines()
    waves = [tuple(map(int, line.split())) for line in lines if not line.startswith("#")]
    return sorted({wave[0] for wave in waves}), scaled(waves, scale)


LARGEST_FIRST = read_workload("largest_first.waves", 5000)
LARGEST_LAST = read_workload("largest_last.waves", 1000)


def events_of(waves, rng=None):
    """Returns the lines as (id, bytes), where a free has None for its bytes. With `rng`, the
    requests come at random times."""
    events = []
    for size, start, length, requests, held in waves:
        for at in range(requests):
            ms = 1000 * start + 1000 * length * (rng.randrange(requests) if rng else at) // requests
            request = len(events) // 2
            events += [(ms, request, size), (ms + 1000 * held, request, 0)]
    return [(request, size or None) for _, request, size in sorted(events)]


def record(name, events):
    with open(name, "w") as file:
        file.writelines(f"alloc {id} {size}\n" if size else f"free {id}\n" for id, size in events)


def plan(sizes, *arguments):
    report = run(sizes, *arguments, seconds=SECONDS)
    assert figure("candidates tried", report) <= MOST_CANDIDATES, report
    return report


# The bytes are those that a search with no limit on its trades ends with.
for (sizes, waves), unlimited_bytes in [(LARGEST_FIRST, 22_133_408), (LARGEST_LAST, 4_008_288)]:
    events = events_of(waves)
    record("waves", events)
    report = plan(sizes, "waves")
    assert serves(sizes, bare_counts(report), events), report
    assert figure("bytes recommended", report) <= 1.01 * unlimited_bytes, report

# One of them at five times its length, whole and then as a sequence with a margin.
sizes, events = LARGEST_LAST[0], events_of(scaled(LARGEST_LAST[1], 5))
for name, part in [("whole", events), ("a", events[:1000]), ("b", events[1000:200_000]),
                   ("c", events[200_000:])]:
    record(name, part)
report = plan(sizes, "--startup", "a", "b", "+", "c", "--margin", "10")
shipped = margin_counts(report)
assert bare_counts(report) == bare_counts(plan(sizes, "whole")), report
assert serves(sizes, bare_counts(report), events) and serves(sizes, shipped, events), report


def drawn_workload(rng):
    """Fresh waves seldom make a search crawl, so most draws move a known workload's instead."""
    sizes, waves = rng.choice([LARGEST_FIRST, LARGEST_LAST])
    waves = list(waves)
    for at in rng.sample(range(len(waves)), rng.choice([0, 1, 1, 1, len(waves)])):
        size, start, length, requests, held = waves[at]
        waves[at] = (size, start + rng.randint(-5, 5), max(length + rng.randint(-5, 5), 1),
                     requests * rng.uniform(0.8, 1.2), held + rng.randint(-5, 5))
    return sizes, scaled(waves, 15_000 / sum(wave[3] for wave in waves))


for seed in range(60):
    rng = random.Random(seed)
    sizes, waves = drawn_workload(rng)
    events = events_of(waves, rng if seed % 3 else None)
    record("drawn", events)
    report = plan(sizes, "drawn")
    assert serves(sizes, bare_counts(report), events), (seed, report)
