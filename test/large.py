#!/usr/bin/env python3
"""Plans three long traces with the built program, $PROGRAM, and checks what it prints against the
replay in planner.py. It runs in an empty folder. An argument sets the requests in each trace."""
import heapq
import random
import re
import sys

from planner import bare_counts, figure, margin_counts, refused_line, run, serves

SIZES = [16, 32, 64, 128, 256, 512, 1024, 4096]
REQUESTS = int(sys.argv[1]) if len(sys.argv) > 1 else 100_000

# How often each pool is asked for a block, in each phase of a trace.
PHASES = {
    "startup": [[1, 1, 2, 2, 3, 4, 2, 1], [4, 4, 6, 2, 1, 1, 1, 0]],
    "shift": [[3, 3, 3, 9, 2, 1, 0, 0], [2, 2, 2, 2, 8, 1, 1, 0.1]],
    "flood": [[9, 4, 2, 1, 1, 0, 0, 0], [5, 20, 9, 1, 0, 0, 0, 0], [1, 2, 3, 4, 2, 1, 1, 0.2]],
}


def record(name, phases, rng):
    """Writes a trace, and returns its lines as (id, bytes), where a free has None for its bytes."""
    events, due = [], []
    for tick in range(REQUESTS):
        while due and due[0][0] <= tick:
            events.append((heapq.heappop(due)[1], None))
        [size] = rng.choices(SIZES, phases[tick * len(phases) // REQUESTS])
        events.append((tick, rng.randint(size // 2 + 1, size)))
        heapq.heappush(due, (tick + rng.expovariate(1 / (1000 * len(phases))), tick))
    with open(name, "w") as file:
        for request, size in events:
            file.write(f"free {request:#x}\n" if size is None else f"alloc {request:#x} {size}\n")
    return events


def plan(*arguments):
    return run(SIZES, *arguments, seconds=60)


rng = random.Random(1)
traces = {name: record(name, phases, rng) for name, phases in PHASES.items()}
report = plan(*traces)
counts = bare_counts(report)
assert all(serves(SIZES, counts, events) for events in traces.values()), report
assert figure("bytes recommended", report) == sum(map(int.__mul__, SIZES, counts)), report
assert figure("bytes recommended", report) < figure("bytes for own peaks", report), report
assert figure("bytes recommended", report) >= figure("lower bound in bytes", report), report
assert figure("candidates tried", report) >= 2000, report

for pool, section in enumerate(report.split("\n\n")[-len(SIZES):]):
    if counts[pool] == 0:
        continue
    fewer = list(counts)
    fewer[pool] -= 1
    lines = {name: refused_line(SIZES, fewer, events) for name, events in traces.items()}
    expected = [(name, str(line)) for name, line in lines.items() if line]
    assert expected and re.findall(r"refused at (\w+):(\d+):", section) == expected, section

for percent in [0, 1, 25, 100]:
    output = plan(*traces, "--margin", str(percent))
    shipped = margin_counts(output)
    assert shipped == [count + (count * percent + 99) // 100 for count in counts], output
    assert all(serves(SIZES, shipped, events) for events in traces.values()), output


def counts_and_totals(*arguments):
    return plan(*arguments).split("\n\n")[1:3]


# The flood is cut in three, and its first part is the startup of two sequences.
with open("flood") as file:
    flood = file.readlines()
third = len(flood) // 3
parts = {"a": flood[:third], "b": flood[third:-third], "c": flood[-third:], "ab": flood[:-third]}
for name, part in parts.items():
    with open(name, "w") as file:
        file.writelines(part)
assert counts_and_totals("--startup", "a", "b", "+", "c", "b") == counts_and_totals("flood", "ab")
