#!/usr/bin/env python3
"""Writes one station's six traces into a folder, as a load to time the planner on.

    bench/station.py FOLDER [LINES [SEED]]
    tmp/main --sizes $(cat FOLDER/12.sizes) FOLDER/*.trace
"""
import pathlib
import random
import sys

SIZES = [
    [16, 32, 48, 64, 96, 128, 192, 256, 512, 1024, 2048, 4096],
    [16, 24, 32, 48, 64, 80, 96, 128, 160, 192, 256, 320, 384, 512, 640, 768, 1024, 1280, 1536,
     2048, 2560, 3072, 3584, 4096],
]

# A mix says how often a request falls in each of these ranges of bytes.
RANGES = [(1, 16)] + [(2**n + 1, 2**(n + 1)) for n in range(4, 12)]
STEADY = [5, 6, 6, 5, 4, 3, 2, 1, 0.5]
LARGE = [2, 2, 3, 3, 4, 4, 4, 3, 2]
MIDDLE = [2, 3, 5, 9, 10, 7, 2, 0.6, 0.2]
SMALL = [12, 14, 9, 4, 1.5, 0.8, 0.4, 0.15, 0.05]

# Each trace has the requests that it never frees, and each phase's live requests and mix.
TRACES = {
    "startup": (600, [(2200, LARGE), (1200, STEADY)]),
    "shift1": (0, [(900, STEADY), (3000, MIDDLE), (1000, STEADY)]),
    "shift2": (0, [(1100, STEADY), (3300, MIDDLE), (700, STEADY)]),
    "flood1": (0, [(800, STEADY), (5000, SMALL), (1200, STEADY)]),
    "flood2": (0, [(700, STEADY), (4400, SMALL)]),
    "flood3": (0, [(1000, STEADY), (4700, SMALL), (1500, MIDDLE)]),
}


def lines(line_count, never_freed, phases, rng):
    live, spare, next_address, ms = [], [], 0x20000000, 6 * 3_600_000
    for at in range(line_count):
        level, mix = phases[at * len(phases) // line_count]
        ms += rng.randrange(4)
        time = f"{ms // 3_600_000:02}:{ms // 60_000 % 60:02}:{ms // 1000 % 60:02}.{ms % 1000:03}"
        if rng.random() * (level + len(live)) >= level:
            pick = rng.randrange(len(live))
            live[pick], live[-1] = live[-1], live[pick]
            spare.append(live.pop())
            yield f"{time} free {spare[-1]:#x}\n"
            continue
        size = rng.randint(*rng.choices(RANGES, mix)[0])
        if not spare:
            spare.append(next_address)
            next_address += (size + 31) // 16 * 16
        address = spare.pop()
        if never_freed and rng.random() < 0.2:
            never_freed -= 1
        else:
            live.append(address)
        yield f"{time} alloc {address:#x} {size}\n"


folder = pathlib.Path(sys.argv[1])
line_count = int(sys.argv[2]) if len(sys.argv) > 2 else 500_000
rng = random.Random(int(sys.argv[3]) if len(sys.argv) > 3 else 1)
folder.mkdir(parents=True, exist_ok=True)
for sizes in SIZES:
    (folder / f"{len(sizes)}.sizes").write_text(",".join(map(str, sizes)))
for name, (never_freed, phases) in TRACES.items():
    with open(folder / f"{name}.trace", "w") as file:
        file.writelines(lines(line_count, never_freed, phases, rng))
