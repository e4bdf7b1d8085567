"""What the Python scripts share: running the built program, reading its report, and a replay that
owes nothing to the program's own. An event is (id, bytes), where a free has None for its bytes."""
import os
import re
import subprocess


def run(sizes, *arguments, seconds):
    """Returns the report of the built program, $PROGRAM."""
    command = [os.environ["PROGRAM"], "--sizes", ",".join(map(str, sizes)), *arguments]
    return subprocess.check_output(command, text=True, timeout=seconds)


def figure(label, report):
    return int(re.search(rf"^{label} +(\d+)$", report, re.M)[1])


def bare_counts(report):
    return [int(count) for count in re.findall(r"^ +\d+ +\d+ +(\d+) +\d+$", report, re.M)]


def margin_counts(report):
    return [int(count) for count in re.findall(r"^ +\d+ +(\d+) +\d+$", report, re.M)]


def refused_line(sizes, counts, events):
    """Returns the line of the first request that's refused, or None. The sizes have to rise."""
    assert len(counts) == len(sizes), counts
    free, held = list(counts), {}
    for line, (request, size) in enumerate(events, 1):
        if size is None:
            free[held.pop(request)] += 1
            continue
        for pool, block_size in enumerate(sizes):
            if block_size >= size and free[pool] > 0:
                free[pool] -= 1
                held[request] = pool
                break
        else:
            return line
    return None


def serves(sizes, counts, events):
    return refused_line(sizes, counts, events) is None
