#!/usr/bin/env python3
"""Tests what garbles cost, as a ratio of two runs, so that the machine's speed doesn't matter."""
import os
import random
import resource
import subprocess
from pathlib import Path


def empire(garble_chance):
    """Has 300 towns, about 600 roads with a courier each, and 100 decrees of two clauses."""
    rng = random.Random(1)
    lines = [f"empire Busy, garbles {garble_chance}%"] + [f"town T{town}" for town in range(300)]
    for a, b in sorted({(rng.randrange(town), town) for town in range(1, 300) for _ in range(2)}):
        lines.append(f"road T{a} - T{b}, takes {rng.randint(1, 6)} days")
        lines.append(f"courier C{a}x{b}, rides T{a} - T{b}, every {rng.randint(1, 7)} days")
    for number in range(100):
        lines.append(f"decree D{number}, from T{rng.randrange(300)}, on day {number + 1}")
        lines.append("  rate: Every house shall pay three measures of salt.")
        lines.append("  due: It is due before the first day of winter.")
    return lines


def seconds(lines):
    """Returns the processor time that `news` takes."""
    Path("busy").write_text("\n".join(lines))
    start = resource.getrusage(resource.RUSAGE_CHILDREN)
    subprocess.run([os.environ["PROGRAM"], "news", "busy"], stdout=subprocess.DEVNULL, check=True)
    end = resource.getrusage(resource.RUSAGE_CHILDREN)
    return end.ru_utime + end.ru_stime - start.ru_utime - start.ru_stime


def expect_ratio(what, heavy, light, limit):
    heavy_times, light_times = zip(*[(seconds(heavy), seconds(light)) for _ in range(3)])
    ratio = min(heavy_times) / min(light_times)
    print(f"{what}: {ratio:.1f} times as long")
    assert ratio <= limit, f"the limit is {limit}"


expect_ratio("5% garbles against none", empire(5), empire(0), limit=8)

# A garble's cost doesn't grow with the number of words that copyists can confuse.
unused = [f"confuse eel{number} - elk{number}. - 'ell{number}" for number in range(200)]
expect_ratio("200 unused confusions against none", empire(5) + unused, empire(5), limit=2)
