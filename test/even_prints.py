#!/usr/bin/env python3
"""Runs the built program, and counts and weighs the flaws that it reports."""
import json
import os
import random
import subprocess
import tempfile
from concurrent.futures import ThreadPoolExecutor
from pathlib import Path

DESIGNS = Path(__file__).resolve().parent.parent / "designs"
OCTAGON = [(0.3, 0), (0.7, 0), (1, 0.3), (1, 0.7), (0.7, 1), (0.3, 1), (0, 0.7), (0, 0.3)]
SQUARE = [(0, 0), (1, 0), (1, 1), (0, 1)]


def motif(name, quantity, shape, size):
    return {"name": name, "quantity": quantity, "points": [[x * size, y * size] for x, y in shape]}


def design(side, repeat, *motifs, clearance=3):
    tile = {"width": side, "height": side, "repeat": repeat}
    return {"tile": tile, "clearance": clearance, "motifs": motifs}


def report_on(wanted, seed, *options):
    with tempfile.TemporaryDirectory(dir=".") as folder:
        source = Path(folder, "design.json")
        source.write_text(json.dumps(wanted))
        command = [os.environ["PROGRAM"], source, Path(folder, "out"), "--seed", str(seed)]
        return subprocess.check_output([*command, *options]).decode()


def count_gaps(wanted, seed, *options):
    """Returns (holes, lanes) as tossed, and (holes, lanes) as repaired."""
    report = report_on(wanted, seed, *options)
    holes, lanes = (
        [int(word) for word in line.split()[-2:]]
        for line in report.splitlines()
        if line.startswith(("Holes", "Empty lanes"))
    )
    return zip(holes, lanes)


def check_ground(wanted, seed, most_left):
    tossed, repaired = count_gaps(wanted, seed)
    assert min(tossed) > 0 and max(repaired) <= most_left, (tossed, repaired, seed, wanted)


def check_mix(wanted, seed):
    _, repaired = count_gaps(wanted, seed)
    total = sum(each["quantity"] for each in wanted["motifs"])
    assert max(repaired) <= total / 8, (repaired, seed, wanted)


def check_nothing_shows(wanted, seed):
    """A flaw of 100 is easy to see."""
    report = report_on(wanted, seed)
    if not report.endswith("No flaws remain.\n"):
        worst = report.split("Remaining flaws, by score:")[1].split()[0]
        assert int(worst) < 100, (report, seed, wanted)


pool = ThreadPoolExecutor(os.cpu_count())
checks = []


def check_seeds(wanted):
    checks.extend(pool.submit(check_nothing_shows, wanted, seed) for seed in (1, 2, 3))


def check(wanted, most_left):
    checks.extend(pool.submit(check_ground, wanted, seed, most_left) for seed in (1, 2, 3))


check(design(150, "half-drop", motif("rose", 1, OCTAGON, 80), motif("dot", 50, SQUARE, 3)), 10)
check(design(150, "straight", motif("rose", 1, OCTAGON, 70), motif("dot", 60, SQUARE, 2)), 10)
check(design(300, "half-drop", motif("rose", 4, OCTAGON, 80), motif("dot", 200, SQUARE, 3)), 25)

# The clearance along a block's sides isn't left as lanes.
block = motif("block", 1, SQUARE, 80), motif("dot", 200, SQUARE, 1)
check_seeds(design(150, "half-drop", *block, clearance=5))

# Roses are parted on a fine ground. slow/roses_on_dots.py has them at twice the size.
roses = motif("rose", 4, OCTAGON, 40), motif("dot", 300, SQUARE, 2)
check_seeds(design(150, "half-drop", *roses, clearance=2))

# The samples still have gaps to repair.
for name in "meadow", "night":
    for seed in 1, 2, 3:
        sample = json.loads((DESIGNS / f"{name}.json").read_text())
        tossed, _ = count_gaps(sample, seed, "--tries", "0")
        assert min(tossed) > 0, (tossed, seed, name)

# Whatever the mix of sizes, repairs can even a print out, so few of its gaps are left as flaws.
rng = random.Random(1)
for seed in range(16):
    motifs = [
        motif("rose", rng.randint(1, 2), OCTAGON, rng.randint(30, 65)),
        motif("bud", rng.randint(0, 6), rng.choice([OCTAGON, SQUARE]), rng.randint(6, 20)),
        motif("dot", rng.randint(10, 60), SQUARE, rng.uniform(0.5, 4)),
    ]
    wanted = design(150, rng.choice(["straight", "half-drop"]), *motifs)
    checks.append(pool.submit(check_mix, wanted, seed))

for each in checks:
    each.result()
