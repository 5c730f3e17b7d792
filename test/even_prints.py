#!/usr/bin/env python3
"""Runs the built program, and counts and weighs the flaws that it reports."""
import os
import random
from concurrent.futures import ThreadPoolExecutor

from running import OCTAGON, SQUARE, check_no_flaw_shows, design_of, motif_of, report_on, sample


def count_gaps(wanted, seed, *options):
    """Returns (holes, lanes) as tossed, and (holes, lanes) as repaired."""
    report = report_on(wanted, seed, *options)
    holes, lanes = (
        [int(word) for word in line.split()[-2:]]
        for line in report.splitlines()
        if line.startswith(("Holes", "Empty lanes"))
    )
    return zip(holes, lanes)


def check_gaps_are_found_and_repaired(wanted, seed, most_left):
    tossed, repaired = count_gaps(wanted, seed)
    assert min(tossed) > 0 and max(repaired) <= most_left, (tossed, repaired, seed, wanted)


def check_few_gaps_remain(wanted, seed):
    _, repaired = count_gaps(wanted, seed)
    total = sum(each["quantity"] for each in wanted["motifs"])
    assert max(repaired) <= total / 8, (repaired, seed, wanted)


pool = ThreadPoolExecutor(os.cpu_count())
checks = []


def queue_for_three_seeds(check, wanted, **limits):
    checks.extend(pool.submit(check, wanted, seed, **limits) for seed in (1, 2, 3))


# A dotted ground has gaps as it's tossed, and repairs leave few of them, despite its large flowers.
for side, repeat, rose, dot, most_left in [
    (150, "half-drop", motif_of("rose", 1, OCTAGON, 80), motif_of("dot", 50, SQUARE, 3), 10),
    (150, "straight", motif_of("rose", 1, OCTAGON, 70), motif_of("dot", 60, SQUARE, 2), 10),
    (300, "half-drop", motif_of("rose", 4, OCTAGON, 80), motif_of("dot", 200, SQUARE, 3), 25),
]:
    ground = design_of(side, repeat, rose, dot)
    queue_for_three_seeds(check_gaps_are_found_and_repaired, ground, most_left=most_left)

# The clearance along a block's sides isn't left as lanes.
block = motif_of("block", 1, SQUARE, 80), motif_of("dot", 200, SQUARE, 1)
queue_for_three_seeds(check_no_flaw_shows, design_of(150, "half-drop", *block, clearance=5))

# Roses are parted on a fine ground. slow/roses_on_dots.py has them at twice the size.
roses = motif_of("rose", 4, OCTAGON, 40), motif_of("dot", 300, SQUARE, 2)
queue_for_three_seeds(check_no_flaw_shows, design_of(150, "half-drop", *roses, clearance=2))

# The samples still have gaps to repair.
for name in "meadow", "night":
    for seed in 1, 2, 3:
        tossed, _ = count_gaps(sample(name), seed, "--tries", "0")
        assert min(tossed) > 0, (tossed, seed, name)

# Whatever the mix of sizes, repairs can even a print out, so few of its gaps are left as flaws.
rng = random.Random(1)
for seed in range(16):
    motifs = [
        motif_of("rose", rng.randint(1, 2), OCTAGON, rng.randint(30, 65)),
        motif_of("bud", rng.randint(0, 6), rng.choice([OCTAGON, SQUARE]), rng.randint(6, 20)),
        motif_of("dot", rng.randint(10, 60), SQUARE, rng.uniform(0.5, 4)),
    ]
    wanted = design_of(150, rng.choice(["straight", "half-drop"]), *motifs)
    checks.append(pool.submit(check_few_gaps_remain, wanted, seed))

for each in checks:
    each.result()
