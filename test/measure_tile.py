#!/usr/bin/env python3
"""Runs the built program, and measures the tile that it writes against the design."""
import json
import math
import os
import subprocess
import xml.etree.ElementTree as xml
from pathlib import Path

SVG = "{http://www.w3.org/2000/svg}"
DESIGNS = Path(__file__).resolve().parent.parent / "designs"

# Points are complex numbers, in millimeters.


def cross(a, b):
    return (a.conjugate() * b).imag


def sides(polygon):
    return list(zip(polygon, polygon[1:] + polygon[:1]))


def distance_to_side(point, a, b):
    share = min(max(((point - a) / (b - a)).real, 0), 1)
    return abs(a + share * (b - a) - point)


def straddles(a, b, c, d):
    return cross(b - a, c - a) * cross(b - a, d - a) < 0


def intrudes(first, second, gap):
    """Whether `first` crosses `second`, or has a corner in it or too near it."""
    turns = [(b - first[0]) / (a - first[0]) for a, b in sides(second)]
    if abs(sum(math.atan2(turn.imag, turn.real) for turn in turns)) > math.pi:
        return True
    return any(
        distance_to_side(a, c, d) < gap - 1e-9 or (straddles(a, b, c, d) and straddles(c, d, a, b))
        for c, d in sides(second)
        for a, b in sides(first)
    )


def check(design, *options):
    Path("design.json").write_text(json.dumps(design))
    command = [os.environ["PROGRAM"], "design.json", "out", *options]
    rows = [line.split() for line in subprocess.check_output(command).decode().splitlines()]
    xml.parse("out/preview.svg")

    width, height = design["tile"]["width"], design["tile"]["height"]
    slide = height / 2 if design["tile"]["repeat"] == "half-drop" else 0
    shifts = [
        complex(column * width, row * height + column % 2 * slide)
        for column in range(-2, 3)
        for row in range(-2, 3)
    ]

    groups = xml.parse("out/tile.svg").findall(f".//{SVG}g[@data-motif]")
    placed = []
    for motif in design["motifs"]:
        copies = [group for group in groups if group.get("data-motif") == motif["name"]]
        counts = [motif["quantity"], len(copies), motif["quantity"] - len(copies)]
        assert [motif["name"], *map(str, counts)] in rows, "the report's counts are wrong"
        drawn = [complex(*point) for point in motif["points"]]
        for group in copies:
            parts = [
                [complex(*map(float, pair.split(","))) for pair in part.get("points").split()]
                for part in group
            ]
            degrees = float(group.get("data-rotation"))
            assert degrees in motif["rotations"], "a rotation isn't allowed"
            turn = 1j ** (degrees / 90)
            for part in parts:
                assert len(part) == len(drawn) and all(
                    abs(p - part[0] - (q - drawn[0]) * turn) < 0.002 for p, q in zip(part, drawn)
                ), "a motif is misshapen"
                assert any(abs(parts[0][0] + s - part[0]) < 1e-6 for s in shifts), "a stray part"
            for shift in shifts:
                moved = [point + shift for point in parts[0]]
                if any(0 < p.real < width and 0 < p.imag < height for p in moved):
                    assert any(abs(part[0] - moved[0]) < 1e-6 for part in parts), "a broken seam"
            center = sum(parts[0]) / len(drawn)
            placed.append((parts[0], center, max(abs(point - center) for point in parts[0])))

    gap = design["clearance"]
    for ours, our_center, our_radius in placed:
        for theirs, center, radius in placed:
            for shift in shifts:
                is_near = abs(center + shift - our_center) < our_radius + radius + gap
                if is_near and not (ours is theirs and shift == 0):
                    assert not intrudes([p + shift for p in theirs], ours, gap), "motifs clash"

    tossed, repaired = next(map(int, row[2:]) for row in rows if row[:2] == ["Flaw", "score"])
    return len(placed), repaired / tossed


def sample(name, scale=1, copies=1):
    design = json.loads((DESIGNS / f"{name}.json").read_text())
    design["tile"]["width"] *= scale
    design["tile"]["height"] *= scale
    for motif in design["motifs"]:
        motif["quantity"] *= copies
    return design


count, score_left = check(sample("meadow"))
assert count == 70 and score_left < 0.1, (count, score_left)

# This one is overfull. It holds more than the sample's 37 motifs, but not five times as many.
count, score_left = check(sample("night", copies=5), "--tries", "1000")
assert 37 < count < 185 and score_left < 1, (count, score_left)

# This one is large.
count, score_left = check(sample("night", scale=5, copies=25), "--tries", "1000")
assert count == 925 and score_left < 0.7, (count, score_left)
