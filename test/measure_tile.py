#!/usr/bin/env python3
"""Runs the built program, and measures the tile that it writes against the design."""
import xml.etree.ElementTree as xml

from measuring import SVG, corners, intrudes, repeat_shift
from running import FROM_OWN_LAYOUT, run, sample


def check(design, *options):
    rows = [line.split() for line in run(design, *options).splitlines()]
    xml.parse("out/preview.svg")

    width, height = design["tile"]["width"], design["tile"]["height"]
    around = range(-2, 3)
    shifts = [repeat_shift(design["tile"], column, row) for column in around for row in around]

    picture = xml.parse("out/tile.svg").getroot()
    size = picture.get("width"), picture.get("height"), picture.get("viewBox")
    assert size == (f"{width}mm", f"{height}mm", f"0 0 {width} {height}"), "it isn't true to size"
    for rect in picture.find(f"{SVG}clipPath/{SVG}rect"), picture.find(f"{SVG}rect"):
        assert (rect.get("width"), rect.get("height")) == (str(width), str(height)), "a wrong edge"
    assert picture.find(f"{SVG}rect").get("fill") == design["background"], "a wrong background"

    groups = picture.findall(f".//{SVG}g[@data-motif]")
    placed = []
    for motif in design["motifs"]:
        copies = [group for group in groups if group.get("data-motif") == motif["name"]]
        counts = [motif["quantity"], len(copies), motif["quantity"] - len(copies)]
        assert [motif["name"], *map(str, counts)] in rows, "the report's counts are wrong"
        drawn = [complex(*point) for point in motif["points"]]
        for group in copies:
            parts = [corners(part) for part in group]
            assert all(part.get("fill") == motif["color"] for part in group), "a color is wrong"
            degrees = float(group.get("data-rotation"))
            assert degrees in motif["rotations"], "a rotation isn't allowed"
            turn = 1j ** (degrees / 90)
            for part in parts:
                assert len(part) == len(drawn) and all(
                    abs(p - part[0] - (q - drawn[0]) * turn) < 0.002 for p, q in zip(part, drawn)
                ), "a motif is misshapen"
                assert any(abs(parts[0][0] + s - part[0]) < 1e-6 for s in shifts), "a stray part"
            for shift in shifts:
                moved = [point + shift for point in parts[0]]
                if any(0 < p.real < width and 0 < p.imag < height for p in moved):
                    assert any(abs(part[0] - moved[0]) < 1e-6 for part in parts), "a broken seam"
            center = sum(parts[0]) / len(drawn)
            placed.append((parts[0], center, max(abs(point - center) for point in parts[0])))

    gap = design["clearance"]
    for ours, our_center, our_radius in placed:
        for theirs, center, radius in placed:
            for shift in shifts:
                is_near = abs(center + shift - our_center) < our_radius + radius + gap
                if is_near and not (ours is theirs and shift == 0):
                    assert not intrudes([p + shift for p in theirs], ours, gap), "motifs clash"

    tossed, repaired = next(map(int, row[2:]) for row in rows if row[:2] == ["Flaw", "score"])
    return len(placed), repaired / tossed


count, score_left = check(sample("meadow"))
assert count == 70 and score_left < 0.1, (count, score_left)

# That layout doesn't suit this design's clearance, rotations or quantities.
changed = sample("meadow")
changed["clearance"] = 6
changed["motifs"][0].update(quantity=9, rotations=[0, 18])
changed["motifs"][2]["quantity"] = 5
count, _ = check(changed, *FROM_OWN_LAYOUT, "--tries", "0")
assert count == 61, count

# This one is overfull. It holds more than the sample's 37 motifs, but not five times as many.
count, score_left = check(sample("night", copies=5), "--tries", "1000")
assert 37 < count < 185 and score_left < 1, (count, score_left)

# This one is large.
count, score_left = check(sample("night", scale=5, copies=25), "--tries", "1000")
assert count == 925 and score_left < 0.7, (count, score_left)
