#!/usr/bin/env python3
"""Runs the built program on balanced designs, and counts the rotations in what it writes."""
import xml.etree.ElementTree as xml

from measuring import SVG
from running import FROM_OWN_LAYOUT, run, sample, saved_copies


def balanced(design):
    return {**design, "motifs": [{**motif, "balanced": True} for motif in design["motifs"]]}


def check(design, *options):
    """Returns the report, having found an even split in it, the tile and the layout."""
    report = run(design, *options)
    groups = xml.parse("out/tile.svg").iterfind(f".//{SVG}g[@data-motif]")
    drawn = [(group.get("data-motif"), float(group.get("data-rotation"))) for group in groups]
    assert sorted(drawn) == sorted((copy["motif"], copy["rotation"]) for copy in saved_copies())

    lines = []
    for motif in design["motifs"]:
        counts = [drawn.count((motif["name"], degrees)) for degrees in motif["rotations"]]
        assert sum(counts) == motif["quantity"] and max(counts) - min(counts) < 2, counts
        parts = [f"{count} at {degrees}" for count, degrees in zip(counts, motif["rotations"])]
        lines.append(f"Rotations of {motif['name']}: {', '.join(parts)}\n")
    assert "".join(lines) + "\n" in report, report
    return report


def check_balancing(design):
    """Balances a print that was saved without balance, and checks what's said of each copy."""
    run(design, "--tries", "100")
    before = saved_copies()
    report = check(balanced(design), *FROM_OWN_LAYOUT, "--tries", "0")
    now = {(copy["motif"], copy["x"], copy["y"]): copy["rotation"] for copy in saved_copies()}
    lines = []
    for number, copy in enumerate(before, 1):
        degrees = now.get((copy["motif"], copy["x"], copy["y"]))
        if degrees != copy["rotation"]:
            fate = "no room" if degrees is None else f"turned to {degrees}"
            lines.append(f"Copy {number} ({copy['motif']}): {fate}")
    assert report.split("\n\n")[0].splitlines()[1:] == lines and "turned" in report, report


assert "Kept 0 " not in check(balanced(sample("meadow")), "--tries", "2000")
check_balancing(sample("meadow"))

# This one is large, with 925 copies.
check(balanced(sample("night", scale=5, copies=25)), "--tries", "100")
check_balancing(sample("night", scale=5, copies=25))
