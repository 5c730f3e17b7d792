#!/usr/bin/env python3
"""Runs the built program from layouts, and measures the saved layout against both pictures."""
import json
import xml.etree.ElementTree as xml
from pathlib import Path

from measuring import SVG, centroid, corners, repeat_shift
from running import FROM_OWN_LAYOUT, run, sample, saved_copies

ROUNDING = 0.003  # A motif's center and its turned corners are rounded to micrometers.


def center(copy):
    return complex(copy["x"], copy["y"])


def the_print():
    groups = xml.parse("out/tile.svg").iterfind(f".//{SVG}g[@data-motif]")
    return sorted(groups, key=xml.tostring)


def check(design, *options):
    """Returns the report, having found each saved copy in the tile and each pin in the preview."""
    report, copies, tile = run(design, "--repeats", "3", *options), saved_copies(), design["tile"]
    names = [motif["name"] for motif in design["motifs"]]
    assert copies == sorted(copies, key=lambda c: (names.index(c["motif"]), c["y"], c["x"]))

    groups = the_print()
    drawn = [
        (group.get("data-motif"), float(group.get("data-rotation")), centroid(corners(part)))
        for group in groups
        for part in group
    ]
    assert len(copies) == len(groups), "a copy is missing"
    for copy in copies:
        assert 0 <= copy["x"] < tile["width"] and 0 <= copy["y"] < tile["height"]
        assert any(
            (name, degrees) == (copy["motif"], copy["rotation"]) and abs(at - center(copy)) < ROUNDING
            for name, degrees, at in drawn
        ), "a copy isn't drawn where it's saved"

    page = xml.parse("out/preview.svg")
    heads = page.iterfind(f".//{SVG}g[@id='pins']//{SVG}circle")
    marks = [complex(float(head.get("cx")), float(head.get("cy"))) for head in heads]
    pins = [center(copy) for copy in copies if copy["pinned"]]
    assert len(marks) == len(pins) and set(marks) == set(pins), "the wrong centers are marked"
    uses = page.iterfind(f".//{SVG}use[@href='#pins']")
    shifts = {complex(float(use.get("x")), float(use.get("y"))) for use in uses}
    for shift in (repeat_shift(tile, column, row) for column in range(3) for row in range(-1, 3)):
        is_shown = any(0 <= (pin + shift).imag <= 3 * tile["height"] for pin in pins)
        assert shift in shifts or not is_shown, "a pin is missing from a repeat"
    return report


def check_going_on(design):
    before = saved_copies(), list(map(xml.tostring, the_print()))
    check(design, *FROM_OWN_LAYOUT, "--tries", "0", "--seed", "99")
    after = saved_copies(), list(map(xml.tostring, the_print()))
    assert after == before, "it isn't the same print"


def check_one_more(design, most_set_aside):
    before = saved_copies()
    design["motifs"][0]["quantity"] += 1
    report, after = check(design, *FROM_OWN_LAYOUT, "--tries", "0"), saved_copies()
    gone = [
        f"Copy {number} ({copy['motif']}): no room"
        for number, copy in enumerate(before, 1)
        if copy not in after
    ]
    assert report.split("\n\n")[0].splitlines()[1:] == gone, "the wrong copies are reported"
    assert len(after) == len(before) + 1 and len(gone) <= most_set_aside, report


for seed in "1", "3", "4":
    check(sample("meadow"), "--seed", seed)
    check_going_on(sample("meadow"))
    check_one_more(sample("meadow"), 7)

# A hero on a corner takes its room from the last print, and stays through the repairs.
hero = {"motif": "blossom", "x": 0, "y": 319.999, "rotation": 18, "pinned": True}
Path("mine.json").write_text(json.dumps({"copies": saved_copies() + [hero]}))
assert "Kept 0 " not in check(sample("meadow"), "--from", "mine.json", "--tries", "2000")
assert [copy for copy in saved_copies() if copy["pinned"]] == [hero]
check_going_on(sample("meadow"))

# This one is large, with 925 copies. It starts afresh, which the hero's pin would refuse.
Path("out/layout.json").unlink()
check(sample("night", scale=5, copies=25), "--tries", "100")
check_going_on(sample("night", scale=5, copies=25))
check_one_more(sample("night", scale=5, copies=25), 7)
