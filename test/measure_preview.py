#!/usr/bin/env python3
"""Runs the built program, and measures the preview against the tile and the report."""
import cmath
import math
import random
import re
import xml.etree.ElementTree as xml
from collections import Counter

from measuring import (
    SVG, centroid, corners, distance_to_side, intrudes, is_inside, repeat_shift, sides
)
from running import run, sample

ROUNDING = 0.003  # The ends of a mark are rounded to micrometers.
REPORT_ROUNDING = 0.051
INKS = {"holes": "#e6007e", "lanes": "#00a0e9", "clumps": "#8f3bff", "stripes": "#ff8a00"}
measured = Counter()


def point(element, x="x", y="y"):
    return complex(float(element.get(x)), float(element.get(y)))


def ends(path):
    start, end = re.fullmatch(r"M(\S+) L(\S+)", path.get("d")).groups()
    return [complex(*map(float, pair.split(","))) for pair in (start, end)]


def key(points):
    return tuple((round(1000 * p.real), round(1000 * p.imag)) for p in points)


def shifts_into(tile, points, low, high):
    """The repeats in which the box around some points meets the box from `low` to `high`."""
    xs, ys = [p.real for p in points], [p.imag for p in points]
    left, right = low.real - max(xs), high.real - min(xs)
    top, bottom = low.imag - max(ys), high.imag - min(ys)
    shifts = [
        repeat_shift(tile, column, row)
        for column in range(int(left // tile["width"]), int(right // tile["width"]) + 1)
        for row in range(int(top // tile["height"]) - 1, int(bottom // tile["height"]) + 1)
    ]
    return [s for s in shifts if left < s.real < right and top < s.imag < bottom]


def is_repeat(tile, original, spot, slack=ROUNDING):
    return bool(shifts_into(tile, [original], spot - slack * (1 + 1j), spot + slack * (1 + 1j)))


def printed_near(tile, motifs, points, reach):
    """The polygons of an endless bolt, printed from tile.svg, that may be near some points."""
    xs, ys = [p.real for p in points], [p.imag for p in points]
    low, high = complex(min(xs) - reach, min(ys) - reach), complex(max(xs) + reach, max(ys) + reach)
    return [
        [p + shift for p in polygon]
        for _, _, polygon in motifs
        for shift in shifts_into(tile, polygon, low, high)
    ]


def room_at(tile, motifs, spot, reach):
    """How far a spot is from the nearest motif, up to `reach`."""
    distances = [
        0 if is_inside(polygon, spot) else distance_to_side(spot, a, b)
        for polygon in printed_near(tile, motifs, [spot], reach)
        for a, b in sides(polygon)
    ]
    return min([reach, *distances])


def check_hole(tile, motifs, mark, limit):
    (disc,) = mark[1:]
    center, radius = point(disc, "cx", "cy"), float(disc.get("r"))
    room = room_at(tile, motifs, center, 2 * radius)
    assert room > radius - 1e-6, "a hole isn't empty"
    assert 2 * radius > limit - REPORT_ROUNDING, "a hole is under the limit"
    assert room < radius + ROUNDING or abs(radius - limit) < REPORT_ROUNDING, "a hole is shrunk"
    return [center - radius * (1 + 1j), center + radius * (1 + 1j)]


def check_lane(tile, motifs, mark, width, length):
    (band,) = mark[1:]
    (start, end), drawn_width = ends(band), float(band.get("stroke-width"))
    assert abs(drawn_width - width) < REPORT_ROUNDING, "a lane isn't as wide as the report says"
    along = (end - start) / abs(end - start)

    def is_empty(start, end, margin):
        side = 1j * along * (drawn_width / 2 + margin)
        start, end = start - along * margin, end + along * margin
        strip = [start + side, end + side, end - side, start - side]
        near = printed_near(tile, motifs, strip, 0)
        return not any(intrudes(each, strip, 0) or is_inside(each, start) for each in near)

    assert is_empty(start, end, -ROUNDING), "a lane isn't empty"
    if mark[0].text.startswith("endless"):
        assert is_repeat(tile, start, end), "an endless lane doesn't join its repeats"
    else:
        assert abs(end - start) > length - REPORT_ROUNDING, "a lane is under the limit"
        assert not any(is_empty(tip, tip, ROUNDING) for tip in (start, end)), "a lane stops short"
    return [tip + side * along * drawn_width / 2 for tip in (start, end) for side in (1j, -1j)]


def check_twins(tile, motifs, mark):
    count, name = re.search(r"(\d+) × (\w+), one at", mark[0].text).groups()
    twins = [centroid(polygon) for other, _, polygon in motifs if other == name]
    dots = [point(dot, "cx", "cy") for dot in mark.iter(f"{SVG}circle")]
    lines = [ends(path) for path in mark.iter(f"{SVG}path")]

    def is_on(spot, centers):
        return any(is_repeat(tile, center, spot) for center in centers)

    assert len(set(dots)) == int(count) and all(is_on(dot, twins) for dot in dots), "a stray dot"
    if mark.get("class") == "clumps":
        assert len(lines) >= len(dots) - 1, "a clump isn't linked up"
        assert all(is_on(tip, dots) for line in lines for tip in line), "a stray link"
    else:
        ((start, end),) = lines
        assert is_repeat(tile, start, end), "a stripe doesn't join its repeats"
    return dots + [tip for line in lines for tip in line]


def layer(fabric, name, tile):
    """Returns what a layer draws, and the shifts at which it's drawn."""
    shifts = [point(use) for use in fabric.iterfind(f"{SVG}g/{SVG}use[@href='#{name}']")]
    assert all(is_repeat(tile, 0j, shift, 1e-6) for shift in shifts), "a stray repeat"
    assert len(set(shifts)) == len(shifts), "a repeat is drawn twice"
    return fabric.findall(f"{SVG}defs/{SVG}g[@id='{name}']/*"), shifts


def check(design, repeats, *options):
    report = run(design, "--repeats", str(repeats), *options)
    limits = re.search(r"over (\S+) mm across\. A lane is (\S+) mm wide and over (\S+) mm", report)
    hole_limit, lane_width, lane_length = map(float, limits.groups())
    tile = design["tile"]
    motifs = [
        (group.get("data-motif"), group[0].get("fill"), corners(group[0]))
        for group in xml.parse("out/tile.svg").iterfind(f".//{SVG}g[@data-motif]")
    ]

    page = xml.parse("out/preview.svg").getroot()
    for element in page.iter():
        unmeasured = {"transform", "style", "stroke-linecap"} & set(element.attrib)
        assert not unmeasured, "this script can't measure that"
    fabric = page.find(f"{SVG}svg")
    corner = repeats * complex(tile["width"], tile["height"])
    assert fabric.get("viewBox") == f"0 0 {corner.real:g} {corner.imag:g}", "the wrong repeats"
    assert fabric.find(f"{SVG}rect").get("fill") == design["background"], "a wrong background"

    # The fabric is what the tile prints.
    polygons, shifts = layer(fabric, "motifs", tile)
    shown = [
        (polygon.get("fill"), key(p + shift for p in corners(polygon)))
        for polygon in polygons
        for shift in shifts
    ]
    assert len(polygons) == len(motifs) and set(shown) >= {
        (color, key(p + shift for p in polygon))
        for _, color, polygon in motifs
        for shift in shifts_into(tile, polygon, 0j, corner)
    }, "the preview isn't the tile repeated"

    marks, shifts = layer(fabric, "flaws", tile)
    counts = re.findall(r"^(?:Holes|Empty lanes|\w+ of twins) +\d+ +(\d+)$", report, re.MULTILINE)
    drawn = Counter(mark.get("class") for mark in marks)
    assert [drawn[kind] for kind in INKS] == list(map(int, counts)), "the report's counts differ"
    for mark in marks:
        kind = mark.get("class")
        assert mark.get("fill") == mark.get("stroke") == INKS[kind], "a mark has the wrong ink"
        if kind == "holes":
            extent = check_hole(tile, motifs, mark, hole_limit)
        elif kind == "lanes":
            extent = check_lane(tile, motifs, mark, lane_width, lane_length)
            assert float(mark[1].get("stroke-width")) > design["clearance"], "a lane is too narrow"
        else:
            extent = check_twins(tile, motifs, mark)
        wanted = shifts_into(tile, extent, 0j, corner)
        assert set(key(wanted)) <= set(key(shifts)), "a mark is missing from a repeat"
        measured[kind, tile["repeat"]] += 1


def any_design(rng):
    """Jagged motifs, which are often concave, on a tile that runs from bare to overfull."""
    motifs = []
    for index in range(rng.randint(1, 3)):
        radius, count = rng.uniform(2, 25), rng.randint(3, 9)
        spokes = [
            cmath.rect(radius * rng.uniform(0.2, 1), math.tau * i / count) for i in range(count)
        ]
        motifs.append({
            "name": f"motif{index}",
            "quantity": rng.randint(0, 12),
            "rotations": [rng.randint(-360, 360) for _ in range(rng.randint(1, 3))],
            "points": [[p.real, p.imag] for p in spokes],
        })
    repeat = rng.choice(["straight", "half-drop"])
    tile = {"width": rng.randint(30, 150), "height": rng.randint(30, 150), "repeat": repeat}
    return {"tile": tile, "clearance": rng.uniform(0, 5), "background": "#eee", "motifs": motifs}


for name in "meadow", "night":
    check(sample(name), 4, "--tries", "0")

rng = random.Random(1)
for seed in range(300):
    tries = rng.choice(["0", "20"])
    check(any_design(rng), rng.randint(1, 5), "--seed", str(seed), "--tries", tries)

assert len(measured) == 8 and min(measured.values()) >= 20, measured
