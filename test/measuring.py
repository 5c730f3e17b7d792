"""Plane geometry and sample designs for the scripts. It shares no code with the program."""
import json
import math
import os
import subprocess
from pathlib import Path

SVG = "{http://www.w3.org/2000/svg}"
DESIGNS = Path(__file__).resolve().parent.parent / "designs"


def run(design, *options):
    """Runs the built program, which writes its pictures in out/, and returns its report."""
    Path("design.json").write_text(json.dumps(design))
    return subprocess.check_output([os.environ["PROGRAM"], "design.json", "out", *options]).decode()


def sample(name, scale=1, copies=1):
    design = json.loads((DESIGNS / f"{name}.json").read_text())
    design["tile"]["width"] *= scale
    design["tile"]["height"] *= scale
    for motif in design["motifs"]:
        motif["quantity"] *= copies
    return design


# Points are complex numbers, in millimeters.


def corners(polygon):
    """Reads an SVG polygon."""
    return [complex(*map(float, pair.split(","))) for pair in polygon.get("points").split()]


def repeat_shift(tile, column, row):
    """Where a tile of the bolt is. In a half-drop, alternate columns slide down halfway."""
    slide = column % 2 / 2 if tile["repeat"] == "half-drop" else 0
    return complex(column * tile["width"], (row + slide) * tile["height"])


def cross(a, b):
    return (a.conjugate() * b).imag


def sides(polygon):
    return list(zip(polygon, polygon[1:] + polygon[:1]))


def centroid(polygon):
    weights = [(cross(a, b), a + b) for a, b in sides(polygon)]
    return sum(weight * total for weight, total in weights) / (3 * sum(w for w, _ in weights))


def distance_to_side(point, a, b):
    share = min(max(((point - a) / (b - a)).real, 0), 1)
    return abs(a + share * (b - a) - point)


def straddles(a, b, c, d):
    return cross(b - a, c - a) * cross(b - a, d - a) < 0


def is_inside(polygon, point):
    turns = [(b - point) * (a - point).conjugate() for a, b in sides(polygon)]
    return abs(sum(math.atan2(turn.imag, turn.real) for turn in turns)) > math.pi


def intrudes(first, second, gap):
    """Whether `first` crosses `second`, or has a corner in it or too near it."""
    return is_inside(second, first[0]) or any(
        distance_to_side(a, c, d) < gap - 1e-9 or (straddles(a, b, c, d) and straddles(c, d, a, b))
        for c, d in sides(second)
        for a, b in sides(first)
    )
