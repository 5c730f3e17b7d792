"""Plane geometry for the scripts. It shares no code with the program."""
import math

SVG = "{http://www.w3.org/2000/svg}"

# Points are complex numbers, in millimeters.


def corners(polygon):
    """Reads an SVG polygon."""
    return [complex(*map(float, pair.split(","))) for pair in polygon.get("points").split()]


def repeat_shift(tile, column, row):
    """Where a tile of the bolt is. In a half-drop, alternate columns slide down halfway."""
    slide = column % 2 / 2 if tile["repeat"] == "half-drop" else 0
    return complex(column * tile["width"], (row + slide) * tile["height"])


def cross(a, b):
    return (a.conjugate() * b).imag


def sides(polygon):
    return list(zip(polygon, polygon[1:] + polygon[:1]))


def centroid(polygon):
    weights = [(cross(a, b), a + b) for a, b in sides(polygon)]
    return sum(weight * total for weight, total in weights) / (3 * sum(w for w, _ in weights))


def distance_to_side(point, a, b):
    share = min(max(((point - a) / (b - a)).real, 0), 1)
    return abs(a + share * (b - a) - point)


def straddles(a, b, c, d):
    return cross(b - a, c - a) * cross(b - a, d - a) < 0


def is_inside(polygon, point):
    turns = [(b - point) * (a - point).conjugate() for a, b in sides(polygon)]
    return abs(sum(math.atan2(turn.imag, turn.real) for turn in turns)) > math.pi


def intrudes(first, second, gap):
    """Whether `first` crosses `second`, or has a corner in it or too near it."""
    return is_inside(second, first[0]) or any(
        distance_to_side(a, c, d) < gap - 1e-9 or (straddles(a, b, c, d) and straddles(c, d, a, b))
        for c, d in sides(second)
        for a, b in sides(first)
    )
