"""Reads the shapes of an SVG sheet, for the scripts to measure."""
import re
from collections import namedtuple

SVG = "{http://www.w3.org/2000/svg}"

Box = namedtuple("Box", "left top right bottom")
Tube = namedtuple("Tube", "left right y radius")


def groups(node, kind):
    return [g for g in node.iter(SVG + "g") if g.get("class").split()[0] == kind]


def title(group):
    return group.find(SVG + "title").text


def named(node, kind):
    found = {title(g): g for g in groups(node, kind)}
    assert len(found) == len(groups(node, kind)), f"a {kind} is drawn twice"
    return found


def paths(group):
    return group.findall(SVG + "path")


def texts(group):
    return [text.text for text in group.iter(SVG + "text")]


def numbers(text):
    return [int(n) for n in re.findall(r"-?\d+", text)]


def strokes(path):
    """Returns the points of each line that the pen draws without lifting."""
    found, x, y = [], 0, 0
    for command, rest in re.findall(r"([A-Za-z])([^A-Za-z]*)", path.get("d")):
        n = numbers(rest)
        from_x, from_y = (x, y) if command.islower() else (0, 0)
        match command.upper():
            case "M" | "L":
                x, y = from_x + n[0], from_y + n[1]
            case "H":
                x = from_x + n[0]
            case "V":
                y = from_y + n[0]
            case _:
                assert command == "Z"
                x, y = found[-1][0]
        if command in "Mm":
            found.append([])
        found[-1].append((x, y))
    return found


def bounds(points):
    xs, ys = zip(*points)
    return Box(min(xs), min(ys), max(xs), max(ys))


def outline(path):
    return bounds(sum(strokes(path), []))


def lines(*drawn):
    """Returns the box around each straight line in these paths."""
    return [bounds(pair) for path in drawn for s in strokes(path) for pair in zip(s, s[1:])]


def touch(a, b):
    return a[0] <= b[2] and b[0] <= a[2] and a[1] <= b[3] and b[1] <= a[3]


def tube(group):
    """Reads a shaft or a stretch of one: a single line if it's solid, and two if it's hollow."""
    left, top, right, bottom = outline(paths(group)[0])
    assert set(lines(paths(group)[0])) == {(left, y, right, y) for y in (top, bottom)}
    return Tube(left, right, (top + bottom) / 2, (bottom - top) / 2)


def feet(group):
    """Returns where each half of a gear, a flange or a drum begins, nearest to its axis."""
    return [s[0] for s in strokes(paths(group)[0]) if s[0][0] == s[1][0]]


def blocks(clutch):
    """Returns a clutch's two collars or pads."""
    return [path for path in paths(clutch) if path.get("fill") != "none"]


def gaps(group):
    """Returns each place where a drum's line stops, and goes on further along."""
    drawn = strokes(paths(group)[0])
    ends = [(a[-2], a[-1], b[0]) for a, b in zip(drawn, drawn[1:])]
    return [bounds([stop, start]) for before, stop, start in ends if before[1] == stop[1] == start[1]]
