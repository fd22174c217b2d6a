"""Checks rules 4 and 5 on a copy of the diagram: its ratio or lock, its arrows and its clutches."""
import re
from decimal import ROUND_HALF_EVEN, Context, Decimal
from fractions import Fraction

from .description import is_jammed, turns_from
from .shapes import blocks, groups, lines, named, outline, paths, strokes, texts, touch


def arrows(group):
    """Returns 1 for each arrowhead that points up, and -1 for each that points down."""
    found = []
    for path in paths(group):
        corners = strokes(path)[0][:-1]
        if path.get("fill") != "none" and len(corners) == 3:
            top, middle, _ = sorted(y for _, y in corners)
            found.append(1 if top < middle else -1)
    return found


def is_filled(block):
    return {"currentColor": True, "white": False}[block.get("fill")]


def heading(copy):
    return texts(groups(copy, "heading")[0])[0]


def caption(copy):
    return " ".join(texts(groups(copy, "caption")[0]))


def engaged_in(copy, box):
    """Returns the clutches that the caption names, which are the description's if it lists any."""
    if heading(copy) == "Arrangement":
        return []
    names = re.match(r"engaged: (\S+(?: \+ \S+)*)", caption(copy))[1]
    engaged = [] if names == "none" else names.split(" + ")
    if box.speeds:
        assert engaged == box.speeds[re.match(r"Speed (\S+): ", heading(copy))[1]]
    return engaged


def check_motion(copy, box):
    """Returns which kind of copy this is."""
    engaged = engaged_in(copy, box)
    check_clutches(copy, box, engaged)
    joints = box.joints(engaged)
    verdict = heading(copy).partition(": ")[2]
    turns = {}
    if heading(copy) == "Arrangement":
        kind = "plain"
    elif is_jammed(joints):
        kind = "locked"
        assert verdict == "LOCKED"
    else:
        turns = turns_from(joints, ("shaft", box.input))
        kind = check_ratio(verdict, caption(copy), turns.get(("shaft", box.output)))

    def sign(part):
        return [] if part not in turns else [1 if turns[part] > 0 else -1]

    for name, group in named(copy, "gear").items():
        assert arrows(group) == sign(("gear", name)), f"{name} has the wrong arrow"
    for word, shaft in [("IN", box.input), ("OUT", box.output)]:
        arrow = "".join({1: "↑", -1: "↓"}[way] for way in sign(("shaft", shaft)))
        assert texts(named(copy, "terminal")[word])[0] == word + arrow, f"expected {word}{arrow}"
    return kind


def check_ratio(verdict, caption, output_turns):
    if output_turns is None:
        assert verdict == "neutral" and caption.endswith("the output isn't driven")
        return "neutral"

    ratio = 1 / output_turns
    fraction, decimal = re.fullmatch(r"ratio (\S+) \((-?\d+\.\d+) : 1\)", verdict).groups()
    assert fraction == str(ratio), f"the ratio is {ratio}, not {fraction}"
    check_decimal(decimal, ratio)
    way = "with" if ratio > 0 else "against"
    assert caption.endswith(f"the output turns {way} the input")
    return way


def check_decimal(decimal, ratio):
    """It has three places, or three significant digits if those would all be zeros."""
    if round(ratio, 3) != 0:
        assert Fraction(decimal) == round(ratio, 3) and re.fullmatch(r"-?\d+\.\d{3}", decimal)
    else:
        rounded = Context(3, ROUND_HALF_EVEN).divide(ratio.numerator, ratio.denominator)
        assert Decimal(decimal) == rounded, f"{ratio} reads as {decimal}"
        assert re.fullmatch(r"-?0\.0+[1-9]\d\d", decimal), f"{decimal} hasn't three digits"


def check_clutches(copy, box, engaged):
    """An engaged clutch is filled in, and touches what it grips. An open one does neither."""
    gears = named(copy, "gear")
    for name, group in named(copy, "clutch").items():
        assert len(blocks(group)) == 2
        for block in blocks(group):
            shape = outline(block)
            match box.clutches[name]:
                case [gear]:
                    grips = any(touch(shape, line) for line in lines(*paths(gears[gear])))
                case _:
                    bell = outline(paths(group)[0])
                    grips = shape.top == bell.top or shape.bottom == bell.bottom
            assert is_filled(block) == grips == (name in engaged), f"{name} is in the wrong state"
