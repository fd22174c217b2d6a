"""Checks rules 1, 2 and 12 on a copy of the diagram, and that its labels and ties can be read."""
import itertools

from .shapes import SVG, groups, lines, named, numbers, paths, title, touch


def gear_box(group):
    """Returns left, top, right and bottom, with the pen's half width around the bars."""
    x, _, top, left, _, width, _, _, bottom, *_ = numbers(group.find(SVG + "path").get("d"))
    return x + left - 1, top - 1, x + left + width + 1, bottom + 1


def label_box(text):
    x, y, width = int(text.get("x")), int(text.get("y")), 6.7 * len(text.text)
    left = x - width * {"start": 0, "middle": 0.5, "end": 1}[text.get("text-anchor")]
    return left, y - 9, left + width, y + 2


def check_geometry(copy, meshes):
    diagram = groups(copy, "diagram")[0]
    gears = {title(g): gear_box(g) for g in groups(diagram, "gear")}
    ties = {frozenset(title(g).split(" meshes with ")) for g in groups(diagram, "tie")}
    for (a, box_a), (b, box_b) in itertools.combinations(gears.items(), 2):
        pair = frozenset([a, b])
        if pair in meshes:
            assert box_a[0] == box_b[0], f"{a} and {b} don't line up"
            rims_meet = box_a[3] == box_b[1] or box_b[3] == box_a[1]
            assert rims_meet != (pair in ties), f"{a} and {b} should either meet or be tied"
        else:
            assert not touch(box_a, box_b), f"{a} and {b} touch"

    labels = [label_box(text) for text in diagram.iter(SVG + "text")]
    assert not any(touch(a, b) for a, b in itertools.combinations(labels, 2)), "labels collide"
    assert not any(touch(a, b) for a in labels for b in gears.values()), "a label is on a gear"

    dx, dy = numbers(diagram.get("transform"))
    _, _, width, height, _ = numbers(groups(copy, "frame")[0].find(SVG + "path").get("d"))
    for left, top, right, bottom in labels + list(gears.values()):
        assert -dx < left and right + dx < width and 0 <= top and bottom + dy < height


def check_order(copy, box):
    gears = named(copy, "gear")
    for names in box.orders:
        for a, b in zip(names, names[1:]):
            assert gear_box(gears[a])[2] < gear_box(gears[b])[0], f"{a} isn't to the left of {b}"


def check_ties(copy):
    """Each dashed tie can be followed from end to end, and runs through no label."""
    diagram = groups(copy, "diagram")[0]
    labels = [label_box(text) for text in diagram.iter(SVG + "text")]
    runs = {}
    for tie in groups(diagram, "tie"):
        [runs[title(tie)]] = [line for line in lines(*paths(tie)) if line.left == line.right]
    for (a, run_a), (b, run_b) in itertools.combinations(runs.items(), 2):
        widened = run_a._replace(left=run_a.left - 3, right=run_a.right + 3)
        assert not touch(widened, run_b), f"'{a}' runs along '{b}'"
    assert not any(touch(a, b) for a in labels for b in runs.values()), "a tie is on a label"
