"""Checks rule 6 on a copy of the diagram: what's highlighted, by the colors in the sheet's key."""
import itertools
import re
from fractions import Fraction

from .description import exits, turns_from
from .motion import caption, engaged_in
from .shafts import drum_feet
from .shapes import blocks, feet, named, outline, tube

KINDS = ("shaft", "stretch", "gear", "tie", "clutch", "plate", "terminal")


def contacts_of(copy, box, tubes, joint):
    """Returns each shaft that a joint is on, and where."""
    if joint.kind == "mesh":
        return []
    gear = named(copy, "gear")[joint.b[1]] if joint.b[0] == "gear" else None
    if joint.kind == "key":
        return [(joint.a[1], feet(gear)[0][0])]
    clutch = named(copy, "clutch")[joint.name]
    if gear is not None:
        collar, hub_x = outline(blocks(clutch)[0]), feet(gear)[0][0]
        return [(joint.a[1], collar.left if collar.left > hub_x else collar.right)]
    on_shafts = drum_feet(copy, joint.name, box.clutches[joint.name], tubes)
    return [(shaft, points[0][0]) for shaft, points in on_shafts.items()]


class Picture:
    def __init__(self, copy, box, meanings):
        self.copy, self.box = copy, box
        self.parts = {kind: named(copy, kind) for kind in KINDS}
        self.tubes = {name: tube(group) for name, group in self.parts["shaft"].items()}
        self.colors = {}
        for kind in KINDS:
            for name, group in self.parts[kind].items():
                pair = frozenset(name.split(" meshes with "))
                key = ("mesh", pair) if kind == "tie" else (kind, name)
                self.colors[key] = meanings[group.get("color")]
                for shape in group[1:]:
                    assert "currentColor" in (shape.get("fill"), shape.get("stroke"))
        assert not self.colored("held still"), "only a set or a brake holds anything still"

    def colored(self, meaning):
        return {key for key, color in self.colors.items() if color == meaning}

    def shows(self, meaning, joints, terminals, shafts=()):
        """Whether just these are highlighted, with each shaft bold from one of them to the next."""
        lit = {("terminal", word) for word in terminals} | set(shafts)
        contacts = [c for joint in joints for c in contacts_of(self.copy, self.box, self.tubes, joint)]
        for word in terminals:
            shaft = self.box.input if word == "IN" else self.box.output
            contacts.append((shaft, feet(self.parts["terminal"][word])[0][0]))
        for joint in joints:
            lit |= {part for part in (joint.a, joint.b) if part[0] == "gear"}
            lit |= {(joint.kind, joint.name), ("plate", joint.name)} & self.colors.keys()

        stretches = {}
        for shaft, _ in contacts:
            xs = [x for other, x in contacts if other == shaft]
            stretches[shaft] = self.tubes[shaft]._replace(left=min(xs), right=max(xs))
            lit.add(("stretch", shaft))
        drawn = {name: tube(group) for name, group in self.parts["stretch"].items()}
        return self.colored(meaning) == lit and drawn == stretches


def distances(joints, start):
    found, waiting = {start: 0}, [start]
    for part in waiting:
        for _, other, _ in exits(joints, part):
            if other not in found:
                found[other] = found[part] + 1
                waiting.append(other)
    return found


def on_shortest_routes(joints, start, end):
    before, after = distances(joints, start), distances(joints, end)
    return {
        joint
        for part in before
        for joint, other, _ in exits(joints, part)
        if before[part] + 1 + after[other] == before[end]
    }


def trails(joints, part, speed=Fraction(1)):
    """Yields the end, its speed and the joints of every walk that uses no joint twice."""
    yield part, speed, set()
    for joint, other, factor in exits(joints, part):
        for end, last, used in trails([j for j in joints if j != joint], other, speed * factor):
            yield end, last, used | {joint}


def check_route(copy, box, kind, meanings):
    picture = Picture(copy, box, meanings)
    joints = box.joints(engaged_in(copy, box))
    start, end = ("shaft", box.input), ("shaft", box.output)
    if kind == "plain":
        assert picture.colored("fixed gear") == picture.colors.keys()
        assert not picture.parts["stretch"]
        return
    if kind == "locked":
        check_lock(picture, joints, caption(copy))
        assert picture.colored("locked") | picture.colored("not driven") == picture.colors.keys()
        return

    if kind == "neutral":
        assert picture.shows("carries power", [], []), "a route is shown in neutral"
    else:
        route = on_shortest_routes(joints, start, end)
        assert picture.shows("carries power", route, ["IN", "OUT"]), "the wrong route is shown"

    turns = turns_from(joints, start)
    assert not picture.colored("locked") and not picture.colored("fixed gear")
    for part, color in picture.colors.items():
        if part[0] in ("shaft", "gear"):
            assert (color == "not driven") == (part not in turns), f"{part} is shown as {color}"


def check_lock(picture, joints, caption):
    """The highlight is two walks from the driver, which give a part the caption's two speeds."""
    pattern = r"(\S+) would make both (\S+) and (\S+) turns for each turn of (\S+)$"
    name, first, second, driver_name = re.search(pattern, caption).groups()
    assert Fraction(first) != Fraction(second)

    # The scripts' gearboxes never give a shaft and a gear one name.
    box = picture.box
    part, driver = (("shaft" if n in box.axes else "gear", n) for n in (name, driver_name))
    is_input_stopped = turns_from(joints, ("shaft", box.input)) is None
    assert (driver == ("shaft", box.input)) == is_input_stopped

    lit = picture.colored("locked")
    candidates = [j for j in joints if all(p in lit for p in (j.a, j.b) if p[0] == "gear")]
    walks = [(str(speed), used) for end, speed, used in trails(candidates, driver) if end == part]
    demands = [[used for speed, used in walks if speed == wanted] for wanted in (first, second)]
    terminals = ["IN"] if is_input_stopped else []
    shafts = [part] if part[0] == "shaft" else []
    assert any(
        picture.shows("locked", a | b, terminals, shafts) for a, b in itertools.product(*demands)
    ), "the wrong conflict is shown"
