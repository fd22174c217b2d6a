"""Reads a gearbox's description and works out its motion, sharing nothing with the program."""
from collections import namedtuple
from fractions import Fraction

MEMBERS = ("sun", "ring", "carrier")

Gear = namedtuple("Gear", "teeth is_loose shaft")
Set = namedtuple("Set", "sun_teeth ring_teeth shafts")  # The shafts are by member.

# Part b turns `factor` times for each turn of part a. A part is ("shaft", name) or ("gear", name).
Joint = namedtuple("Joint", "kind name a b factor")


class Gearbox:
    def __init__(self, text):
        self.axes = {}  # Each shaft's axis, which is named after its first shaft.
        self.cores = {}
        self.gears = {}
        self.meshes = set()
        self.clutches = {}  # Each has a loose gear, or two shafts.
        self.sets = {}
        self.brakes = {}
        self.speeds = {}
        self.orders = []
        for line in text.splitlines():
            match line.split("#")[0].split():
                case ["shaft", name]:
                    self.axes[name] = name
                case ["shaft", name, relation, other]:
                    self.axes[name] = self.axes[other]
                    if relation == "around":
                        self.cores[name] = other
                case ["input", name]:
                    self.input = name
                case ["output", name]:
                    self.output = name
                case ["gear", name, teeth, *loose, "on", shaft]:
                    self.gears[name] = Gear(int(teeth), bool(loose), shaft)
                case ["mesh", *names]:
                    self.meshes |= {frozenset(pair) for pair in zip(names, names[1:])}
                case ["clutch", name, *parts]:
                    self.clutches[name] = parts
                case ["planetary", name, _, s, _, sun, _, r, _, ring, _, _, carrier]:
                    shafts = {"sun": sun, "ring": ring, "carrier": carrier}
                    self.sets[name] = Set(int(s), int(r), shafts)
                case ["brake", name, shaft]:
                    self.brakes[name] = shaft
                case ["speed", name, *clutches]:
                    self.speeds[name] = clutches
                case ["order", *names]:
                    self.orders.append(names)

    def joints(self, engaged):
        """Returns all that ties one part's speed to another's, with these clutches engaged."""
        found = []
        for pair in self.meshes:
            a, b = sorted(pair)
            factor = Fraction(-self.gears[a].teeth, self.gears[b].teeth)
            found.append(Joint("mesh", pair, ("gear", a), ("gear", b), factor))
        for name, gear in self.gears.items():
            if not gear.is_loose:
                found.append(Joint("key", name, ("shaft", gear.shaft), ("gear", name), 1))
        for name in engaged:
            match self.clutches[name]:
                case [gear]:
                    ends = ("shaft", self.gears[gear].shaft), ("gear", gear)
                case [a, b]:
                    ends = ("shaft", a), ("shaft", b)
            found.append(Joint("clutch", name, *ends, 1))
        return found


def exits(joints, part):
    """Yields each joint at a part, with its other end, and how much faster that turns."""
    for joint in joints:
        if joint.a == part:
            yield joint, joint.b, joint.factor
        if joint.b == part:
            yield joint, joint.a, 1 / Fraction(joint.factor)


def turns_from(joints, driver):
    """Returns the speed of each part that the driver turns, or None if they jam."""
    turns, waiting = {driver: Fraction(1)}, [driver]
    for part in waiting:
        for _, other, factor in exits(joints, part):
            if other not in turns:
                turns[other] = turns[part] * factor
                waiting.append(other)
            elif turns[other] != turns[part] * factor:
                return None
    return turns


def is_jammed(joints):
    free = set()
    for joint in joints:
        if joint.a not in free:
            turns = turns_from(joints, joint.a)
            if turns is None:
                return True
            free |= turns.keys()
    return False


def laws(box, engaged):
    """Returns each joint's equation, as the factors of the parts whose terms add up to zero."""
    found = {}
    for joint in box.joints([name for name in engaged if name in box.clutches]):
        found[joint.kind, joint.name] = {joint.a: joint.factor, joint.b: -1}
    for name in set(engaged) & box.brakes.keys():
        found["brake", name] = {("shaft", box.brakes[name]): 1}
    for name, (s, r, shafts) in box.sets.items():
        found["set", name] = {("shaft", shafts[m]): f for m, f in zip(MEMBERS, (s, r, -s - r))}
    return found


def solver(equations):
    """Returns a function that gives a part's speed, in terms of those that are left open."""
    solved = []

    def reduce(row):
        for part, pivot in solved:
            if part in row:
                share = Fraction(row[part]) / pivot[part]
                row = {p: row.get(p, 0) - share * pivot.get(p, 0) for p in {*row, *pivot}}
                row = {p: factor for p, factor in row.items() if factor}
        return row

    for equation in equations:
        if row := reduce(equation):
            solved.append((min(row), row))
    return lambda part: reduce({part: 1})


def turns(speed, part, driver):
    """Returns a part's turns for one of the driver, or None if it's held or free."""
    own, other = speed(part), speed(driver)
    ratios = {Fraction(own[p]) / other[p] for p in own} if own.keys() == other.keys() else ()
    return ratios.pop() if len(ratios) == 1 else None
