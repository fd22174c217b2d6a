#!/usr/bin/env python3
"""Reads back the bold stretches of shaft, in gearboxes with sets and brakes."""
import itertools
import os
import random
from collections import Counter, namedtuple

from helpers.description import MEMBERS, laws, solver, turns
from helpers.gearboxes import example, random_automatic
from helpers.motion import engaged_in, heading
from helpers.program import draw, draw_all, run
from helpers.route import contacts_of
from helpers.shapes import feet, groups, named, title, tube
from helpers.sheets import checking

seen = Counter()

# Where a joint or a flange stands on a shaft. Power may pass a gear without using its key, so the
# picture can leave it open whether that's on the route.
Contact = namedtuple("Contact", "x joint shaft is_lit is_certain")


def stretches_of(copy, shaft):
    return [tube(group) for group in groups(copy, "stretch") if title(group) == shaft]


def foot(copy, kind, name):
    return feet(named(copy, kind)[name])[0][0]


def is_lit(group):
    return group.get("class").split()[1] in ("power", "locked")


def contacts_in(copy, box, engaged, tubes):
    found = []

    def add(joint, shaft, kind, name):
        lit = is_lit(named(copy, kind)[name])
        found.append(Contact(foot(copy, kind, name), joint, shaft, lit, lit))

    add("IN", box.input, "terminal", "IN")
    add("OUT", box.output, "terminal", "OUT")
    for name, member in itertools.product(box.sets, MEMBERS):
        add(("set", name), box.sets[name].shafts[member], member, f"{name} {member}")
    for name in box.brakes.keys() & engaged:
        add(("brake", name), box.brakes[name], "brake", name)

    lit_gears = {name for name, group in named(copy, "gear").items() if is_lit(group)}
    for joint in box.joints([name for name in engaged if name in box.clutches]):
        for shaft, x in contacts_of(copy, box, tubes, joint):
            if joint.kind == "key":
                lit = joint.name in lit_gears
                mates = sum(joint.name in pair and pair <= lit_gears for pair in box.meshes)
            else:
                lit, mates = is_lit(named(copy, "clutch")[joint.name]), 0
            found.append(Contact(x, (joint.kind, joint.name), shaft, lit, lit and mates < 2))
    return sorted(found, key=lambda contact: contact.x)


def load_on(box, joints, shaft, beyond):
    """Saws a shaft through, with these joints beyond the cut, and sees whether its ends can slip."""
    near, far = ("shaft", shaft), ("sawn off", shaft)

    def moved(joint, row):
        return {far if part == near and joint in beyond else part: f for part, f in row.items()}

    rows = [moved(joint, row) for joint, row in joints.items()]
    [start], [end] = moved("IN", {("shaft", box.input): 1}), moved("OUT", {("shaft", box.output): 1})
    if not turns(solver(rows), end, start):
        return "needed"
    with_flanges_held = solver(rows + [{start: 1}, {end: 1}])
    return "unsettled" if with_flanges_held(near) == with_flanges_held(far) else "none"


def joined(pieces):
    found = []
    for left, right in pieces:
        found.append((found.pop()[0] if found and found[-1][1] == left else left, right))
    return found


def check_stretches(copy, box):
    """A shaft is bold between the route's first and last joints on it, unless it has no torque."""
    engaged = engaged_in(copy, box)
    joints = laws(box, engaged)
    speed = solver(joints.values())
    tubes = {name: tube(group) for name, group in named(copy, "shaft").items()}
    contacts = contacts_in(copy, box, engaged, tubes)
    has_ratio = ": ratio " in heading(copy)
    seen["locked"] += heading(copy).endswith("LOCKED")
    for shaft, own in tubes.items():
        drawn = stretches_of(copy, shaft)
        for stretch in drawn:
            assert own.left <= stretch.left and stretch.right <= own.right, f"{shaft} is too short"
            assert (stretch.y, stretch.radius) == (own.y, own.radius), f"a stretch is off {shaft}"
        bold = [(stretch.left, stretch.right) for stretch in drawn if stretch.left < stretch.right]

        row = [contact for contact in contacts if contact.shaft == shaft]
        loads = {(a.x, b.x): "unsettled" for a, b in zip(row, row[1:])}
        for at, (left, right) in enumerate(loads if has_ratio else ()):
            # A shaft that's held carries no power, even if it takes the reaction.
            beyond = {contact.joint for contact in row[at + 1 :]}
            load = load_on(box, joints, shaft, beyond) if speed(("shaft", shaft)) else "none"
            loads[left, right] = load
            is_bold = any(a < right and left < b for a, b in bold)
            assert load != "none" or not is_bold, f"{shaft} has no torque from {left} to {right}"
            assert load != "needed" or is_bold, f"{shaft} carries power from {left} to {right}"
            seen["shared"] += is_bold and load == "unsettled"

        ends = itertools.combinations_with_replacement([c.x for c in row if c.is_lit], 2)
        allowed = [
            joined(p for p in loads if first <= p[0] and p[1] <= last and loads[p] != "none")
            for first, last in ends
            if all(first <= contact.x <= last for contact in row if contact.is_certain)
        ]
        assert bold in (allowed or [[]]), f"{shaft} is bold at {bold}, and not at one of {allowed}"
        seen["split"] += len(bold) > 1


def check_all(texts):
    for sheet in draw_all(texts):
        for copy in sheet.copies:
            with checking(sheet, copy):
                check_stretches(copy, sheet.box)


def twin_sets(rng):
    """Two sets that share two shafts, so their torques cancel on both if their teeth agree."""
    first, second, other = rng.sample(MEMBERS, 3)
    lines = ["shaft in"]
    lines += [f"shaft {name} with in" for name in ("arm", "mid", "out", "tail")]
    lines += ["input in", f"output {rng.choice(['out', 'out', 'out', 'tail'])}", "clutch K out tail"]
    for name, own in [("A", "in"), ("B", "mid")]:
        on = {first: "arm", second: "out", other: own}
        members = f"sun 24 on {on['sun']} ring {rng.choice([48] * 7 + [60])} on {on['ring']}"
        lines.append(f"planetary {name} {members} carrier on {on['carrier']}")

    # Each countershaft joins the same two gears.
    lines += ["gear m 24 on mid", f"gear o 24 on {rng.choice(['out', 'out', 'out', 'arm', 'tail'])}"]
    for i in range(rng.randint(1, 2)):
        lines += [f"shaft lay{i}", f"gear a{i} 36 on lay{i}", f"gear b{i} 24 loose on lay{i}"]
        lines += [f"mesh m a{i}", f"mesh o b{i}", f"clutch C{i} b{i}"]
    every = " ".join(line.split()[1] for line in lines if line.startswith("clutch"))
    lines += ["gear pump 20 on out", "brake B mid", "clutch D in mid"]
    speeds = ["K C0", every, "K B", "K D", "K C0 B", "K B D"]
    return "\n".join(lines + [f"speed {at} {clutches}" for at, clutches in enumerate(speeds)])


# The two rings' torques cancel, so all the power reaches the output through the gears.
CANCEL = """
    shaft in
    shaft arm with in
    shaft mid with in
    shaft out with in
    shaft lay
    input in
    output out
    planetary A sun 24 on in ring 48 on out carrier on arm
    planetary B sun 24 on mid ring 48 on out carrier on arm
    gear m 24 on mid
    gear l1 36 on lay
    mesh m l1
    gear l2 24 on lay
    gear o 24 on out
    mesh l2 o
"""
table = run(CANCEL, "--table")
assert table.splitlines()[1:] == ["1      none      3/2 (1.500 : 1)  the output turns with the input"]
_, first = draw(CANCEL).copies
bold = [(stretch.left, stretch.right) for stretch in stretches_of(first, "out")]
rings = tuple(sorted(foot(first, "ring", f"{name} ring") for name in "AB"))
assert bold == [rings, (foot(first, "gear", "o"), foot(first, "terminal", "OUT"))], bold
assert named(first, "shaft")["out"].get("class") == "shaft idle"

count = int(os.environ.get("GEARBOXES", "24"))
check_all([CANCEL] + [example(f"{name}.box") for name in ("simpson", "truck", "eight")])
check_all([make(random.Random(seed)) for seed in range(count) for make in (twin_sets, random_automatic)])
assert all(seen[kind] > count / 4 for kind in ("split", "shared", "locked")), seen
