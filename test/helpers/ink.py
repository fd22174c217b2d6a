"""Checks rule 11 on a diagram with sets or brakes, by following the lines that are really drawn."""
import itertools

from .description import MEMBERS
from .measures import label_box
from .shafts import check_nesting
from .shapes import SVG, Box, blocks, gaps, groups, lines, named, outline, paths, texts, touch, tube


def widened(box, by):
    return Box(box.left - by, box.top - by, box.right + by, box.bottom + by)


def ink(group):
    """Returns the lines of a part's first path, which leaves out its pads and its arrow."""
    return lines(paths(group)[0])


def pixels(drawn):
    return {(x, y) for l, t, r, b in drawn for x in range(l, r + 1) for y in range(t, b + 1)}


def shaft_under(group, tubes):
    """Returns the one shaft whose wall a part's lines touch."""
    [shaft] = {
        name
        for name, own in tubes.items()
        for y in (own.y - own.radius, own.y + own.radius)
        if any(touch(line, (own.left, y, own.right, y)) for line in ink(group))
    }
    return shaft


def limbs_in(diagram, box, tubes):
    """Returns each member, brake, bell and plate, with the shaft that it belongs to."""
    found = []
    for name, planetary in box.sets.items():
        found += [(named(diagram, m)[f"{name} {m}"], planetary.shafts[m]) for m in MEMBERS]
    found += [(named(diagram, "brake")[name], shaft) for name, shaft in box.brakes.items()]
    for name, shafts in box.clutches.items():
        if len(shafts) == 2:
            halves = [named(diagram, kind)[name] for kind in ("clutch", "plate")]
            found += [(half, shaft_under(half, tubes)) for half in halves]
            assert {shaft for _, shaft in found[-2:]} == set(shafts), f"{name} joins other shafts"
    return found


def check_gaps(diagram):
    """A gear, a disc or a dashed tie runs through every gap, and comes out on both sides of it."""
    limbs = [g for kind in (*MEMBERS, "brake", "clutch", "plate") for g in groups(diagram, kind)]
    others = groups(diagram, "gear") + groups(diagram, "tie")
    upright = [line for group in limbs + others for line in ink(group) if line.left == line.right]
    for group in limbs:
        for gap in gaps(group):
            inside = [line for line in upright if gap.left < line.left < gap.right]
            for y in range(gap.top - 4, gap.top + 5):
                # The pen reaches a pixel past a gear's bar, to meet its mate's.
                is_inked = any(line.top - 1 <= y <= line.bottom + 1 for line in inside)
                assert is_inked, f"nothing passes through the gap at {gap}"


def find_breaks(own, wall, crossers):
    """Follows half a limb from its shaft's wall. Returns each gap, which has just one crosser."""
    reached, rest, breaks = [wall], list(own), []
    while rest:
        met = [line for line in rest if any(touch(line, other) for other in reached)]
        if not met:
            jumps = [
                (max(a.left, b.left) - min(a.right, b.right), min(a.right, b.right), a)
                for a, b in itertools.product(rest, reached[1:])
                if a.top == a.bottom == b.top == b.bottom
            ]
            assert jumps, "a limb comes apart"
            width, left, line = min(jumps)
            assert sum(left < x < left + width for x in crossers) == 1, "a gap has no reason"
            met, breaks = [line], breaks + [Box(left, line.top, left + width, line.top)]
        reached += met
        rest = [line for line in rest if line not in met]
    return breaks


def check_ink(diagram, box):
    """Returns the number of crossings."""
    tubes = {name: tube(group) for name, group in named(diagram, "shaft").items()}
    check_nesting(tubes, box)
    limbs = limbs_in(diagram, box, tubes)
    gears = named(diagram, "gear")

    # A hollow shaft's second path has its ends.
    owned = [(shaft, ink(group)) for group, shaft in limbs]
    for name, group in named(diagram, "shaft").items():
        owned.append((name, lines(*paths(group)[: 2 if tubes[name].radius else 1])))
    for (a, lines_a), (b, lines_b) in itertools.combinations(owned, 2):
        is_apart = not any(touch(widened(p, 4), q) for p in lines_a for q in lines_b)
        assert a == b or is_apart, f"lines of {a} and {b} touch"
    others = [*gears.values(), *named(diagram, "housing").values()]
    for (group, _), other in itertools.product(limbs, others):
        assert not any(touch(widened(p, 3), q) for p in ink(group) for q in ink(other))

    crossings = 0
    for group, shaft in limbs:
        own = tubes[shaft]
        assert shaft_under(group, tubes) == shaft
        above = [line for line in ink(group) if line.top < own.y]
        below = [line for line in ink(group) if line not in above]
        folded = [Box(l, int(2 * own.y - b), r, int(2 * own.y - t)) for l, t, r, b in below]
        coaxial = [other for other, on in limbs if tubes[on].y == own.y]
        coaxial += [gears[name] for name, gear in box.gears.items() if tubes[gear.shaft].y == own.y]
        crossers = {line.left for other in coaxial for line in ink(other) if line.left == line.right}
        wall = Box(own.left, own.y - own.radius, own.right, own.y - own.radius)
        upper, lower = (find_breaks(half, wall, crossers) for half in (above, folded))
        assert pixels(above + upper) == pixels(folded + lower), "the two halves differ"
        crossings += len({*upper, *lower})

    for name in box.sets:
        check_set(diagram, box, name, limbs)
    check_labels(diagram, [line for _, own in owned for line in own])
    check_no_limb_beyond_flanges(diagram, box, tubes, limbs)
    return crossings


def check_set(diagram, box, name, limbs):
    """The sun, the planets and the ring meet in one column, and the carrier runs through."""
    sun, ring, carrier = (named(diagram, m)[f"{name} {m}"] for m in MEMBERS)
    planets = named(diagram, "planet")[name]
    assert texts(planets) + texts(sun) + texts(ring) == [name, *map(str, box.sets[name][:2])]
    reach, teeth = outline(paths(planets)[0]), outline(paths(sun)[0])
    assert (reach.left, reach.right) == (teeth.left, teeth.right)
    for inner, outer in [(teeth, planets), (reach, ring)]:
        for y in (inner.top - 2, inner.bottom + 2):
            assert (reach.left, y, reach.right, y) in ink(outer), f"{name} doesn't mesh"
    pin = (reach.top + teeth.top - 2) / 2
    pins = [line for line in ink(carrier) if line.top == line.bottom == pin]
    assert any(line.left < reach.left and reach.right < line.right for line in pins)
    for group, _ in limbs:
        if group not in (sun, ring):
            assert not any(touch(widened(p, 3), q) for p in ink(group) for q in ink(planets))


def check_labels(diagram, drawn):
    grips = groups(diagram, "clutch") + groups(diagram, "brake")
    obstacles = drawn + [outline(pad) for group in grips for pad in blocks(group)]
    for text in diagram.iter(SVG + "text"):
        assert not any(touch(label_box(text), line) for line in obstacles), f"{text.text} is hit"


def check_no_limb_beyond_flanges(diagram, box, tubes, limbs):
    for word, shaft in [("IN", box.input), ("OUT", box.output)]:
        x = ink(named(diagram, "terminal")[word])[0].left
        sides = {line.left > x for g, s in limbs if tubes[s].y == tubes[shaft].y for line in ink(g)}
        assert sides <= {True} or (word == "OUT" and sides == {False}), f"a limb is beyond {word}"
