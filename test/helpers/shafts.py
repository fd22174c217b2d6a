"""Checks rules 3 and 9 on a diagram: how its shafts nest, what stands on them, and where they end."""
import itertools

from .shapes import SVG, blocks, feet, lines, named, outline, paths, texts, touch, tube


def surrounds(outer, inner):
    return outer.radius > inner.radius and inner.left < outer.left and outer.right < inner.right


def check_shafts(diagram, box):
    tubes = {name: tube(group) for name, group in named(diagram, "shaft").items()}
    assert tubes.keys() == box.axes.keys()
    check_nesting(tubes, box)

    def check_stands_on(shaft, group, points, clearance=0):
        """The points are on both walls of the shaft, where no other shaft covers it."""
        own = tubes[shaft]
        reach = own.radius + clearance
        assert {y for _, y in points} == {own.y - reach, own.y + reach}, f"{texts(group)} floats"
        left, right = min(points)[0], max(points)[0]
        assert own.left <= left and right <= own.right, f"{texts(group)} is off {shaft}"
        for name, other in tubes.items():
            if other.y == own.y and other.radius > own.radius:
                assert right < other.left or other.right < left, f"{name} buries {texts(group)}"

    def check_cuts_only(shafts, group):
        drawn = lines(*paths(group))
        for name, other in tubes.items():
            for y in {other.y - other.radius, other.y + other.radius}:
                wall = (other.left, y, other.right, y)
                is_cut = any(touch(line, wall) for line in drawn)
                assert name in shafts or not is_cut, f"{texts(group)} cuts {name}"

    gears = named(diagram, "gear")
    assert gears.keys() == box.gears.keys()
    for name, group in gears.items():
        gear = box.gears[name]
        assert texts(group) == [name, str(gear.teeth)]
        check_stands_on(gear.shaft, group, feet(group), clearance=5 if gear.is_loose else 0)
        dots = {(int(dot.get("cx")), int(dot.get("cy"))) for dot in group.iter(SVG + "circle")}
        assert dots == (set() if gear.is_loose else set(feet(group))), f"{name} has the wrong hub"
        check_cuts_only([gear.shaft], group)

    clutches = named(diagram, "clutch")
    assert clutches.keys() == box.clutches.keys()
    for name, group in clutches.items():
        assert texts(group) == [name]
        match box.clutches[name]:
            case [gear]:
                upper, lower = (outline(block) for block in blocks(group))
                shaft = box.gears[gear].shaft
                check_stands_on(shaft, group, [(upper.left, upper.bottom), (lower.right, lower.top)])
                check_cuts_only([shaft], group)
                nearest = min(
                    (other for other in gears if box.gears[other].shaft == shaft),
                    key=lambda other: abs(feet(gears[other])[0][0] - upper.left - 5),
                )
                assert nearest == gear, f"{name} is beside {nearest}"
            case shafts:
                for shaft, points in drum_feet(diagram, name, shafts, tubes).items():
                    check_stands_on(shaft, group, points)
                check_cuts_only(shafts, group)

    terminals = named(diagram, "terminal")
    for word, shaft in [("IN", box.input), ("OUT", box.output)]:
        assert texts(terminals[word])[1] == shaft
        check_stands_on(shaft, terminals[word], feet(terminals[word]))
    drums = [group for name, group in clutches.items() if len(box.clutches[name]) == 2]
    check_no_shaft_beyond_flanges(tubes, terminals, [*gears.values(), *drums], box)


def check_no_shaft_beyond_flanges(tubes, terminals, parts, box):
    """IN faces left. OUT faces away from the gears and clutches on its axis, or else right."""
    for word, own in [("IN", box.input), ("OUT", box.output)]:
        x, y = feet(terminals[word])[0][0], tubes[own].y
        outlines = [outline(paths(part)[0]) for part in parts]
        faces_left = word == "IN" or any(o.top + o.bottom == 2 * y and o.left > x for o in outlines)
        for name, other in tubes.items():
            if other.y == y and name not in (box.input, box.output):
                assert other.right > x if faces_left else other.left < x, f"{name} is beyond {word}"


def check_nesting(tubes, box):
    hollow = set()
    for (a, tube_a), (b, tube_b) in itertools.permutations(tubes.items(), 2):
        is_coaxial = box.axes[a] == box.axes[b]
        assert (tube_a.y == tube_b.y) == is_coaxial, f"{a} or {b} is on the wrong axis"
        are_apart = tube_a.right < tube_b.left or tube_b.right < tube_a.left
        if not is_coaxial:
            assert are_apart or abs(tube_a.y - tube_b.y) > tube_a.radius + tube_b.radius
        elif surrounds(tube_a, tube_b):
            hollow.add(a)
        else:
            assert are_apart or surrounds(tube_b, tube_a), f"{a} and {b} overlap"

    assert hollow == {name for name in tubes if tubes[name].radius > 0}, "a sleeve has no core"
    for name, core in box.cores.items():
        assert surrounds(tubes[name], tubes[core]), f"{name} isn't around {core}"


def drum_feet(diagram, name, shafts, tubes):
    """Returns where a clutch between two shafts stands on each of them."""
    group = named(diagram, "clutch")[name]
    # The plate of a breakable drum is a part of its own.
    bell, plate = feet(group)[:2], feet(group)[2:] or feet(named(diagram, "plate")[name])
    x, y = bell[0]
    first = tubes[shafts[0]]
    has_bell = first.left <= x <= first.right and y == first.y - first.radius
    return dict(zip(shafts, (bell, plate) if has_bell else (plate, bell)))
