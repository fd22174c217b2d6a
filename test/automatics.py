#!/usr/bin/env python3
"""Reads back the sheets of gearboxes with sets and brakes, and checks what's really drawn."""
import os
import random
import subprocess
import xml.etree.ElementTree as ET
from collections import Counter

from helpers.description import MEMBERS, Gearbox, is_jammed, laws, solver, turns
from helpers.gearboxes import example, random_automatic
from helpers.ink import check_gaps, check_ink, ink
from helpers.measures import check_geometry, check_order, check_ties
from helpers.motion import arrows, caption, check_ratio, engaged_in, heading, is_filled
from helpers.shapes import blocks, groups, named, outline, touch

seen = Counter()


def check_copy(copy, box, meanings):
    engaged = engaged_in(copy, box)
    joints = laws(box, engaged)
    speed = solver(joints.values())
    start, end = ("shaft", box.input), ("shaft", box.output)
    verdict = heading(copy).partition(": ")[2]
    if is_jammed(box.joints([name for name in engaged if name in box.clutches])):
        kind = "jam"
        assert verdict == "LOCKED" and "would make both" in caption(copy)
    elif not speed(start):
        kind = "stall"
        assert verdict == "LOCKED" and caption(copy).endswith("the input can't turn")
    elif not speed(end):
        kind = "held"
        assert verdict == "held" and caption(copy).endswith("the output is held still")
    else:
        kind = check_ratio(verdict, caption(copy), turns(speed, end, start))
    seen[kind] += 1

    def look(group):
        return meanings[group.get("color")]

    parts = [(group, ("gear", name)) for name, group in named(copy, "gear").items()]
    for name, planetary in box.sets.items():
        parts += [(named(copy, m)[f"{name} {m}"], ("shaft", planetary.shafts[m])) for m in MEMBERS]
    for group, part in parts:
        ratio = None if kind == "jam" else turns(speed, part, start)
        assert arrows(group) == ([] if ratio is None else [1 if ratio > 0 else -1]), part
    parts += [(group, ("shaft", name)) for name, group in named(copy, "shaft").items()]
    parts += [(named(copy, "brake")[name], ("shaft", shaft)) for name, shaft in box.brakes.items()]
    for group, part in parts:
        # What stops the input may itself be free to turn, as where two branches cancel.
        is_locked = kind in ("jam", "stall") and look(group) == "locked"
        assert is_locked or (look(group) == "held still") == (not speed(part)), part

    for name, group in named(copy, "brake").items():
        walls = [outline(path) for path in named(copy, "housing")[name][1::2]]
        for pad in blocks(group):
            grips = any(touch(outline(pad), wall) for wall in walls)
            assert is_filled(pad) == grips == (name in engaged), f"{name} is in the wrong state"

    # The sets that aren't highlighted could all be left out.
    planets = named(copy, "planet")
    lit = {name for name in planets if look(planets[name]) in ("carries power", "locked")}
    if kind in ("with", "against", "stall"):
        still = {name for name in box.sets if not any(map(speed, joints["set", name]))}
        kept = lit if kind == "stall" else lit | still
        rest = solver(row for (k, name), row in joints.items() if k != "set" or name in kept)
        is_enough = not rest(start) if kind == "stall" else turns(rest, end, start)
        assert is_enough, "a set that's needed isn't highlighted"
    else:
        assert not lit
    return lit


def draw(text):
    """Returns the number of crossings, and the sets that are highlighted in each speed."""
    run = subprocess.run([os.environ["PROGRAM"]], input=text, capture_output=True, text=True)
    if run.returncode == 1 and "with the gears in the order given" in run.stderr:
        return None
    assert run.returncode == 0, run.stderr + text
    box, sheet = Gearbox(text), ET.fromstring(run.stdout)
    meanings = {group.get("color"): name for name, group in named(sheet, "sample").items()}
    plain, *copies = groups(sheet, "copy")
    try:
        check_geometry(plain, box.meshes)
        check_ties(plain)
        crossings = check_ink(groups(plain, "diagram")[0], box)
        for copy in [plain, *copies]:
            check_gaps(copy)
            check_order(copy, box)
            for kind in (*MEMBERS, "planet", "brake", "plate"):
                assert list(map(ink, groups(copy, kind))) == list(map(ink, groups(plain, kind)))
        return crossings, {heading(c).split(":")[0]: check_copy(c, box, meanings) for c in copies}
    except AssertionError:
        print(text)
        raise


if __name__ == "__main__":
    lit = {"1": {"front", "rear"}, "2": {"front"}, "3": {"front"}, "R": {"rear"}}
    assert draw(example("simpson.box")) == (0, {f"Speed {name}": lit[name] for name in lit})
    assert draw(example("truck.box"))[0] == 0
    assert draw(example("eight.box"))[0] == 1

    # Five sets, and eight clutches and brakes.
    five_sets = example("eight.box").replace("output out", "") + """
        shaft drum with in
        shaft tail with in
        output tail
        planetary P5 sun 30 on out ring 70 on drum carrier on tail
        brake L drum
        clutch H drum tail
        clutch F in link
    """
    assert draw(five_sets)[0] <= 2

    seeds = range(int(os.environ.get("GEARBOXES", "80")))
    crossed = sum(draw(random_automatic(random.Random(seed)))[0] > 0 for seed in seeds)
    assert crossed > len(seeds) / 10, crossed
    assert len(seen) == 6 and min(seen.values()) >= 3, seen
