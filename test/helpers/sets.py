"""Checks rules 4, 5, 6 and 10 on a speed's copy of a gearbox with sets or brakes."""
from .description import MEMBERS, is_jammed, laws, solver, turns
from .motion import arrows, caption, check_ratio, engaged_in, heading, is_filled
from .shapes import blocks, named, outline, touch


def check_automatic_speed(copy, box, meanings):
    """Returns which kind of copy this is, and the sets that are highlighted."""
    engaged = engaged_in(copy, box)
    joints = laws(box, engaged)
    speed = solver(joints.values())
    start, end = ("shaft", box.input), ("shaft", box.output)
    verdict = heading(copy).partition(": ")[2]
    if is_jammed(box.joints([name for name in engaged if name in box.clutches])):
        kind = "jam"
        assert verdict == "LOCKED" and "would make both" in caption(copy)
    elif not speed(start):
        kind = "stall"
        assert verdict == "LOCKED" and caption(copy).endswith("the input can't turn")
    elif not speed(end):
        kind = "held"
        assert verdict == "held" and caption(copy).endswith("the output is held still")
    else:
        kind = check_ratio(verdict, caption(copy), turns(speed, end, start))

    def look(group):
        return meanings[group.get("color")]

    parts = [(group, ("gear", name)) for name, group in named(copy, "gear").items()]
    for name, planetary in box.sets.items():
        parts += [(named(copy, m)[f"{name} {m}"], ("shaft", planetary.shafts[m])) for m in MEMBERS]
    for group, part in parts:
        ratio = None if kind == "jam" else turns(speed, part, start)
        assert arrows(group) == ([] if ratio is None else [1 if ratio > 0 else -1]), part
    parts += [(group, ("shaft", name)) for name, group in named(copy, "shaft").items()]
    parts += [(named(copy, "brake")[name], ("shaft", shaft)) for name, shaft in box.brakes.items()]
    for group, part in parts:
        # What stops the input may itself be free to turn, as where two branches cancel.
        is_locked = kind in ("jam", "stall") and look(group) == "locked"
        assert is_locked or (look(group) == "held still") == (not speed(part)), part

    for name, group in named(copy, "brake").items():
        walls = [outline(path) for path in named(copy, "housing")[name][1::2]]
        for pad in blocks(group):
            grips = any(touch(outline(pad), wall) for wall in walls)
            assert is_filled(pad) == grips == (name in engaged), f"{name} is in the wrong state"

    # The sets that aren't highlighted could all be left out.
    planets = named(copy, "planet")
    lit = {name for name in planets if look(planets[name]) in ("carries power", "locked")}
    if kind in ("with", "against", "stall"):
        still = {name for name in box.sets if not any(map(speed, joints["set", name]))}
        kept = lit if kind == "stall" else lit | still
        rest = solver(row for (k, name), row in joints.items() if k != "set" or name in kept)
        is_enough = not rest(start) if kind == "stall" else turns(rest, end, start)
        assert is_enough, "a set that's needed isn't highlighted"
    else:
        assert not lit
    return kind, lit
