#!/usr/bin/env python3
"""Reads the built program's SVG files back, and checks the rules on what's really drawn."""
import hashlib
import os
import random
import re
import subprocess
import xml.etree.ElementTree as ET
from collections import Counter
from fractions import Fraction

from helpers.description import Gearbox
from helpers.gearboxes import EXAMPLES, random_ordinary, with_spares
from helpers.ink import check_gaps, check_ink
from helpers.measures import check_geometry, check_order, check_ties
from helpers.motion import check_key, check_motion, heading
from helpers.route import check_route, legend
from helpers.shafts import check_shafts
from helpers.shapes import groups, title

seen = Counter()  # The copies of each kind, to show that the random gearboxes reach them all.


def is_refusal(message, box):
    """Whether it blames the nesting, or for an order, a flange on the shaft that has it."""
    flanges = [("IN", box.input), ("OUT", box.output)] if box.orders else []
    reasons = [f"{word} on shaft {shaft} would have to stand between" for word, shaft in flanges]
    return any(reason in message for reason in ["however these shafts are nested", *reasons])


def draw(text, *options):
    run = subprocess.run([os.environ["PROGRAM"], *options], input=text, capture_output=True, text=True)
    box = Gearbox(text)
    if run.returncode == 1 and is_refusal(run.stderr, box):
        return None
    assert run.returncode == 0, run.stderr + text
    sheet = ET.fromstring(run.stdout)
    check_key(sheet)
    meanings = legend(sheet)
    copies = groups(sheet, "copy")
    assert not box.speeds or len(copies) == 1 + len(box.speeds)
    for at, copy in enumerate(copies):
        try:
            if at < 3:
                check_geometry(copy, box.meshes)
                check_ties(copy)
                check_shafts(groups(copy, "diagram")[0], box)
                if groups(copy, "plate"):
                    assert box.orders, "only an order may break a drum"
                    seen["broken"] += check_ink(groups(copy, "diagram")[0], box) > 0
            check_gaps(copy)
            check_order(copy, box)
            kind = check_motion(copy, box)
            check_route(copy, box, kind, meanings)
            seen[kind] += 1
        except AssertionError:
            print(text, heading(copy), sep="\n")
            raise
    return copies


def with_loops(text, rng):
    """Adds rings of gears and random speeds, with few tooth counts so that some loops agree."""
    text = re.sub(r"(?m)^(gear \S+) \d+", lambda m: f"{m[1]} {rng.choice([24, 24, 24, 36])}", text)
    box, lines = Gearbox(text), [text]
    for middle in box.gears:
        mates = sorted(g for pair in box.meshes if middle in pair for g in pair - {middle})
        if len(mates) > 1 and frozenset(mates[:2]) not in box.meshes and rng.random() < 0.1:
            box.meshes.add(frozenset(mates[:2]))
            lines.append(f"mesh {mates[0]} {mates[1]}")
    for tenths in (2, 4, 6, 8, 10):
        engaged = [name for name in box.clutches if rng.randrange(10) < tenths]
        lines.append(f"speed {tenths} {' '.join(engaged)}")
    return "\n".join(lines)


def splitter(count):
    """One gear drives this many outputs, and at most two of them can touch it."""
    lines = ["shaft engine", "input engine", "gear hub 60 on engine"]
    for i in range(count):
        lines += [f"shaft pump{i}", f"gear p{i} {20 + i} on pump{i}", f"mesh hub p{i}"]
    return "\n".join(lines + ["output pump0"])


def step_ups(rng):
    """Ten speeds with ratios down to 10^-18, often on a half or just below a power of ten."""
    lines = ["shaft drum", "shaft fan", "input drum", "output fan"]
    for i in range(10):
        scale = 10 ** rng.randint(3, 18)
        large = rng.choice([scale, rng.randint(1, scale)])
        small = rng.choice([rng.randint(1, 99), rng.randrange(1005, 9999, 10), rng.randint(9990, 9999)])
        lines += [f"gear a{i} {large} loose on drum", f"gear b{i} {small} on fan"]
        lines += [f"mesh a{i} b{i}", f"clutch C{i} a{i}"]
    return "\n".join(lines)


def check_long_chain(count):
    """A row of two-speed stages, whose ratio is far beyond 64 bits."""
    lines, ratio, lit = ["shaft s0", "input s0"], Fraction(1), set()
    for i in range(1, count + 1):
        lines.append(f"shaft s{i}")
        for way, (a, b) in {"lo": (17, 41 + i % 7), "hi": (31, 29)}.items():
            lines += [f"gear a{way}{i} {a} on s{i - 1}", f"gear b{way}{i} {b} loose on s{i}"]
            lines += [f"mesh a{way}{i} b{way}{i}", f"clutch {way}{i} b{way}{i}"]
        ratio *= Fraction(-(41 + i % 7), 17)
        lit |= {f"alo{i}", f"blo{i}"}
    lines += [f"output s{count}", "speed low " + " ".join(f"lo{i}" for i in range(1, count + 1))]
    _, low = draw("\n".join(lines))
    assert f"ratio {ratio} (" in title(groups(low, "heading")[0])
    assert {title(g) for g in groups(low, "gear") if g.get("class") == "gear power"} == lit
    assert not groups(low, "tie")


if __name__ == "__main__":
    for example in EXAMPLES.glob("*.box"):
        if not Gearbox(example.read_text()).sets:  # automatics.py has the others.
            assert len(draw(example.read_text())) > 3, example

    # These are the digests of their copies from before there were sets and brakes.
    for name, digest in {
        "dual-clutch.box": "13fcd959cae6ed7e",
        "five-speed.box": "7e46a289a16806a3",
        "lathe-feed.box": "714b89264556795f",
        "twin-countershaft.box": "6d6fbcbc774121c0",
    }.items():
        sheet = subprocess.check_output([os.environ["PROGRAM"], EXAMPLES / name], text=True)
        copies = "".join(re.split(r"<g class='copy'.*", sheet)[1:])
        assert hashlib.sha256(copies.encode()).hexdigest().startswith(digest), f"{name} has changed"

    for count in range(2, 13):
        assert draw(splitter(count))

    seeds = range(int(os.environ.get("GEARBOXES", "100")))
    drawn = 0
    for seed in seeds:
        rng = random.Random(seed)
        text = random_ordinary(rng)
        if draw(text):
            drawn += 1
            assert draw(with_spares(text, rng)), f"spare shafts got this refused:\n{text}"
    assert drawn > 0.8 * len(seeds), drawn

    for seed in range(2 * len(seeds)):
        rng = random.Random(-seed)
        draw(with_loops(random_ordinary(rng), rng))
    assert all(seen[kind] > len(seeds) / 2 for kind in ("with", "against", "neutral", "locked")), seen

    for seed in range(30):
        assert len(draw(step_ups(random.Random(seed)))) == 11

    check_long_chain(101)
