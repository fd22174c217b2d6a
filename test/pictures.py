#!/usr/bin/env python3
"""Reads back the sheets of gearboxes with no set or brake, and checks what's really drawn."""
import hashlib
import os
import random
import re
from collections import Counter
from fractions import Fraction

from helpers.description import Gearbox
from helpers.gearboxes import EXAMPLES, example, random_ordinary, with_spares
from helpers.program import draw, draw_unless_refused, run
from helpers.shapes import groups, title
from helpers.sheets import check_sheet


def with_loops(text, rng):
    """Adds rings of gears and random speeds, with few tooth counts so that some loops agree."""
    text = re.sub(r"(?m)^(gear \S+) \d+", lambda m: f"{m[1]} {rng.choice([24, 24, 24, 36])}", text)
    box, lines = Gearbox(text), [text]
    for middle in box.gears:
        mates = sorted(g for pair in box.meshes if middle in pair for g in pair - {middle})
        if len(mates) > 1 and frozenset(mates[:2]) not in box.meshes and rng.random() < 0.1:
            box.meshes.add(frozenset(mates[:2]))
            lines.append(f"mesh {mates[0]} {mates[1]}")
    for tenths in (2, 4, 6, 8, 10):
        engaged = [name for name in box.clutches if rng.randrange(10) < tenths]
        lines.append(f"speed {tenths} {' '.join(engaged)}")
    return "\n".join(lines)


def splitter(count):
    """One gear drives this many outputs, and at most two of them can touch it."""
    lines = ["shaft engine", "input engine", "gear hub 60 on engine"]
    for i in range(count):
        lines += [f"shaft pump{i}", f"gear p{i} {20 + i} on pump{i}", f"mesh hub p{i}"]
    return "\n".join(lines + ["output pump0"])


def step_ups(rng):
    """Ten speeds with ratios down to 10^-18, often on a half or just below a power of ten."""
    lines = ["shaft drum", "shaft fan", "input drum", "output fan"]
    for i in range(10):
        scale = 10 ** rng.randint(3, 18)
        large = rng.choice([scale, rng.randint(1, scale)])
        small = rng.choice([rng.randint(1, 99), rng.randrange(1005, 9999, 10), rng.randint(9990, 9999)])
        lines += [f"gear a{i} {large} loose on drum", f"gear b{i} {small} on fan"]
        lines += [f"mesh a{i} b{i}", f"clutch C{i} a{i}"]
    return "\n".join(lines)


def check_long_chain(count):
    """A row of two-speed stages, whose ratio is far beyond 64 bits."""
    lines, ratio, lit = ["shaft s0", "input s0"], Fraction(1), set()
    for i in range(1, count + 1):
        lines.append(f"shaft s{i}")
        for way, (a, b) in {"lo": (17, 41 + i % 7), "hi": (31, 29)}.items():
            lines += [f"gear a{way}{i} {a} on s{i - 1}", f"gear b{way}{i} {b} loose on s{i}"]
            lines += [f"mesh a{way}{i} b{way}{i}", f"clutch {way}{i} b{way}{i}"]
        ratio *= Fraction(-(41 + i % 7), 17)
        lit |= {f"alo{i}", f"blo{i}"}
    lines += [f"output s{count}", "speed low " + " ".join(f"lo{i}" for i in range(1, count + 1))]
    sheet = draw("\n".join(lines))
    check_sheet(sheet)
    _, low = sheet.copies
    assert f"ratio {ratio} (" in title(groups(low, "heading")[0])
    assert {title(g) for g in groups(low, "gear") if g.get("class") == "gear power"} == lit
    assert not groups(low, "tie")


seen = Counter()  # The copies of each kind, to show that the gearboxes reach them all.

for path in EXAMPLES.glob("*.box"):
    if not Gearbox(path.read_text()).sets:  # automatics.py has the others.
        sheet = draw(path.read_text())
        seen += check_sheet(sheet).kinds
        assert len(sheet.copies) > 3, path

# These are the digests of their copies from before there were sets and brakes.
for name, digest in {
    "dual-clutch.box": "13fcd959cae6ed7e",
    "five-speed.box": "7e46a289a16806a3",
    "lathe-feed.box": "714b89264556795f",
    "twin-countershaft.box": "6d6fbcbc774121c0",
}.items():
    copies = "".join(re.split(r"<g class='copy'.*", run(example(name)))[1:])
    assert hashlib.sha256(copies.encode()).hexdigest().startswith(digest), f"{name} has changed"

for outputs in range(2, 13):
    seen += check_sheet(draw(splitter(outputs))).kinds

count = int(os.environ.get("GEARBOXES", "100"))
drawn = 0
for seed in range(count):
    rng = random.Random(seed)
    if sheet := draw_unless_refused(random_ordinary(rng)):
        drawn += 1
        seen += check_sheet(sheet).kinds

        # Spare shafts never get a gearbox refused.
        seen += check_sheet(draw(with_spares(sheet.text, rng))).kinds
assert drawn > 0.8 * count, drawn

for seed in range(2 * count):
    rng = random.Random(-seed)
    if sheet := draw_unless_refused(with_loops(random_ordinary(rng), rng)):
        seen += check_sheet(sheet).kinds
assert all(seen[kind] > count / 2 for kind in ("with", "against", "neutral", "locked")), seen

for seed in range(30):
    sheet = draw(step_ups(random.Random(seed)))
    check_sheet(sheet)
    assert len(sheet.copies) == 11

check_long_chain(101)
