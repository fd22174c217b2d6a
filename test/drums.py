#!/usr/bin/env python3
"""Reads back sheets whose drums pass over gears, and checks where their lines are broken."""
import os
import random
from collections import Counter

from helpers.gearboxes import example
from helpers.measures import gear_box
from helpers.program import draw, draw_all
from helpers.shapes import gaps, groups, named, touch
from helpers.sheets import check_sheet

# G1 reaches up into K2's drum, and nothing reaches its other line.
sheet = draw(example("dual-clutch.box") + "order G1 G2 G3")
check_sheet(sheet)
for copy in sheet.copies:
    found = gaps(named(copy, "clutch")["K2"])
    assert len(found) == 1 and touch(found[0], gear_box(named(copy, "gear")["G1"])), found

SMALL = """
    shaft engine
    shaft odd with engine
    shaft even around odd
    input engine
    output odd
    clutch K1 engine odd
    clutch K2 engine even
    gear a 12 on odd
    gear b 30 on even
    gear c 30 on odd
    order a b c
"""
sheet = draw(SMALL)
check_sheet(sheet)
for copy in sheet.copies:
    assert not gaps(named(copy, "clutch")["K2"])


def with_train(text, rng):
    """Gives gear a any size, and up to four more gears in its column, some of which are tied."""
    lines, names = [text.replace("gear a 12", f"gear a {rng.randint(8, 60)}")], ["a"]
    for i in range(rng.randint(0, 4)):
        lines += [f"shaft lay{i}", f"gear m{i} {rng.randint(8, 60)} on lay{i}"]
        lines += [f"mesh m{i} {mate}" for mate in rng.sample(names, rng.randint(1, min(i + 1, 2)))]
        names.append(f"m{i}")
    return "\n".join(lines)


# The gear grows until its rim comes up to the drum's line, and then with a mate until it's past.
sizes = [(teeth, "") for teeth in range(30, 42)]
sizes += [(teeth, "shaft lay\ngear m 40 on lay\nmesh a m") for teeth in range(20, 100, 2)]
texts = [SMALL.replace("gear a 12", f"gear a {teeth}") + mate for teeth, mate in sizes]
for sheet in draw_all(texts):
    check_sheet(sheet)

count = int(os.environ.get("GEARBOXES", "60"))
texts = [with_train(SMALL, random.Random(seed)) for seed in range(count)]
seen = Counter()  # The sheets with none, one and both of the drum's lines broken.
for sheet in draw_all(texts):
    check_sheet(sheet)
    seen[sum(len(gaps(clutch)) for clutch in groups(sheet.copies[0], "clutch"))] += 1
assert all(seen[lines] > count / 10 for lines in (0, 1, 2)), seen

# These orders leave gear a under the ring's drum, or the carrier's.
UNDER_A_SET = """
    shaft in
    shaft drum with in
    shaft arm with in
    input in
    output arm
    planetary P sun 30 on in ring 60 on drum carrier on arm
    gear first 12 on {0}
    gear a 12 on {1}
    gear b 12 on {1}
    gear last 12 on drum
    order first a b last
"""
both = [UNDER_A_SET.format("in", "arm"), UNDER_A_SET.format("arm", "in")]
texts = [with_train(both[seed % 2], random.Random(seed)) for seed in range(count // 2)]
for sheet in draw_all(texts):
    check_sheet(sheet)
