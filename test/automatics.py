#!/usr/bin/env python3
"""Reads back the sheets of gearboxes with sets and brakes, and checks what's really drawn."""
import os
import random
from collections import Counter

from helpers.gearboxes import example, random_automatic
from helpers.program import draw_all
from helpers.sheets import check_sheet

# Five sets, and eight clutches and brakes.
FIVE_SETS = example("eight.box").replace("output out", "") + """
    shaft drum with in
    shaft tail with in
    output tail
    planetary P5 sun 30 on out ring 70 on drum carrier on tail
    brake L drum
    clutch H drum tail
    clutch F in link
"""

count = int(os.environ.get("GEARBOXES", "80"))
texts = [example(f"{name}.box") for name in ("simpson", "truck", "eight")] + [FIVE_SETS]
texts += [random_automatic(random.Random(seed)) for seed in range(count)]
found = [check_sheet(sheet) for sheet in draw_all(texts)]
simpson, truck, eight, five_sets, *others = found

lit = {"1": {"front", "rear"}, "2": {"front"}, "3": {"front"}, "R": {"rear"}}
assert simpson.lit_sets == {f"Speed {name}": lit[name] for name in lit}
assert simpson.crossings == 0 and truck.crossings == 0
assert eight.crossings == 1 and five_sets.crossings <= 2

crossed = sum(each.crossings > 0 for each in others)
assert crossed > count / 10, crossed
seen = sum((each.kinds for each in found), Counter())
assert len(seen) == 6 and min(seen.values()) >= 3, seen
