#!/usr/bin/env python3
"""Reads back sheets with order lines, which have to keep those and all the other rules too."""
import os
import random

from helpers.description import Gearbox
from helpers.gearboxes import example, random_automatic, random_ordinary, with_spares
from helpers.program import draw, draw_unless_refused
from helpers.shapes import groups
from helpers.sheets import check_sheet


def with_orders(text, rng):
    """Adds lines that agree with each other and with the meshes, though maybe not the nesting."""
    box = Gearbox(text)
    trains = {name: {name} for name in box.gears}
    for a, b in box.meshes:
        joined = trains[a] | trains[b]
        trains.update(dict.fromkeys(joined, joined))
    row = sorted({tuple(sorted(train)) for train in trains.values()})
    rng.shuffle(row)
    lines = [[rng.choice(train) for train in row if rng.random() < 0.7] for _ in range(2)]
    return "\n".join([text] + [f"order {' '.join(names)}" for names in lines if len(names) > 1])


transaxle = draw(example("transaxle.box"))
assert check_sheet(transaxle).crossings == 0 and len(transaxle.copies) == 7

dual_clutch = example("dual-clutch.box")
whole = draw(dual_clutch + "order PL GR G4 G2\norder G2 G5 G3 G1")
assert check_sheet(whole).crossings == 0 and not groups(whole.copies[0], "plate")
assert check_sheet(draw(dual_clutch + "order G1 G2 G3")).crossings > 0

truck = check_sheet(draw(example("truck.box") + "order head m2 m1 mr\norder m2 mr"))
assert truck == check_sheet(draw(example("truck.box"))), "it has a crossing, or another route"

# One line reverses a long chain of clutch packs, and so ties all their axes together.
lines = ["shaft s0", "input s0", "speed all"]
for i in range(1, 101):
    lines += [f"shaft s{i}", f"shaft t{i} with s{i}", f"clutch K{i} s{i} t{i}"]
    lines += [f"gear a{i} 20 on s{i - 1}", f"gear b{i} 30 on t{i}", f"mesh a{i} b{i}"]
lines += ["output s100", "order " + " ".join(f"a{i}" for i in range(100, 0, -1))]
check_sheet(draw("\n".join(lines)))

count = int(os.environ.get("GEARBOXES", "100"))
drawn = broken = 0
for seed in range(count):
    rng = random.Random(seed)
    text = with_spares(random_ordinary(rng), rng)
    if sheet := draw_unless_refused(with_orders(text, rng)):
        drawn += 1
        broken += check_sheet(sheet).crossings > 0
assert drawn > 0.7 * count and broken > 0, (drawn, broken)

drawn = 0
for seed in range(count // 8):
    rng, text = random.Random(seed), ""
    while "\norder" not in text:
        text = with_orders(random_automatic(rng), rng)
    if sheet := draw_unless_refused(text, saying="with the gears in the order given"):
        drawn += 1
        check_sheet(sheet)
assert drawn > 0.7 * (count // 8), drawn
