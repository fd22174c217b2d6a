#!/usr/bin/env python3
"""Reads back sheets whose drums pass over gears, and checks where their lines are broken."""
import pictures
from automatics import example
from measures import gear_box
from shapes import gaps, named, touch

# G1 reaches up into K2's drum, and nothing reaches its other line.
for copy in pictures.draw(example("dual-clutch.box") + "order G1 G2 G3"):
    found = gaps(named(copy, "clutch")["K2"])
    assert len(found) == 1 and touch(found[0], gear_box(named(copy, "gear")["G1"])), found

SMALL = """
    shaft engine
    shaft odd with engine
    shaft even around odd
    input engine
    output odd
    clutch K1 engine odd
    clutch K2 engine even
    gear a 12 on odd
    gear b 30 on even
    gear c 30 on odd
    order a b c
"""
for copy in pictures.draw(SMALL):
    assert not gaps(named(copy, "clutch")["K2"])
