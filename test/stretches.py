#!/usr/bin/env python3
"""Reads back the bold stretches of shaft, in gearboxes with sets and brakes."""
import os
import subprocess
import xml.etree.ElementTree as ET

from shapes import feet, groups, named, title, tube


def draw(text):
    return ET.fromstring(subprocess.check_output([os.environ["PROGRAM"]], input=text, text=True))


def stretches_of(copy, shaft):
    return [tube(group) for group in groups(copy, "stretch") if title(group) == shaft]


def foot(copy, kind, name):
    return feet(named(copy, kind)[name])[0][0]


# The two rings' torques cancel, so all the power reaches the output through the gears.
CANCEL = """
    shaft in
    shaft arm with in
    shaft mid with in
    shaft out with in
    shaft lay
    input in
    output out
    planetary A sun 24 on in ring 48 on out carrier on arm
    planetary B sun 24 on mid ring 48 on out carrier on arm
    gear m 24 on mid
    gear l1 36 on lay
    mesh m l1
    gear l2 24 on lay
    gear o 24 on out
    mesh l2 o
"""
table = subprocess.check_output([os.environ["PROGRAM"], "--table"], input=CANCEL, text=True)
assert table.splitlines()[1:] == ["1      none      3/2 (1.500 : 1)  the output turns with the input"]
_, first = groups(draw(CANCEL), "copy")
bold = [(stretch.left, stretch.right) for stretch in stretches_of(first, "out")]
rings = tuple(sorted(foot(first, "ring", f"{name} ring") for name in "AB"))
assert bold == [rings, (foot(first, "gear", "o"), foot(first, "terminal", "OUT"))], bold
assert named(first, "shaft")["out"].get("class") == "shaft idle"
