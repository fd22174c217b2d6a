"""Runs the built program, and reads the sheet that it draws."""
import os
import subprocess
import xml.etree.ElementTree as ET
from collections import namedtuple
from concurrent.futures import ThreadPoolExecutor

from .description import Gearbox
from .shapes import groups

# The first of the copies is the plain arrangement, and each of the others shows a speed.
Sheet = namedtuple("Sheet", "text box root copies")


class Refused(Exception):
    """The program says that the shafts can't be nested, or that a flange rules an order out."""


def is_refusal(message, box):
    """Whether it blames the nesting, or for an order, a flange on the shaft that has it."""
    flanges = [("IN", box.input), ("OUT", box.output)] if box.orders else []
    reasons = [f"{word} on shaft {shaft} would have to stand between" for word, shaft in flanges]
    return any(reason in message for reason in ["however these shafts are nested", *reasons])


def run(text, *options):
    """Returns what the program prints for a description."""
    command = [os.environ["PROGRAM"], *options]
    done = subprocess.run(command, input=text, capture_output=True, text=True)
    if done.returncode == 1 and is_refusal(done.stderr, Gearbox(text)):
        raise Refused(done.stderr + text)
    assert done.returncode == 0, done.stderr + text
    return done.stdout


def draw(text):
    root = ET.fromstring(run(text))
    return Sheet(text, Gearbox(text), root, groups(root, "copy"))


def draw_unless_refused(text, saying=""):
    """Returns None if it's refused with a message that has these words."""
    try:
        return draw(text)
    except Refused as refusal:
        assert saying in str(refusal), refusal
        return None


def draw_all(texts):
    """Nearly all the time goes on the program's search, so several run at once."""
    return ThreadPoolExecutor(4).map(draw, texts)
