"""Reads a gearbox's description for the scripts, sharing nothing with the program."""
from collections import namedtuple

Gear = namedtuple("Gear", "teeth is_loose shaft")


class Gearbox:
    def __init__(self, text):
        self.axes = {}  # Each shaft's axis, which is named after its first shaft.
        self.cores = {}
        self.gears = {}
        self.meshes = set()
        self.clutches = {}  # Each has a loose gear, or two shafts.
        self.speeds = {}
        for line in text.splitlines():
            match line.split("#")[0].split():
                case ["shaft", name]:
                    self.axes[name] = name
                case ["shaft", name, relation, other]:
                    self.axes[name] = self.axes[other]
                    if relation == "around":
                        self.cores[name] = other
                case ["input", name]:
                    self.input = name
                case ["output", name]:
                    self.output = name
                case ["gear", name, teeth, *loose, "on", shaft]:
                    self.gears[name] = Gear(int(teeth), bool(loose), shaft)
                case ["mesh", *names]:
                    self.meshes |= {frozenset(pair) for pair in zip(names, names[1:])}
                case ["clutch", name, *parts]:
                    self.clutches[name] = parts
                case ["speed", name, *clutches]:
                    self.speeds[name] = clutches
