"""The descriptions that more than one test draws."""
import pathlib

from .description import Gearbox

EXAMPLES = pathlib.Path(__file__).parents[2] / "examples"


def example(name):
    return (EXAMPLES / name).read_text()


def random_ordinary(rng):
    """Shafts, gears and clutches of any shape, which may be locked, or impossible to arrange."""
    lines, axes = [], []
    for shaft in range(rng.randint(2, 9)):
        if shaft >= 2 and rng.random() < 0.4:
            other = rng.randrange(shaft)
            lines.append(f"shaft s{shaft} {rng.choice(['with', 'around'])} s{other}")
            if rng.random() < 0.6:
                lines.append(f"clutch {'K' * rng.randint(1, 9)}{shaft} s{shaft} s{other}")
            axes.append(axes[other])
        else:
            lines.append(f"shaft s{shaft}")
            axes.append(shaft)
    lines += [f"input s{rng.randrange(len(axes))}", f"output s{rng.randrange(len(axes))}"]
    for train in range(rng.randint(0, 8)):
        shafts = {axes[s]: s for s in rng.choices(range(len(axes)), k=rng.randint(2, 5))}
        names = [f"{'g' * rng.randint(1, 4)}{train}.{s}" for s in shafts.values()]
        for at, (name, shaft) in enumerate(zip(names, shafts.values())):
            loose = rng.choice(["", "loose"])
            lines.append(f"gear {name} {rng.randint(8, 120)} {loose} on s{shaft}")
            lines += [f"clutch C{name} {name}"] if loose else []
            lines += [f"mesh {name} {rng.choice(names[:at])}"] if at else []
    return "\n".join(lines)


def with_spares(text, rng):
    """Adds shafts that have no gear or clutch, on the axes of the input and the output."""
    box, lines = Gearbox(text), [text]
    shafts = [s for s, axis in box.axes.items() if axis in (box.axes[box.input], box.axes[box.output])]
    for i in range(rng.randint(1, 4)):
        lines.append(f"shaft spare{i} {rng.choice(['with', 'around'])} {rng.choice(shafts)}")
        shafts.append(f"spare{i}")
    return "\n".join(lines)


def random_automatic(rng):
    """Sets on one axis or two, with gears between them. Few tooth counts make some loops agree."""
    axes = [
        [f"{letter * rng.randint(1, 4)}{i}" for i in range(rng.randint(3, 5))]
        for letter in rng.choice(["s", "s", "st"])
    ]
    lines, names = [], []
    for shafts in axes:
        lines += [f"shaft {shafts[0]}"] + [f"shaft {s} with {shafts[0]}" for s in shafts[1:]]
        for _ in range(rng.randint(1, len(shafts) - 2)):
            sun, ring, carrier = rng.sample(shafts, 3)
            name = f"{'P' * rng.randint(1, 7)}{len(lines)}"
            members = f"sun 24 on {sun} ring {rng.choice([25, 48, 48, 1000])} on {ring}"
            lines.append(f"planetary {name} {members} carrier on {carrier}")
        for at, a in enumerate(shafts):
            grips = [f"brake {{}} {a}"] + [f"clutch {{}} {a} {b}" for b in shafts[:at]]
            for grip in grips:
                if rng.random() < 0.3:
                    names.append(f"{'K' * rng.randint(1, 7)}{len(lines)}")
                    lines.append(grip.format(names[-1]))
    lines += ["shaft lay", f"input {axes[0][0]}", f"output {axes[-1][-1]}"]
    for i in range(rng.randint(len(axes) - 1, 3)):
        loose = rng.choice(["", "loose"])
        mates = ["lay"] + sum(axes[1:], [])
        lines.append(f"gear a{i} 24 on {rng.choice(axes[0])}")
        lines.append(f"gear b{i} {rng.choice([24, 36])} {loose} on {rng.choice(mates)}")
        lines.append(f"mesh a{i} b{i}")
        if loose:
            names.append(f"C{i}")
            lines.append(f"clutch C{i} b{i}")
    for tenths in (2, 4, 5, 6, 8, 10):
        lines.append(f"speed {tenths} {' '.join(n for n in names if rng.randrange(10) < tenths)}")
    return "\n".join(lines)
