"""Puts a whole sheet through the checks for its kind of gearbox."""
from collections import Counter, namedtuple
from contextlib import contextmanager

from .description import MEMBERS
from .ink import check_gaps, check_ink, ink
from .key import check_key, meanings_of_colors
from .measures import check_geometry, check_order, check_ties
from .motion import check_motion, heading
from .route import check_route
from .sets import check_automatic_speed
from .shafts import check_shafts
from .shapes import groups

# How many copies there are of each kind, how many crossings the diagram has, and which sets each
# speed highlights. The tests use these to show that their gearboxes reach every case.
Findings = namedtuple("Findings", "kinds crossings lit_sets")


@contextmanager
def checking(sheet, copy):
    """Prints the description and the copy's heading if a check fails."""
    try:
        yield
    except AssertionError:
        print(sheet.text, heading(copy), sep="\n")
        raise


def check_sheet(sheet):
    box = sheet.box
    check_key(sheet.root)
    assert not box.speeds or len(sheet.copies) == 1 + len(box.speeds)
    for copy in sheet.copies:
        with checking(sheet, copy):
            check_gaps(copy)
            check_order(copy, box)
    check = check_automatic if box.sets or box.brakes else check_ordinary
    return check(sheet, meanings_of_colors(sheet.root))


def check_ordinary(sheet, meanings):
    box, kinds, crossings = sheet.box, Counter(), set()
    for copy in sheet.copies[:3]:
        with checking(sheet, copy):
            diagram = groups(copy, "diagram")[0]
            check_geometry(copy, box.meshes)
            check_ties(copy)
            check_shafts(diagram, box)
            is_breakable = bool(groups(copy, "plate"))
            assert box.orders or not is_breakable, "only an order may break a drum"
            crossings.add(check_ink(diagram, box) if is_breakable else 0)
            assert len(crossings) == 1, "the copies have different crossings"
    for copy in sheet.copies:
        with checking(sheet, copy):
            kind = check_motion(copy, box)
            check_route(copy, box, kind, meanings)
            kinds[kind] += 1
    return Findings(kinds, crossings.pop(), {})


def check_automatic(sheet, meanings):
    box, kinds, lit_sets = sheet.box, Counter(), {}
    plain, *speeds = sheet.copies
    with checking(sheet, plain):
        check_geometry(plain, box.meshes)
        check_ties(plain)
        crossings = check_ink(groups(plain, "diagram")[0], box)
    for copy in speeds:
        with checking(sheet, copy):
            for part in (*MEMBERS, "planet", "brake", "plate"):
                assert list(map(ink, groups(copy, part))) == list(map(ink, groups(plain, part)))
            kind, lit = check_automatic_speed(copy, box, meanings)
            kinds[kind] += 1
            lit_sets[heading(copy).split(":")[0]] = lit
    return Findings(kinds, crossings, lit_sets)
