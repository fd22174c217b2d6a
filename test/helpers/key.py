"""Reads a sheet's key."""
from .motion import arrows, is_filled
from .shapes import blocks, named

MEANINGS = ("fixed gear", "carries power", "idles", "not driven", "held still", "locked")


def meanings_of_colors(root):
    """Returns what each color means. The first of the key's samples is in the plain color."""
    meanings = {named(root, "sample")[text].get("color"): text for text in MEANINGS}
    assert len(meanings) == len(MEANINGS), "two colors are the same"
    return meanings


def check_key(root):
    key = named(root, "sample")
    assert arrows(key["turns with the input"]) == [1] and arrows(key["against it"]) == [-1]
    assert not is_filled(blocks(key["clutch"])[0]) and is_filled(blocks(key["engaged"])[0])
