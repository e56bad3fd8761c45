#!/usr/bin/env -S python3 -B
"""Takes each page's legend at its word, and checks that it gives the page's dark bulbs their reasons.

It reads the keys of some sheets, and the marks for all their settings. Give a number to try more
sheets of each level.
"""
import itertools
import re
import sys
import xml.etree.ElementTree as xml

from helpers.model import is_bulb, is_switch, lit, loops, solve
from helpers.pictures import dark_bulbs, find, pupil_pages, read_diagram, texts
from helpers.program import mark, run


def is_cut_off(parts, closed, bulb):
    return not any(bulb in loop for loop in loops(parts, closed))


def spread(start, links):
    """Returns all that can be reached from `start`, where each link is a pair."""
    found = [start]
    for here in found:
        found += {end for pair in links if here in pair for end in pair} - set(found)
    return frozenset(found)


def joined_ends(parts, closed):
    """Returns the ends of each bulb and the generator, where ends that conductors join are equal."""
    conductors = [pair for name, pair in parts.items() if isinstance(name, int) or name in closed]
    return {name: {spread(end, conductors) for end in parts[name]} for name in parts if is_bulb(name) or name == "G"}


def is_bypassed(parts, closed, bulb):
    """Tries every group that the bulb is in, where the program searches for loops."""
    ends = joined_ends(parts, closed)
    others = ends.keys() - {bulb, "G"}
    groups = [{bulb, *some} for size in range(len(others) + 1) for some in itertools.combinations(others, size)]

    def ends_of(names):
        return set().union(*(ends[name] for name in names))

    is_joined = any(len(ends_of(group) & ends_of(ends.keys() - group)) == 1 for group in groups)
    return is_joined and not is_cut_off(parts, closed, bulb)


def is_balanced(parts, closed, bulb):
    if is_cut_off(parts, closed, bulb) or is_bypassed(parts, closed, bulb):
        return False

    # Dark bulbs have no voltage across them, so it's the same all along a bridge of them.
    ends, glowing = joined_ends(parts, closed), lit(solve(parts, closed))
    bridge = spread(min(ends[bulb]), [ends[name] for name in ends.keys() - glowing - {"G"}])
    assert len(bridge & {end for name in glowing for end in ends[name]}) >= 2, "it isn't on a bridge"
    return True


# What a pupil would take the words to mean. If you reword a legend, write what the new words say.
READINGS = {
    "cut off": ("if no complete loop passes through both the bulb and the generator.", is_cut_off),
    "bypassed": (
        "if it is not cut off, and wires and closed switches join its two ends, or all the ends of a group of "
        "bulbs that it is in. A group's ends are the points where it meets the rest of the circuit.",
        is_bypassed,
    ),
    "balanced": (
        "only if it is neither cut off nor bypassed. It is then on a bridge between points of equal voltage.",
        is_balanced,
    ),
}


def check_page(name, page, legend):
    said = [point.strip() for point in " ".join(legend.split()).split("•") if re.search("|".join(READINGS), point)]
    known = [f"A dark bulb is {reason} {words}" for reason, (words, _) in READINGS.items()]
    assert said == known, f"nothing checks these words: {[words for words in said if words not in known]}"
    for card in find(page, "puzzle"):
        dark = dark_bulbs(card)
        if not dark:
            continue
        parts, closed = read_diagram(card)
        for (bulb, given), (reason, (_, reading)) in itertools.product(dark, READINGS.items()):
            is_met = reading(parts, closed, bulb)
            assert is_met == (given == reason), (name, texts(card)[0], sorted(closed), bulb, given, reason)
            seen.add(given)


def settings(card):
    switches = list(filter(is_switch, texts(find(card, "diagram")[0])))
    return [" ".join(some) for size in range(len(switches)) for some in itertools.combinations(switches, size + 1)]


def check_sheet(sheet):
    level, seed = sheet.split("-")
    run("out", "--level", level, "--seed", seed)
    key = xml.parse(f"out/{sheet}-key.svg").getroot()
    check_page(f"{sheet}'s key", key, " ".join(line.text for line in find(key, "note")))

    rows = itertools.zip_longest(*map(settings, find(key, "puzzle")), fillvalue="")
    _, marks = mark(["Ann", sheet, *row] for row in rows)
    for page in pupil_pages(marks):
        check_page(f"{sheet}'s marks", page, "".join(find(page, "legend")[0].itertext()))


seen = set()
for level, seed in itertools.product(["easy", "medium", "hard"], range(int(sys.argv[1]) if len(sys.argv) > 1 else 4)):
    check_sheet(f"{level}-{seed}")

# These have the rarer cases. If the search changes, find others that do.
for sheet in "hard-701844", "hard-15", "hard-7", "mixed-3434":
    check_sheet(sheet)
assert seen == {"cut off", "bypassed", "balanced"}
