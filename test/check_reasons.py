#!/usr/bin/env python3
"""Takes each page's legend at its word, and checks that it gives the page's dark bulbs their reasons.

It reads the keys of some sheets, and the marks for all their settings. Give a number to try more
sheets of each level.
"""
import csv
import itertools
import os
import re
import subprocess
import sys
import xml.etree.ElementTree as xml
from pathlib import Path

sys.dont_write_bytecode = True
from solve_pictures import find, loops, read_diagram, texts


def is_cut_off(parts, closed, bulb):
    return not any(bulb in loop for loop in loops(parts, closed))


# What a pupil would take the words to mean. If you reword a legend, write what the new words say.
READINGS = {
    "cut off": ("if no complete loop passes through both the bulb and the generator.", is_cut_off),
}


def check_page(name, page, legend):
    legend = " ".join(legend.split())
    for reason, (words, _) in READINGS.items():
        assert f"• A dark bulb is {reason} {words} •" in legend + " •", f"nothing checks these words: {legend}"
    for card in find(page, "puzzle"):
        dark = [(bulb, given) for rank, bulb, _, given in map(texts, find(card, "place")) if rank == "dark"]
        if not dark:
            continue
        parts, closed = read_diagram(card)
        for (bulb, given), (reason, (_, reading)) in itertools.product(dark, READINGS.items()):
            is_met = reading(parts, closed, bulb)
            assert is_met == (given == reason), (name, texts(card)[0], sorted(closed), bulb, given, reason)
            seen.add(given)


def run(*args):
    subprocess.run([os.environ["PROGRAM"], "out", *args], check=True, stdout=subprocess.DEVNULL)


def settings(card):
    switches = [label for label in texts(find(card, "diagram")[0]) if label.startswith("S")]
    return [" ".join(some) for size in range(len(switches)) for some in itertools.combinations(switches, size + 1)]


def check_sheet(sheet):
    level, seed = sheet.split("-")
    run("--level", level, "--seed", seed)
    key = xml.parse(f"out/{sheet}-key.svg").getroot()
    check_page(f"{sheet}'s key", key, " ".join(line.text for line in find(key, "note")))

    rows = itertools.zip_longest(*map(settings, find(key, "puzzle")), fillvalue="")
    with open("answers.csv", "w", newline="") as file:
        csv.writer(file).writerows(["Ann", sheet, *row] for row in rows)
    run("--mark", "answers.csv")
    pages = re.findall(r"<section>.*?</section>", Path("out/marks.html").read_text(encoding="utf-8"), re.S)
    for page in map(xml.fromstring, pages):
        check_page(f"{sheet}'s marks", page, "".join(find(page, "legend")[0].itertext()))


seen = set()
for level, seed in itertools.product(["easy", "medium", "hard"], range(int(sys.argv[1]) if len(sys.argv) > 1 else 6)):
    check_sheet(f"{level}-{seed}")

# These have the rarer cases. If the search changes, find others that do.
for sheet in "hard-701844", "hard-15":
    check_sheet(sheet)
assert seen == {"cut off", "bypassed", "balanced"}
