#!/usr/bin/env -S python3 -B
"""Makes sheets with hints and without, and checks each hint against the pictures.

Give a number to try more sheets of each level.
"""
import itertools
import re
import sys
import xml.etree.ElementTree as xml
from pathlib import Path

from helpers.checks import check_puzzle
from helpers.model import is_switch
from helpers.pictures import find, read_diagram
from helpers.program import run


def check_hint(card, key, table):
    """Checks the card's hint, and returns its words."""
    parts, answer = check_puzzle(card, table)
    assert read_diagram(key)[1] == answer
    switches = list(filter(is_switch, parts))
    [hint] = find(card, "story")
    including = f", including {min(answer)}" if len(answer) > 1 else ""
    assert hint.text == f"Hint: close {len(answer)} of the {len(switches)} switches{including}."

    # A pupil who does as it says still has a choice to make.
    named = set(re.findall(r"S\d", hint.text))
    assert sum(named <= set(closed) for closed in itertools.combinations(switches, len(answer))) > 1
    counts_seen.add(len(answer))
    return hint.text


def without_stories(sheet):
    return re.sub(rb"(<text class='story'[^>]*>)[^<]*", rb"\1", sheet)


def check_level(level, count):
    options = ["--level", level, "--seed", 0, "--sheets", count]
    run("plain", *options)
    printed, lines = run("hinted", *options, "--hints"), []
    for seed in range(count):
        names = [f"{level}-{seed}-{kind}" for kind in ("sheet.svg", "key.svg", "currents.txt")]
        sheet, key, table = [Path("hinted", name).read_bytes() for name in names]
        plain_sheet, *plain_rest = [Path("plain", name).read_bytes() for name in names]
        assert without_stories(sheet) == without_stories(plain_sheet) and [key, table] == plain_rest
        assert b"Hint" not in plain_sheet
        cards, keys = [find(xml.fromstring(page), "puzzle") for page in (sheet, key)]
        puzzles = zip(cards, keys, re.split(r"Puzzle \d", table.decode())[1:], strict=True)
        lines += [f"hinted/{name}" for name in names]
        lines += [f"  {number}. {check_hint(*puzzle)}" for number, puzzle in enumerate(puzzles, 1)]
    assert printed.splitlines() == lines


counts_seen = set()
for level in "mixed", "easy", "medium", "hard":
    check_level(level, int(sys.argv[1]) if len(sys.argv) > 1 else 8)
assert counts_seen == {1, 2, 3, 4}
