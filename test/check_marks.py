#!/usr/bin/env -S python3 -B
"""Marks every setting of some sheets, and checks all that's printed and drawn for each one.

The circuits and goals are read from the sheets' pictures, and solved by helpers/model.py. Give a
number to try more sheets of each level.
"""
import collections
import itertools
import os
import random
import re
import sys
import xml.etree.ElementTree as xml

from helpers.checks import check_flow, check_ranking
from helpers.model import is_bulb, is_switch, lit, loops, solve, why_dark
from helpers.pictures import find, goal_of, pupil_pages, read_diagram, texts
from helpers.program import mark, run

WORDS = ["right", "not tried", "short circuit", "glows", "cut off", "bypassed", "balanced"]
SHORT_NOTE = (
    "The thick red path joins + to − through only wires and closed switches, so no bulb glows. "
    "There may be other such paths too."
)
RING_NOTE = "Dashed blue wires make a ring, with no arrows: nothing says how current divides there."


def in_words(items):
    *most, last = sorted(items)
    return f"{', '.join(most)} and {last}" if most else last


def brightest(currents):
    top = max((abs(currents[bulb]) for bulb in lit(currents)), default=None)
    return {bulb for bulb in lit(currents) if abs(currents[bulb]) == top}


def verdict(parts, goal, closed, named):
    currents = solve(parts, closed)
    if not closed:
        return "not tried"
    if currents is None:
        return "wrong: short circuit"
    if lit(currents) == goal:
        extra = "right" if named == brightest(currents) else "wrong"
        return f"right, extra {extra}" if named else "right"
    return "wrong: " + ", ".join(
        f"{bulb} {why_dark(parts, closed, bulb) if bulb in goal else 'glows'}"
        for bulb in sorted(lit(currents) ^ goal)
    )


def rings(parts, closed):
    """Returns the loops of conductors, with those that share a part made into one ring."""
    conductors = {name: pair for name, pair in parts.items() if isinstance(name, int) or name in closed}
    found = []
    for name, pair in conductors.items():
        others = {other: conductors[other] for other in conductors if other != name}
        ring = set().union(*(loop | {name} for loop in loops({"G": pair} | others, closed)))
        if ring:
            found = [one for one in found if not one & ring] + [ring.union(*(one for one in found if one & ring))]
    return found


def is_crossed(ring, parts, currents):
    """Whether current enters the ring at some point, and so leaves it at another."""
    entering = collections.Counter()
    for name in ring:
        entering[parts[name][0]] += currents[name]
        entering[parts[name][1]] -= currents[name]
    return any(entering.values())


def check_drawing(card, parts, closed):
    """Checks the diagram and the ranking, and returns the note that should go with them."""
    wires = {name: {at for at, line in enumerate(find(card, "wire")) if find(line, name)}
             for name in ("live", "idle", "ring", "short")}
    currents = solve(parts, closed)
    if currents is None:
        paths = [path for path in loops(parts, closed) if not any(map(is_bulb, path))]
        assert wires["short"] in [path - closed for path in paths]
        assert not any(find(card, name) for name in ("glowing", "halo", "arrow", "live", "idle", "ring", "place"))
        seen.add("two shorts" if len(paths) > 1 else "one short")
        return SHORT_NOTE

    dashed = set()
    for ring in rings(parts, closed):
        if is_crossed(ring, parts, currents):
            dashed |= ring
        seen.add("live ring" if ring <= dashed else "idle ring")
    assert wires["ring"] == dashed - closed, f"the wrong wires are dashed for {sorted(closed)}"
    assert wires["idle"] == {at for at in parts if isinstance(at, int) and at not in dashed and currents[at] == 0}
    assert not wires["short"]

    # A dashed ring is drawn with no current of its own, so it has no arrows and isn't live.
    check_flow(card, parts, currents | dict.fromkeys(dashed, 0))
    check_ranking(card, parts, closed, currents)
    if not lit(currents):
        seen.add("no current")
    return RING_NOTE if dashed else ""


def check_card(card, printed, closed, named):
    """Checks one puzzle's card against the one on the sheet, and returns its verdict."""
    parts, goal = read_diagram(printed)[0], goal_of(printed)
    [diagram], [frame] = find(card, "diagram"), find(card, "card")
    drawn, drawn_closed = read_diagram(card)
    right, down = (b - a for a, b in zip(parts["G"][0], drawn["G"][0]))
    assert drawn == {name: tuple((x + right, y + down) for x, y in pair) for name, pair in parts.items()}
    assert drawn_closed == closed

    # Nothing else may be said or drawn, since it could give the answer away.
    expected = verdict(parts, goal, closed, named)
    words = texts(printed)[:2] + [
        f"Must glow: {in_words(goal)}",
        f"Must be dark: {in_words(set(filter(is_bulb, parts)) - goal)}",
        expected,
    ]
    if closed:
        note = check_drawing(card, drawn, closed)
        words += ["Rank Bulb Current Brightness"] * (note != SHORT_NOTE) + [note]
    else:
        assert not find(card, "place")
        assert [shape.get("class") for shape in diagram] == [shape.get("class") for shape in find(printed, "diagram")[0]]
    assert " ".join(texts(card)) == " ".join(words).strip()
    assert texts(diagram) == texts(find(printed, "diagram")[0])
    assert [shape for shape in card if shape.tag != "text"] == [frame, diagram] + find(card, "place")
    assert all(int(shape.get("y")) < int(frame.get("height")) - 4 for shape in card.iter("text"))
    return expected


def tries(printed):
    """Yields each setting, with bulbs that may be its brightest. The answer has every set of bulbs."""
    def subsets(names):
        return [set(some) for size in range(len(names) + 1) for some in itertools.combinations(names, size)]

    parts = read_diagram(printed)[0]
    guesses = subsets(sorted(filter(is_bulb, parts)))
    for closed in subsets(sorted(filter(is_switch, parts))):
        is_answer = lit(solve(parts, closed) or {}) == goal_of(printed)
        for named in guesses if is_answer else [rng.choice(guesses)]:
            yield closed, named


def typed(closed, named):
    words = [rng.choice([word, word.lower()]) for word in sorted(closed | named) for _ in range(rng.choice([1, 1, 2]))]
    rng.shuffle(words)
    return " ".join(words)


def check_sheet(sheet):
    print(sheet)
    level, seed = sheet.split("-")
    run("sheets", "--level", level, "--seed", seed)
    puzzles = find(xml.parse(f"sheets/{sheet}-sheet.svg").getroot(), "puzzle")
    rows = list(itertools.zip_longest(*map(tries, puzzles), fillvalue=(set(), set())))
    names = [f'Zoë "{at}", <i>&amp;' for at in range(len(rows))]
    answers = [[name, sheet] + [typed(*one) for one in row] for name, row in zip(names, rows)]
    printed, marks = mark(answers, encoding="utf-8-sig")
    assert os.listdir("out") == ["marks.html"]
    assert not re.search(r"src=|href=|url\(|@import|<script", marks), "it doesn't stand alone"

    lines, counts = [], dict.fromkeys(WORDS, 0)
    for name, row, page in zip(names, rows, pupil_pages(marks), strict=True):
        cards = zip(find(page, "puzzle"), puzzles, row, strict=True)
        verdicts = [check_card(card, puzzle, *answer) for card, puzzle, answer in cards]
        score = sum(one.startswith("right") for one in verdicts)
        heading, summary, legend, *pictures = ["".join(part.itertext()).strip() for part in page]
        assert (heading, summary) == (name, f"Which Bulbs Will Glow? Sheet {sheet} Score: {score}/3")
        assert len(pictures) == 3
        legends.add(legend)
        lines += [f"{name} ({sheet}): {score}/3"] + [f"  {at}. {one}" for at, one in enumerate(verdicts, 1)]
        for one, word in itertools.product(verdicts, WORDS):
            counts[word] += word in one.split(", extra")[0]
    lines += ["Class: " + ", ".join(f"{word} {counts[word]}" for word in WORDS), "out/marks.html"]
    assert printed.splitlines() == lines
    seen.update(word for word in WORDS if counts[word])


rng, seen, legends = random.Random(1), set(), set()
count = int(sys.argv[1]) if len(sys.argv) > 1 else 1
for level, seed in itertools.product(["mixed", "easy", "medium", "hard"], range(count)):
    check_sheet(f"{level}-{seed}")

# These have the rarer cases. If the search changes, find others that do.
for sheet in "medium-34", "hard-15", "hard-420":
    check_sheet(sheet)
assert seen == {*WORDS, "one short", "two shorts", "live ring", "idle ring", "no current"}, seen
assert len(legends) == 1
