#!/usr/bin/env python3
"""Solves the saved sheets as a pupil would, from nothing but the pictures, and marks their keys.

The circuit is read from where the lines and circles are. It's solved by loop currents, where the
program uses node voltages. Give a number to try more sheets of each level.
"""
import itertools
import math
import os
import re
import subprocess
import sys
import xml.etree.ElementTree as xml
from fractions import Fraction

YELLOW, WHITE, ORANGE, GRAY = "#ffd84a", "#fff", "#d9530b", "#9aa0ae"
BULBS_AND_SWITCHES = {"Easy": (4, 3), "Medium": (5, 4), "Hard": (6, 5)}


def find(parent, name):
    return [shape for shape in parent.iter() if name in shape.get("class", "").split()]


def point(shape, x, y):
    return int(shape.get(x)), int(shape.get(y))


def ends(line):
    return point(line, "x1", "y1"), point(line, "x2", "y2")


def distance(a, b):
    return abs(a[0] - b[0]) + abs(a[1] - b[1])


def is_on(spot, a, b):
    return distance(a, spot) + distance(spot, b) == distance(a, b)


def texts(group):
    return [shape.text for shape in group if shape.tag.endswith("text")]


def read_diagram(card):
    """Returns the parts as {name: (end, end)}, with G running from - to +, and the closed switches."""
    [diagram] = find(card, "diagram")
    labels = {label.text: point(label, "x", "y") for label in find(diagram, "label")}
    wires = [ends(line) for line in find(diagram, "wire")]
    tips = [tip for wire in wires for tip in wire]
    for a, b in wires:
        assert a[0] == b[0] or a[1] == b[1], "a wire slants"
        assert all(tip in (a, b) for tip in tips if is_on(tip, a, b)), "a wire ends inside another"
    for (a, b), (c, d) in itertools.permutations(wires, 2):
        crossing = (a[0], c[1])
        if a[0] == b[0] and c[1] == d[1] and is_on(crossing, a, b) and is_on(crossing, c, d):
            assert crossing in (a, b) and crossing in (c, d), "two wires cross"
    dots = {point(dot, "cx", "cy") for dot in find(diagram, "junction")}
    assert dots == {tip for tip in tips if tips.count(tip) >= 3}

    parts, closed = dict(enumerate(wires)), set()

    def add(a, b):
        middle = ((a[0] + b[0]) / 2, (a[1] + b[1]) / 2)
        name = min(labels, key=lambda name: distance(labels[name], middle))
        assert name not in parts, f"two symbols are nearest to {name}"
        parts[name] = (a, b)
        return name

    for circle in find(diagram, "bulb") + find(diagram, "generator"):
        center = point(circle, "cx", "cy")
        a, b = [tip for tip in tips if distance(tip, center) == int(circle.get("r"))]
        add(*sorted((a, b), key=lambda tip: distance(tip, labels["−"])))
    contacts = [point(contact, "cx", "cy") for contact in find(diagram, "contact")]
    for lever, a, b in zip(find(diagram, "lever"), contacts[::2], contacts[1::2]):
        name = add(a, b)
        if ends(lever) == (a, b):
            closed.add(name)
        else:
            assert ends(lever)[0] == a and distance(ends(lever)[1], b) >= 10, "it looks closed"
    minus, plus = parts["G"]
    assert distance(labels["+"], plus) < distance(labels["+"], minus)
    return parts, closed


def is_bulb(name):
    return name in list("ABCDEF")


def is_switch(name):
    return str(name).startswith("S")


def solve(parts, closed, ohms=None):
    """Returns each part's current, or None if no currents will do, which is a short circuit."""
    present = {name: pair for name, pair in parts.items() if name in closed or not is_switch(name)}
    route, tree = {}, set()  # How a spanning tree reaches each point, as {part: direction}.
    for start, _ in present.values():
        waiting = [] if start in route else [start]
        route.setdefault(start, {})
        for here in waiting:
            for name, (a, b) in present.items():
                for source, target, way in (a, b, 1), (b, a, -1):
                    if source == here and target not in route:
                        route[target] = {**route[here], name: way}
                        tree.add(name)
                        waiting.append(target)
    loops = [
        {part: route[a].get(part, 0) - route[b].get(part, 0) + (part == name) for part in parts}
        for name, (a, b) in present.items() if name not in tree
    ]

    # Round each loop, the resistances drop what the generator gives.
    ohms = ohms or {name: 1 for name in parts if is_bulb(name)}
    rows = [
        [Fraction(sum(ohms[name] * loop[name] * other[name] for name in ohms)) for other in loops]
        + [loop["G"]]
        for loop in loops
    ]
    for at in range(len(rows)):
        pivot = rows[at]
        if pivot[at] != 0:
            rows = [[x - y * row[at] / pivot[at] for x, y in zip(row, pivot)] for row in rows]
            rows[at] = [x / pivot[at] for x in pivot]
    if any(row[at] == 0 and row[-1] != 0 for at, row in enumerate(rows)):
        return None
    return {name: sum(row[-1] * loop[name] for row, loop in zip(rows, loops)) for name in parts}


def lit(currents):
    return {name for name, current in currents.items() if is_bulb(name) and current != 0}


def loops(parts, closed):
    """Returns the parts on each way that a pupil could trace from + to -, with or without current."""
    minus, plus = parts["G"]
    usable = [name for name in parts if name != "G" and (name in closed or not is_switch(name))]

    def onward(here, visited):
        if here == minus:
            return [set()]
        return [
            rest | {name}
            for name in usable
            for source, target in (parts[name], parts[name][::-1])
            if source == here and target not in visited
            for rest in onward(target, visited | {target})
        ]

    return onward(plus, {plus})


def why_dark(parts, closed, bulb):
    """Tells the reasons apart by what would light the bulb, where the program searches for loops."""
    uneven = {name: 1000 + at**3 for at, name in enumerate(parts) if name != "G"}

    # A balance needs the bulbs to be equal, and a bypass needs the wires to be ideal.
    if solve(parts, closed, {name: uneven[name] for name in parts if is_bulb(name)})[bulb] != 0:
        return "balanced"
    return "bypassed" if solve(parts, closed, uneven)[bulb] != 0 else "cut off"


def ideas(parts, closed):
    """Returns which of the two ideas there are to notice in a setting."""
    currents, found = solve(parts, closed), set()
    for switch in closed:
        woken = lit(solve(parts, closed - {switch})) - lit(currents)
        if any(why_dark(parts, closed, bulb) == "bypassed" for bulb in woken):
            found.add("Bypass")
    for trunk in lit(currents):
        unscrewed = {name: pair for name, pair in parts.items() if name != trunk}
        shares = [abs(currents[bulb]) for bulb in lit(currents) - lit(solve(unscrewed, closed))]
        for count in range(2, len(shares)):
            if abs(currents[trunk]) in map(sum, itertools.combinations(shares, count)):
                found.add("Shared path")
    return found


def mark_choice(parts, answer, survey):
    """Checks NOTES.md's rules for circuits and goals. `survey` has each setting's currents."""
    bulbs, switches = set(filter(is_bulb, parts)), set(filter(is_switch, parts))
    lights = {closed: lit(currents or {}) for closed, currents in survey.items()}
    histories = {tuple(bulb in glowing for glowing in lights.values()) for bulb in bulbs}
    assert len(histories) == len(bulbs) and all(map(any, histories)), "a bulb is dull"
    for switch in switches:
        assert {switch in closed for closed in lights if lights[closed]} == {True, False}

    def is_fair(closed):
        is_unique = list(lights.values()).count(lights[closed]) == 1
        return is_unique and 2 <= len(lights[closed]) < len(bulbs) and set() < closed < switches

    def levels(closed):
        return len({abs(survey[closed][bulb]) for bulb in lights[closed]})

    taught = ideas(parts, answer)
    assert is_fair(answer) and taught
    for rival in filter(is_fair, survey):
        assert levels(rival) <= levels(answer) or not taught <= ideas(parts, rival), "a better goal"


def mark_sheet(card, table):
    """Checks the puzzle against its table of currents, and returns its parts and its one answer."""
    parts, drawn_closed = read_diagram(card)
    assert not drawn_closed and not find(card, "live") and not find(card, "arrow")
    wishes = {label: wish for label, _, wish in map(texts, find(card, "wish"))}
    assert sorted(wishes) == sorted(filter(is_bulb, parts))
    goal = {label for label, wish in wishes.items() if wish == "must glow"}
    for row in find(card, "wish"):
        [icon] = find(row, "bulb")
        assert texts(row)[2] == ("must glow" if find(icon, "glowing") else "must be dark")
    switches = sorted(filter(is_switch, parts))
    assert [choice.text for choice in find(card, "choice")] == switches
    assert (len(wishes), len(switches)) == BULBS_AND_SWITCHES[texts(card)[1]]

    expected, answers, survey = [switches + sorted(wishes)], [], {}
    for backward in itertools.product(["open", "closed"], repeat=len(switches)):
        row = list(reversed(backward))
        closed = frozenset(name for name, position in zip(switches, row) if position == "closed")
        currents = survey[closed] = solve(parts, closed)
        if currents is None:
            row += ["short", "circuit"]
        else:
            row += [str(abs(currents[bulb])) for bulb in sorted(wishes)]
            if lit(currents) == goal:
                answers.append(closed)
                row += ["<-", "answer"]
        expected.append(row)
    assert [line.split() for line in table.strip().splitlines()] == expected
    [answer] = answers
    mark_choice(parts, answer, survey)
    return parts, answer


def mark_flow(card, parts, currents):
    """Checks that just the wires with current are marked, and that their arrows follow it."""
    for at, line in enumerate(find(card, "wire")):
        assert bool(find(line, "live")) == (currents[at] != 0)

    # Each live part has one arrow, and a symbol has a lead on both sides.
    live_symbols = sum(currents[name] != 0 for name in parts if isinstance(name, str))
    assert len(find(card, "arrow")) == len(find(card, "live")) - live_symbols
    assert bool(find(card, "arrow")) == bool(lit(currents))
    for arrow in find(card, "arrow"):
        tip, left, right = [tuple(map(int, pair.split(","))) for pair in arrow.get("points").split()]
        tail = ((left[0] + right[0]) / 2, (left[1] + right[1]) / 2)
        [wire] = [name for name in parts if is_on(tip, *parts[name]) and is_on(tail, *parts[name])]
        start = parts[wire][0]
        assert (distance(start, tip) - distance(start, tail)) * currents[wire] > 0
    halos = {point(halo, "cx", "cy"): int(halo.get("r")) for halo in find(card, "halo")}
    sizes = []
    for circle in find(find(card, "diagram")[0], "bulb"):
        center = point(circle, "cx", "cy")
        [bulb] = [name for name in parts if is_on(center, *parts[name])]
        assert bool(find(circle, "glowing")) == (center in halos) == (currents[bulb] != 0)
        if center in halos:
            assert halos[center] > int(circle.get("r"))
            sizes.append((abs(currents[bulb]), halos[center]))

    # Halos are rounded to whole pixels, so close currents may have the same size.
    for (dim, small), (bright, large) in itertools.combinations(sorted(sizes), 2):
        assert small < large if bright - dim >= Fraction(1, 8) else small <= large


def mark_ranking(card, parts, answer, currents):
    power = {name: current**2 for name, current in currents.items() if is_bulb(name)}
    places = find(card, "place")
    assert [texts(row)[1] for row in places] == sorted(power, key=lambda bulb: (-power[bulb], bulb))
    heights = [int(row[0].get("y")) for row in places]
    assert heights == sorted(set(heights))
    headings = {shape.get("x"): shape.text for shape in find(card, "quiet")}
    for row in places:
        assert [headings[cell.get("x")] for cell in row[:4]] == ["Rank", "Bulb", "Current", "Brightness"]
        rank, bulb, current, brightness = texts(row)
        bars = [int(bar.get("width")) for bar in find(row, "bar")]
        assert current == str(abs(currents[bulb]))
        if power[bulb] == 0:
            assert (rank, brightness, bars) == ("dark", why_dark(parts, answer, bulb), [])
            assert (brightness != "cut off") == any(bulb in loop for loop in loops(parts, answer))
            reasons_seen.add(brightness)
        else:
            assert int(rank) == 1 + sum(other > power[bulb] for other in power.values())
            assert brightness == str(power[bulb])
            assert bars == [math.ceil(90 * power[bulb])]


def mark_notes(card, parts, answer, currents):
    """Checks that all the notes' words are true. If you reword one, check what the new words say."""
    lines = [shape.text for shape in card if shape.get("class") == "small"]
    notes = re.split(r" (?=Bypass:|Shared path:)", " ".join(lines))
    assert [note.split(":")[0] for note in notes] == sorted(ideas(parts, answer))
    bypass = r"Bypass: (.) is on a loop, but the current skips it\. If (S\d) were open, \1 would glow\."
    sharing = r"Shared path: (.) carries (.*) for ((?:., )*. and .)\. If \1 were unscrewed, they would go dark\."
    for note in notes:
        if found := re.fullmatch(bypass, note):
            bulb, switch = found.groups()
            assert any(bulb in loop for loop in loops(parts, answer)), note
            assert currents[bulb] == 0 and why_dark(parts, answer, bulb) == "bypassed", note
            assert switch in answer and bulb in lit(solve(parts, answer - {switch})), note
            assert currents[switch] != 0, "no current skips the bulb"
        elif found := re.fullmatch(sharing, note):
            trunk, total, branches = found[1], found[2], re.findall("[A-F]", found[3])
            shares = [abs(currents[bulb]) for bulb in branches]
            assert all(shares) and sum(shares) == abs(currents[trunk]), note
            assert total == f"{' + '.join(map(str, shares))} = {sum(shares)}", note
            unscrewed = {name: pair for name, pair in parts.items() if name != trunk}
            assert not lit(solve(unscrewed, answer)) & set(branches), note
        else:
            raise AssertionError(f"nothing checks these words: {note}")


def mark_key(card, parts, answer):
    assert read_diagram(card) == (parts, answer)
    assert set(re.findall(r"S\d", find(card, "answer")[0].text)) == answer
    currents = solve(parts, answer)
    mark_flow(card, parts, currents)
    mark_ranking(card, parts, answer, currents)
    mark_notes(card, parts, answer, currents)

    # All the text stays inside the card.
    [frame] = find(card, "card")
    bottom = int(frame.get("y")) + int(frame.get("height"))
    assert all(int(shape.get("y")) < bottom - 4 for shape in card.iter() if shape.tag.endswith("text"))


def look(page, shape, feature):
    """Returns what the page's style gives a shape. A class beats a tag, and then the last rule wins."""
    [style] = [part.text for part in page if part.tag.endswith("style")]
    classes = ["." + name for name in shape.get("class").split()]
    rules = re.findall(r"(\S+) \{(.*)\}", style)
    bodies = [body for selector, body in rules if selector == shape.tag.split("}")[1]]
    bodies += [body for selector, body in rules if selector in classes]
    return re.findall(rf" {feature}: ([^; ]+)", " ".join(bodies))[-1]


def mark_colors(page):
    """Checks that the classes which the other checks read look as the pages say that they do."""
    for bulb in find(page, "bulb"):
        assert look(page, bulb, "fill") == (YELLOW if find(bulb, "glowing") else WHITE)
    for live, idle in zip(find(page, "live"), find(page, "idle")):
        assert (look(page, live, "stroke"), look(page, idle, "stroke")) == (ORANGE, GRAY)
        assert float(look(page, live, "stroke-width")) > float(look(page, idle, "stroke-width"))


def mark_layout(page):
    """Checks that the cards are on the paper and apart, and that each holds its own diagram."""
    bottom = 0
    for frame in find(page, "rules") + find(page, "card"):
        assert bottom < int(frame.get("y"))
        bottom = int(frame.get("y")) + int(frame.get("height"))
    assert bottom < int(page.get("viewBox").split()[3])
    for card in find(page, "puzzle"):
        [frame], [heading] = find(card, "card"), find(card, "heading")
        left, top = point(frame, "x", "y")
        for x, y in (tip for wire in find(card, "wire") for tip in ends(wire)):
            assert left < x < int(heading.get("x")) and top < y < top + int(frame.get("height"))


def mark_files(level, first_seed, count):
    command = [os.environ["PROGRAM"], "out", "--level", level, "--seed", str(first_seed)]
    subprocess.run(command + ["--sheets", str(count)], check=True, stdout=subprocess.DEVNULL)
    for seed in range(first_seed, first_seed + count):
        name = f"out/{level}-{seed}"
        print(name)
        pages = [xml.parse(f"{name}-{kind}.svg").getroot() for kind in ("sheet", "key")]
        for page in pages:
            assert f"The Pedal Picture House, sheet {level}-{seed}" in texts(page)
            mark_colors(page)
            mark_layout(page)
        puzzles, keys = [find(page, "puzzle") for page in pages]
        with open(f"{name}-currents.txt") as listing:
            tables = re.split(r"Puzzle \d", listing.read())[1:]
        assert len(puzzles) == len(keys) == len(tables) == 3
        levels = ["Easy", "Medium", "Hard"] if level == "mixed" else [level.title()] * 3
        assert [texts(puzzle)[1] for puzzle in puzzles] == levels
        notes = " ".join(note for key in keys for note in texts(key))
        assert "Bypass:" in notes and "Shared path:" in notes
        for number, (puzzle, key, table) in enumerate(zip(puzzles, keys, tables), 1):
            assert texts(puzzle)[0] == texts(key)[0] and texts(key)[0].startswith(f"{number}. ")
            mark_key(key, *mark_sheet(puzzle, table))


reasons_seen = set()
if __name__ == "__main__":
    for level in "mixed", "easy", "medium", "hard":
        mark_files(level, 0, int(sys.argv[1]) if len(sys.argv) > 1 else 12)

    # About one hard sheet in 300 has a balanced bulb. If the search changes, find two that still do.
    for seed in 270, 312:
        mark_files("hard", seed, 1)
    assert reasons_seen == {"cut off", "bypassed", "balanced"}
