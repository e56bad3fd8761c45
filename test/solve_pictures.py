#!/usr/bin/env -S python3 -B
"""Solves the saved sheets as a pupil would, from nothing but the pictures, and checks their keys.

Give a number to try more sheets of each level.
"""
import re
import sys
import xml.etree.ElementTree as xml

from helpers.checks import check_flow, check_puzzle, check_ranking
from helpers.model import ideas, lit, loops, solve, why_dark
from helpers.pictures import dark_bulbs, ends, find, point, read_diagram, texts
from helpers.program import run

YELLOW, WHITE, ORANGE, GRAY = "#ffd84a", "#fff", "#d9530b", "#9aa0ae"


def check_notes(card, parts, answer, currents):
    """Checks that all the notes' words are true. If you reword one, check what the new words say."""
    lines = [shape.text for shape in card if shape.get("class") == "small"]
    notes = re.split(r" (?=Bypass:|Shared path:)", " ".join(lines))
    assert [note.split(":")[0] for note in notes] == sorted(ideas(parts, answer))
    bypass = r"Bypass: (.) is on a loop, but the current skips it\. If (S\d) were open, \1 would glow\."
    sharing = r"Shared path: (.) carries (.*) for ((?:., )*. and .)\. If \1 were unscrewed, they would go dark\."
    for note in notes:
        if found := re.fullmatch(bypass, note):
            bulb, switch = found.groups()
            assert any(bulb in loop for loop in loops(parts, answer)), note
            assert currents[bulb] == 0 and why_dark(parts, answer, bulb) == "bypassed", note
            assert switch in answer and bulb in lit(solve(parts, answer - {switch})), note
            assert currents[switch] != 0, "no current skips the bulb"
        elif found := re.fullmatch(sharing, note):
            trunk, total, branches = found[1], found[2], re.findall("[A-F]", found[3])
            shares = [abs(currents[bulb]) for bulb in branches]
            assert all(shares) and sum(shares) == abs(currents[trunk]), note
            assert total == f"{' + '.join(map(str, shares))} = {sum(shares)}", note
            unscrewed = {name: pair for name, pair in parts.items() if name != trunk}
            assert not lit(solve(unscrewed, answer)) & set(branches), note
        else:
            raise AssertionError(f"nothing checks these words: {note}")


def check_key(card, parts, answer):
    assert read_diagram(card) == (parts, answer)
    assert set(re.findall(r"S\d", find(card, "answer")[0].text)) == answer
    currents = solve(parts, answer)
    check_flow(card, parts, currents)
    check_ranking(card, parts, answer, currents)
    check_notes(card, parts, answer, currents)

    # All the text stays inside the card.
    [frame] = find(card, "card")
    bottom = int(frame.get("y")) + int(frame.get("height"))
    assert all(int(shape.get("y")) < bottom - 4 for shape in card.iter() if shape.tag.endswith("text"))


def look(page, shape, feature):
    """Returns what the page's style gives a shape. A class beats a tag, and then the last rule wins."""
    [style] = [part.text for part in page if part.tag.endswith("style")]
    classes = ["." + name for name in shape.get("class").split()]
    rules = re.findall(r"(\S+) \{(.*)\}", style)
    bodies = [body for selector, body in rules if selector == shape.tag.split("}")[1]]
    bodies += [body for selector, body in rules if selector in classes]
    return re.findall(rf" {feature}: ([^; ]+)", " ".join(bodies))[-1]


def check_colors(page):
    """Checks that the classes which the other checks read look as the pages say that they do."""
    for bulb in find(page, "bulb"):
        assert look(page, bulb, "fill") == (YELLOW if find(bulb, "glowing") else WHITE)
    for live, idle in zip(find(page, "live"), find(page, "idle")):
        assert (look(page, live, "stroke"), look(page, idle, "stroke")) == (ORANGE, GRAY)
        assert float(look(page, live, "stroke-width")) > float(look(page, idle, "stroke-width"))


def check_layout(page):
    """Checks that the cards are on the paper and apart, and that each holds its own diagram."""
    bottom = 0
    for frame in find(page, "rules") + find(page, "card"):
        assert bottom < int(frame.get("y"))
        bottom = int(frame.get("y")) + int(frame.get("height"))
    assert bottom < int(page.get("viewBox").split()[3])
    for card in find(page, "puzzle"):
        [frame], [heading] = find(card, "card"), find(card, "heading")
        left, top = point(frame, "x", "y")
        for x, y in (tip for wire in find(card, "wire") for tip in ends(wire)):
            assert left < x < int(heading.get("x")) and top < y < top + int(frame.get("height"))


def check_files(level, first_seed, count):
    """Makes and checks some sheets, and returns the reasons that their keys give for dark bulbs."""
    run("out", "--level", level, "--seed", first_seed, "--sheets", count)
    reasons = set()
    for seed in range(first_seed, first_seed + count):
        name = f"out/{level}-{seed}"
        print(name)
        pages = [xml.parse(f"{name}-{kind}.svg").getroot() for kind in ("sheet", "key")]
        for page in pages:
            assert f"The Pedal Picture House, sheet {level}-{seed}" in texts(page)
            check_colors(page)
            check_layout(page)
        puzzles, keys = [find(page, "puzzle") for page in pages]
        with open(f"{name}-currents.txt") as listing:
            tables = re.split(r"Puzzle \d", listing.read())[1:]
        assert len(puzzles) == len(keys) == len(tables) == 3
        levels = ["Easy", "Medium", "Hard"] if level == "mixed" else [level.title()] * 3
        assert [texts(puzzle)[1] for puzzle in puzzles] == levels
        notes = " ".join(note for key in keys for note in texts(key))
        assert "Bypass:" in notes and "Shared path:" in notes
        for number, (puzzle, key, table) in enumerate(zip(puzzles, keys, tables), 1):
            assert texts(puzzle)[0] == texts(key)[0] and texts(key)[0].startswith(f"{number}. ")
            check_key(key, *check_puzzle(puzzle, table))
            reasons.update(reason for _, reason in dark_bulbs(key))
    return reasons


seen = set()
for level in "mixed", "easy", "medium", "hard":
    seen |= check_files(level, 0, int(sys.argv[1]) if len(sys.argv) > 1 else 12)

# About one hard sheet in 300 has a balanced bulb. If the search changes, find two that still do.
for seed in 270, 312:
    seen |= check_files("hard", seed, 1)
assert seen == {"cut off", "bypassed", "balanced"}
