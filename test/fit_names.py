#!/usr/bin/env -S python3 -B
"""Shows marks.html in Chromium, and checks that the accents in pupils' names are whole."""
import json
import unicodedata

from helpers.browser import measure, screenshot, skip_without_chromium
from helpers.program import mark

skip_without_chromium()


def page_for(name):
    _, marks = mark([[name, "mixed-7", "S1", "", ""]])
    return marks


# Letters with up to two accents, as single characters and as a letter followed by its accents.
ACCENTS = ["", *map(chr, range(0x300, 0x334))]
LETTERS = [letter + a + b for letter in "AIJQWĐdfgijΑЩ" for a in ACCENTS for b in ACCENTS] + [
    letter for letter in map(chr, [*range(0x41, 0x500), *range(0x1E00, 0x2000)])
    if letter.isalpha() and 2 <= len(unicodedata.normalize("NFD", letter)) <= 3
]

# Finds the room round the lines of a name, and how far the ink of any letter reaches each way.
MEASURE = """
const name = document.querySelector("h1"), style = getComputedStyle(name), clip = box(name);
const pen = document.createElement("canvas").getContext("2d");
pen.font = `${style.fontWeight} ${style.fontSize} ${style.fontFamily}`;
const baselines = [...name.querySelector("span").getClientRects()]
  .map(line => line.top + pen.measureText("W").fontBoundingBoxAscent);
const room = {
  above: baselines[0] - clip.top,
  below: clip.bottom - baselines.at(-1),
  between: baselines[1] - baselines[0],
  left: parseFloat(style.paddingLeft),
  right: parseFloat(style.paddingRight),
};
const inks = LETTERS.map(letter => pen.measureText(letter));
const most = reach => inks.reduce((far, ink) => Math.max(far, reach(ink)), 0);
const needed = {
  above: most(ink => ink.actualBoundingBoxAscent),
  below: most(ink => ink.actualBoundingBoxDescent),
  left: most(ink => ink.actualBoundingBoxLeft),
  right: most(ink => ink.actualBoundingBoxRight - ink.width),
};
needed.between = needed.above + needed.below;
return [room, needed];
""".replace("LETTERS", json.dumps(LETTERS))
room, needed = measure(page_for("W" * 60), MEASURE)
cramped = {side: (room[side], round(needed[side], 1)) for side in room if not 0 < needed[side] <= room[side]}
assert not cramped, f"the room that there is, and the room that's needed: {cramped}"

# The page looks the same if nothing is allowed to clip the name.
page = page_for("Ẩn NGUYỄN Ổ Ể Ậ")
unclipped = screenshot(page, "<style>section, h1, h1 * { overflow: visible !important }</style>")
assert screenshot(page) == unclipped, "it's clipped"
