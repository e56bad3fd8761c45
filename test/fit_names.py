#!/usr/bin/env python3
"""Shows marks.html in Chromium, and checks that the accents in pupils' names are whole."""
import json
import os
import re
import shutil
import subprocess
import sys
import unicodedata
from pathlib import Path
from urllib.parse import unquote

if not shutil.which("chromium"):
    with open(os.environ["SKIP_FILE"], "w") as reason:
        reason.write("Chromium isn't installed")
    sys.exit()


def marks(name):
    Path("answers.csv").write_text(f"{name},mixed-7,S1,,\n", encoding="utf-8")
    subprocess.run([os.environ["PROGRAM"], ".", "--mark", "answers.csv"], check=True, stdout=subprocess.DEVNULL)
    return Path("marks.html").read_text(encoding="utf-8")


def chromium(page, addition, *args):
    Path("shown.html").write_text(page.replace("</body>", addition + "</body>"), encoding="utf-8")
    options = ["--headless", "--no-sandbox", "--disable-background-networking", "--user-data-dir=profile"]
    return subprocess.run(["chromium", *options, *args, "shown.html"], check=True, capture_output=True, timeout=300).stdout


def picture(page, addition=""):
    chromium(page, addition, "--screenshot=shown.png", "--window-size=900,400")
    return Path("shown.png").read_bytes()


# Letters with up to two accents, as single characters and as a letter followed by its accents.
ACCENTS = ["", *map(chr, range(0x300, 0x334))]
LETTERS = [letter + a + b for letter in "AIJQWĐdfgijΑЩ" for a in ACCENTS for b in ACCENTS] + [
    letter for letter in map(chr, [*range(0x41, 0x500), *range(0x1E00, 0x2000)])
    if letter.isalpha() and 2 <= len(unicodedata.normalize("NFD", letter)) <= 3
]

# Finds the room round the lines of a name, and how far the ink of any letter reaches each way.
MEASURE = """<script>
const name = document.querySelector("h1"), style = getComputedStyle(name), clip = name.getBoundingClientRect();
const pen = document.createElement("canvas").getContext("2d");
pen.font = `${style.fontWeight} ${style.fontSize} ${style.fontFamily}`;
const baselines = [...name.querySelector("span").getClientRects()]
  .map(line => line.top + pen.measureText("W").fontBoundingBoxAscent);
const room = {
  above: baselines[0] - clip.top,
  below: clip.bottom - baselines.at(-1),
  between: baselines[1] - baselines[0],
  left: parseFloat(style.paddingLeft),
  right: parseFloat(style.paddingRight),
};
const inks = LETTERS.map(letter => pen.measureText(letter));
const most = reach => inks.reduce((far, ink) => Math.max(far, reach(ink)), 0);
const needed = {
  above: most(ink => ink.actualBoundingBoxAscent),
  below: most(ink => ink.actualBoundingBoxDescent),
  left: most(ink => ink.actualBoundingBoxLeft),
  right: most(ink => ink.actualBoundingBoxRight - ink.width),
};
needed.between = needed.above + needed.below;
document.body.textContent = encodeURIComponent(JSON.stringify([room, needed]));
</script>""".replace("LETTERS", json.dumps(LETTERS))
[measured] = re.findall(r"<body>([^<\s]*)", chromium(marks("W" * 60), MEASURE, "--dump-dom").decode())
room, needed = json.loads(unquote(measured))
cramped = {side: (room[side], round(needed[side], 1)) for side in room if not 0 < needed[side] <= room[side]}
assert not cramped, f"the room that there is, and the room that's needed: {cramped}"

# The page looks the same if nothing is allowed to clip the name.
page = marks("Ẩn NGUYỄN Ổ Ể Ậ")
assert picture(page) == picture(page, "<style>section, h1, h1 * { overflow: visible !important }</style>"), "it's clipped"
