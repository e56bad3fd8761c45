#!/usr/bin/env python3
"""Prints marks.html from Chromium, and checks that each pupil has one A4 page on which all fits."""
import csv
import json
import os
import re
import shutil
import subprocess
import sys
from urllib.parse import unquote

if not shutil.which("chromium"):
    with open(os.environ["SKIP_FILE"], "w") as reason:
        reason.write("Chromium isn't installed")
    sys.exit()

NAMES = ["W" * 60, "‱" * 60, "漢" * 60, "😀" * 60, "x\n" * 29 + "xx", "</h1><!-- &lt;  \"A\"", "مريم 7B"]

# These have the longest verdicts, rings, a short, the widest fractions and the longest sheet number.
SHEETS = [f"hard-{seed}" for seed in (0, 1, 2, 15, 420)]
rows = [[name, "medium-9223372036854775807", "S1", "", "S2 S3"] for name in NAMES]
for sheet in SHEETS:
    for setting in range(32):
        rows.append(["Ann", sheet] + [" ".join(f"S{at + 1}" for at in range(5) if setting >> at & 1)] * 3)
with open("answers.csv", "w", encoding="utf-8", newline="") as file:
    csv.writer(file).writerows(rows)
subprocess.run([os.environ["PROGRAM"], ".", "--mark", "answers.csv"], check=True, stdout=subprocess.DEVNULL)


def chromium(*args):
    options = ["--headless", "--no-sandbox", "--disable-background-networking", "--user-data-dir=profile"]
    return subprocess.run(["chromium", *options, *args], check=True, capture_output=True, timeout=300).stdout


chromium("--print-to-pdf=marks.pdf", "marks.html")
with open("marks.pdf", "rb") as file:
    sizes = re.findall(rb"/MediaBox \[0 0 ([\d.]+) ([\d.]+)\]", file.read())
assert [(round(float(width)), round(float(height))) for width, height in sizes] == [(595, 842)] * len(rows)

MEASURE = """<script>
const box = shape => shape.getBoundingClientRect();
const holds = (a, b) => a.left <= b.left + 1 && a.top <= b.top + 1 && b.right <= a.right + 1 && b.bottom <= a.bottom + 1;
const overlap = (a, b) => a.left < b.right && b.left < a.right && a.top < b.bottom - 2 && b.top < a.bottom - 2;
const looks = {
  live: "rgb(217, 83, 11) none", idle: "rgb(154, 160, 174) none",
  ring: "rgb(22, 98, 196) 6px, 4px", short: "rgb(196, 0, 29) none",
};
const results = [...document.querySelectorAll("section")].map(page => {
  const name = page.querySelector("h1"), faults = [];
  if (!holds(box(name), box(name.firstChild))) faults.push("the name is cut short");
  if (![...page.children].every(part => holds(box(page), box(part)))) faults.push("the page is too full");
  for (const card of page.querySelectorAll(".puzzle")) {
    const frame = box(card.querySelector(".card"));
    const panel = [...card.querySelectorAll(":scope > text, .place > *")];
    if (frame.width < 600) faults.push("a card is too small");
    for (const shape of panel) {
      if (!holds(frame, box(shape))) faults.push(shape.textContent + " is outside its card");
      if (panel.some(other => other != shape && overlap(box(shape), box(other)))) faults.push(shape.textContent + " overlaps");
    }
  }
  for (const [kind, look] of Object.entries(looks)) {
    for (const style of [...page.querySelectorAll("line." + kind)].map(line => getComputedStyle(line))) {
      if (`${style.stroke} ${style.strokeDasharray}` != look) faults.push(kind + " isn't as the page says");
    }
  }
  return [name.innerText, faults];
});
document.body.textContent = encodeURIComponent(JSON.stringify(results));
</script>"""
with open("marks.html", encoding="utf-8") as page, open("measured.html", "w", encoding="utf-8") as copy:
    copy.write(page.read().replace("</body>", MEASURE + "</body>"))
[measured] = re.findall(r"<body>([^<\s]*)", chromium("--dump-dom", "measured.html").decode())
for row, (shown, faults) in zip(rows, json.loads(unquote(measured)), strict=True):
    assert (shown, faults) == (row[0].replace("\n", " "), []), (row, shown, faults)
