#!/usr/bin/env python3
"""Prints a sheet and its key from Chromium, and checks that each is one A4 page whose notes fit their box."""
import json
import os
import re
import shutil
import subprocess
import sys
from pathlib import Path
from urllib.parse import unquote

if not shutil.which("chromium"):
    with open(os.environ["SKIP_FILE"], "w") as reason:
        reason.write("Chromium isn't installed")
    sys.exit()


def chromium(*args):
    options = ["--headless", "--no-sandbox", "--disable-background-networking", "--user-data-dir=profile"]
    return subprocess.run(["chromium", *options, *args], check=True, capture_output=True, timeout=300).stdout


MEASURE = """<script>
const box = shape => shape.getBoundingClientRect();
const frame = box(document.querySelector(".rules")), notes = [...document.querySelectorAll(".note")];
const results = notes.map((note, at) => {
  const {left, top, right, bottom} = box(note), faults = [];
  if (Math.min(left - frame.left, top - frame.top, frame.right - right, frame.bottom - bottom) < 4) faults.push("it doesn't fit");
  if (at > 0 && top < box(notes[at - 1]).bottom - 0.5) faults.push("it overlaps the line above");
  return [note.textContent, faults];
});
document.body.textContent = encodeURIComponent(JSON.stringify(results));
</script>"""

# The notes are the same for every sheet.
subprocess.run([os.environ["PROGRAM"], ".", "--seed", "7"], check=True, stdout=subprocess.DEVNULL)
for name in "mixed-7-sheet.svg", "mixed-7-key.svg":
    chromium("--print-to-pdf=page.pdf", name)
    sizes = re.findall(rb"/MediaBox \[0 0 ([\d.]+) ([\d.]+)\]", Path("page.pdf").read_bytes())
    assert [(round(float(width)), round(float(height))) for width, height in sizes] == [(595, 842)], name

    page = Path(name).read_text(encoding="utf-8")
    Path("measured.html").write_text(f"<meta charset='utf-8'><body>{page}{MEASURE}</body>", encoding="utf-8")
    [measured] = re.findall(r"<body>([^<\s]*)", chromium("--dump-dom", "measured.html").decode())
    results = json.loads(unquote(measured))
    assert results and not any(faults for _, faults in results), results
