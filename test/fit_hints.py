#!/usr/bin/env python3
"""Measures sheets in Chromium, and checks that each hint fits beside its diagram and overlaps nothing."""
import json
import os
import re
import shutil
import subprocess
import sys
from pathlib import Path
from urllib.parse import unquote

if not shutil.which("chromium"):
    with open(os.environ["SKIP_FILE"], "w") as reason:
        reason.write("Chromium isn't installed")
    sys.exit()

# A mixed sheet has a puzzle of each level.
COUNT = 40
command = [os.environ["PROGRAM"], "out", "--hints", "--seed", "0", "--sheets", str(COUNT)]
subprocess.run(command, check=True, stdout=subprocess.DEVNULL)

MEASURE = """<script>
const box = shape => shape.getBoundingClientRect();
const overlap = (a, b) => a.left < b.right && b.left < a.right && a.top < b.bottom && b.top < a.bottom;
const results = [...document.querySelectorAll(".puzzle")].map(card => {
  const hint = card.querySelector(".story"), faults = [];
  if (box(hint).left <= box(card.querySelector(".diagram")).right) faults.push("it isn't beside the diagram");
  if (box(hint).right > box(card.querySelector(".wish .end")).right) faults.push("it's wider than the panel");
  for (const shape of card.querySelectorAll(":not(g, .card, .story)")) {
    if (overlap(box(hint), box(shape))) faults.push("it overlaps " + shape.outerHTML);
  }
  return [hint.textContent, faults];
});
document.body.textContent = encodeURIComponent(JSON.stringify(results));
</script>"""
sheets = "".join(path.read_text(encoding="utf-8") for path in Path("out").glob("*-sheet.svg"))
Path("measured.html").write_text(f"<meta charset='utf-8'><body>{sheets}{MEASURE}</body>", encoding="utf-8")
options = ["--headless", "--no-sandbox", "--disable-background-networking", "--user-data-dir=profile"]
dom = subprocess.run(["chromium", *options, "--dump-dom", "measured.html"], check=True, capture_output=True, timeout=300)
[measured] = re.findall(r"<body>([^<\s]*)", dom.stdout.decode())
results = json.loads(unquote(measured))
assert len(results) == 3 * COUNT
for hint, faults in results:
    assert hint.startswith("Hint: ") and not faults, (hint, faults)
