#!/usr/bin/env -S python3 -B
"""Measures sheets in Chromium, and checks that each hint fits beside its diagram and overlaps nothing."""
from pathlib import Path

from helpers.browser import measure, page_of, skip_without_chromium
from helpers.program import run

skip_without_chromium()

# A mixed sheet has a puzzle of each level.
COUNT = 40
run("out", "--hints", "--seed", 0, "--sheets", COUNT)

MEASURE = """
const overlap = (a, b) => a.left < b.right && b.left < a.right && a.top < b.bottom && b.top < a.bottom;
return [...document.querySelectorAll(".puzzle")].map(card => {
  const hint = card.querySelector(".story"), faults = [];
  if (box(hint).left <= box(card.querySelector(".diagram")).right) faults.push("it isn't beside the diagram");
  if (box(hint).right > box(card.querySelector(".wish .end")).right) faults.push("it's wider than the panel");
  for (const shape of card.querySelectorAll(":not(g, .card, .story)")) {
    if (overlap(box(hint), box(shape))) faults.push("it overlaps " + shape.outerHTML);
  }
  return [hint.textContent, faults];
});
"""
results = measure(page_of(*Path("out").glob("*-sheet.svg")), MEASURE)
assert len(results) == 3 * COUNT
for hint, faults in results:
    assert hint.startswith("Hint: ") and not faults, (hint, faults)
