#!/usr/bin/env -S python3 -B
"""Prints a sheet and its key from Chromium, and checks that each is one A4 page whose notes fit their box."""
from helpers.browser import A4, measure, page_of, printed_sizes, skip_without_chromium
from helpers.program import run

skip_without_chromium()

MEASURE = """
const frame = box(document.querySelector(".rules")), notes = [...document.querySelectorAll(".note")];
return notes.map((note, at) => {
  const {left, top, right, bottom} = box(note), faults = [];
  if (Math.min(left - frame.left, top - frame.top, frame.right - right, frame.bottom - bottom) < 4) faults.push("it doesn't fit");
  if (at > 0 && top < box(notes[at - 1]).bottom - 0.5) faults.push("it overlaps the line above");
  return [note.textContent, faults];
});
"""

# The notes are the same for every sheet.
run(".", "--seed", 7)
for name in "mixed-7-sheet.svg", "mixed-7-key.svg":
    assert printed_sizes(name) == [A4], name
    results = measure(page_of(name), MEASURE)
    assert results and not any(faults for _, faults in results), results
