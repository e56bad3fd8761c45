#!/usr/bin/env -S python3 -B
"""Prints marks.html from Chromium, and checks that each pupil has one A4 page on which all fits."""
from helpers.browser import A4, measure, printed_sizes, skip_without_chromium
from helpers.program import mark

skip_without_chromium()

NAMES = ["W" * 60, "‱" * 60, "漢" * 60, "😀" * 60, "x\n" * 29 + "xx", "</h1><!-- &lt;  \"A\"", "مريم 7B"]

# These have the longest verdicts, rings, a short, the widest fractions and the longest sheet number.
SHEETS = [f"hard-{seed}" for seed in (0, 1, 2, 15, 420)]
rows = [[name, "medium-9223372036854775807", "S1", "", "S2 S3"] for name in NAMES]
for sheet in SHEETS:
    for setting in range(32):
        rows.append(["Ann", sheet] + [" ".join(f"S{at + 1}" for at in range(5) if setting >> at & 1)] * 3)
_, marks = mark(rows)
assert printed_sizes("out/marks.html") == [A4] * len(rows)

MEASURE = """
const holds = (a, b) => a.left <= b.left + 1 && a.top <= b.top + 1 && b.right <= a.right + 1 && b.bottom <= a.bottom + 1;
const overlap = (a, b) => a.left < b.right && b.left < a.right && a.top < b.bottom - 2 && b.top < a.bottom - 2;
const looks = {
  live: "rgb(217, 83, 11) none", idle: "rgb(154, 160, 174) none",
  ring: "rgb(22, 98, 196) 6px, 4px", short: "rgb(196, 0, 29) none",
};
return [...document.querySelectorAll("section")].map(page => {
  const name = page.querySelector("h1"), faults = [];
  if (!holds(box(name), box(name.firstChild))) faults.push("the name is cut short");
  if (![...page.children].every(part => holds(box(page), box(part)))) faults.push("the page is too full");
  for (const card of page.querySelectorAll(".puzzle")) {
    const frame = box(card.querySelector(".card"));
    const panel = [...card.querySelectorAll(":scope > text, .place > *")];
    if (frame.width < 600) faults.push("a card is too small");
    for (const shape of panel) {
      if (!holds(frame, box(shape))) faults.push(shape.textContent + " is outside its card");
      if (panel.some(other => other != shape && overlap(box(shape), box(other)))) faults.push(shape.textContent + " overlaps");
    }
  }
  for (const [kind, look] of Object.entries(looks)) {
    for (const style of [...page.querySelectorAll("line." + kind)].map(line => getComputedStyle(line))) {
      if (`${style.stroke} ${style.strokeDasharray}` != look) faults.push(kind + " isn't as the page says");
    }
  }
  return [name.innerText, faults];
});
"""
for row, (shown, faults) in zip(rows, measure(marks, MEASURE), strict=True):
    assert (shown, faults) == (row[0].replace("\n", " "), []), (row, shown, faults)
