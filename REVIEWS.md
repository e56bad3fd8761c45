# Reviews

## 2027-01-09, of commit f92114b
One bug, which is rare and changes no score.

### Bug: a bulb is called bypassed when no current goes past it
Run `bulbs out --mark answers.csv` on this row:

    Ann,mixed-3434,,,S2 S3 S5

- **What it did:** it printed `3. wrong: C bypassed, D glows`. marks.html says the same, and explains
  that a bulb is bypassed "if wires carry the current past it". But its own diagram draws S3, and
  every other wire that joins C's two ends, thin and gray, which it explains as "carry none".
- **The right answer:** `3. wrong: C balanced, D glows`. C and S3 bridge the paths A-D and B-F at points
  with the same voltage, which is what the page calls balanced, and nothing crosses that bridge. With
  S3 open (`S2 S5`), every current is the same and the program does say `C balanced`. Rule 9 in
  NOTES.md asks that all that's said of a pupil's setting be true of it.
- **Also seen in** `Cy,hard-5283,,S1 S3 S4,` and `Dee,hard-2749,,,S1 S3 S4`, both for bulb D. The
  class's line counts these under `bypassed` too. A search of 30,000 mixed, medium and hard sheets
  found such a setting in 8, always in a hard puzzle, and never the key's.

### For the owner to decide
These are deliberate or already known, but could hurt a teacher or a pupil.
- **A hint for one closed switch doesn't name it, though the ticket says to.** mixed-7's first is "Hint:
  close 1 of the 3 switches." That's 12% of 36,000 puzzles, and is the open question in NOTES.md.
- **A hint can leave no choice.** A pupil who learns that the named switch is always the lowest can read
  off 16% of 18,000 answers, such as easy-5's first and third. In 24 of the 18,000, every other setting
  that fits the hint is a short, which the sheet forbids. medium-41's first is one.
- **Files are replaced without a word.** `--seed 7 --hints` replaces the plain mixed-7 sheet in that
  folder, and a second class's marks.html replaces the first's. Both can be made again.
- **A mistyped sheet number is marked against other puzzles, with no warning.**
  `Ann,mixed-7,S1,S1 S2 S4,S1 S3 S4` scores 3/3, and with mixed-8 it scores 0/3.
- **Two pupils often get the same easy puzzle.** Of 100 runs of 30 easy sheets, 43 had two with the same
  diagram and goal, such as easy-15's second and easy-28's third.

### What was tried, and was right
- The 15 cases in examples.jsonl and ticket.jsonl.
- Making 33,000 sheets, with seeds up to 9,999, and the largest seed too. The scripts in test/ passed
  with larger counts: 800 sheets solved from their pictures, 400 with hints, and every setting of 100
  marked.
- 1,300 hinted sheets and their keys, measured in Chromium. No text in a card leaves it, or overlaps
  other text, a bulb, a switch's contact, a junction or a bar.
- About 50 odd files of answers: line ends, byte-order marks, broken quotes, line breaks in cells,
  other encodings, odd spaces and odd sheet numbers. Nine long or hostile names printed on nine pages.
  2,000 pupils, each with a different hard sheet, took 10 s.
- Wrong command lines, pipes, links, a folder in a file's place, a full output, four runs at once in
  one folder, and the program's output given back to it as answers.
