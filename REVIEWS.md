# Reviews

## 2027-01-09, of commit f92114b
One bug, which is rare and changes no score.

### Bug: a bulb is called bypassed when no current goes past it
Run `bulbs out --mark answers.csv` on this row:

    Ann,mixed-3434,,,S2 S3 S5

- **What it did:** it printed `3. wrong: C bypassed, D glows`. marks.html says the same, and explains
  that a bulb is bypassed "if wires carry the current past it". But its own diagram draws S3, and
  every other wire that joins C's two ends, thin and gray, which it explains as "carry none".
- **The right answer:** `3. wrong: C balanced, D glows`. C and S3 bridge the paths A-D and B-F at points
  with the same voltage, which is what the page calls balanced, and nothing crosses that bridge. With
  S3 open (`S2 S5`), every current is the same and the program does say `C balanced`. Rule 9 in
  NOTES.md asks that all that's said of a pupil's setting be true of it.
- **Also seen in** `Cy,hard-5283,,S1 S3 S4,` and `Dee,hard-2749,,,S1 S3 S4`, both for bulb D. The
  class's line counts these under `bypassed` too. A search of 30,000 mixed, medium and hard sheets
  found such a setting in 8, always in a hard puzzle, and never the key's.

### For the owner to decide
These are deliberate or already known, but could hurt a teacher or a pupil.
- **A hint for one closed switch doesn't name it, though the ticket says to.** mixed-7's first is "Hint:
  close 1 of the 3 switches." That's 12% of 36,000 puzzles, and is the open question in NOTES.md.
- **A hint can leave no choice.** A pupil who learns that the named switch is always the lowest can read
  off 16% of 18,000 answers, such as easy-5's first and third. In 24 of the 18,000, every other setting
  that fits the hint is a short, which the sheet forbids. medium-41's first is one.
- **Files are replaced without a word.** `--seed 7 --hints` replaces the plain mixed-7 sheet in that
  folder, and a second class's marks.html replaces the first's. Both can be made again.
- **A mistyped sheet number is marked against other puzzles, with no warning.**
  `Ann,mixed-7,S1,S1 S2 S4,S1 S3 S4` scores 3/3, and with mixed-8 it scores 0/3.
- **Two pupils often get the same easy puzzle.** Of 100 runs of 30 easy sheets, 43 had two with the same
  diagram and goal, such as easy-15's second and easy-28's third.

### What was tried, and was right
- The 15 cases in examples.jsonl and ticket.jsonl.
- Making 33,000 sheets, with seeds up to 9,999, and the largest seed too. The scripts in test/ passed
  with larger counts: 800 sheets solved from their pictures, 400 with hints, and every setting of 100
  marked.
- 1,300 hinted sheets and their keys, measured in Chromium. No text in a card leaves it, or overlaps
  other text, a bulb, a switch's contact, a junction or a bar.
- About 50 odd files of answers: line ends, byte-order marks, broken quotes, line breaks in cells,
  other encodings, odd spaces and odd sheet numbers. Nine long or hostile names printed on nine pages.
  2,000 pupils, each with a different hard sheet, took 10 s.
- Wrong command lines, pipes, links, a folder in a file's place, a full output, four runs at once in
  one folder, and the program's output given back to it as answers.

## 2027-01-09, of commit b89a014
A second look, at what the review above left out. One small new bug, which changes no score. The bug
above is still there.

### Bug: a pupil's page cuts the top off tall letters in their name
Run `bulbs out --mark answers.csv` on these rows, and open marks.html in Chromium:

    Ẩn,mixed-7,S1,,
    Ấn,mixed-7,S1,,
    NGUYỄN,mixed-7,S1,,

- **What it did:** the top of each upper accent is sliced off. Ẩn and Ấn are different Vietnamese
  names, but both pages read Ấn. NGUYỄN keeps only a sliver of its tilde. Ổ and Ể likewise read as Ố
  and Ế. Printing to PDF clips at the same height. Small letters, É, Å and the terminal's lines are right.
- **The right answer:** each name whole. The marking ticket asks for "the name as typed, whatever its
  characters", and NOTES.md only lets a name be cut if it would fill more than half the page.
- It depends on the font. Here those letters came from DejaVu Sans, and Arial and Helvetica weren't
  there to try.

### For the owner to decide
- **"Cut off" is explained as "no complete loop passes through it", but the diagram often shows one.**
  In `Ann,easy-5,S1,,` A is cut off, and A, S1, B and C make an unbroken loop. The verdict is right,
  since that loop leaves out the generator, but neither the pupil's page nor the key says that it has
  to pass through it. This is so in a quarter of 27,536 wrong answers that say `cut off`, and in 1 of
  36,000 keys' puzzles (hard-701844's second).
- **A ring that no current reaches still says "nothing says how current divides there".** In
  `Ann,mixed-54,,,S3 S4 S5` nothing flows anywhere, yet the ring is thick and blue, and not thin and
  gray. NOTES.md allows it. It's 40 of the 526 settings that had a ring.
- **`--mark 7a.csv --mark 7b.csv` marks only 7b,** with no warning, and exits with 0.
- **Two stray quotes can swallow pupils.** If one row's name starts with `"` and a later one's ends with
  it, all between is read as one name, with the last row's answers, and the exit code is 0. That's
  valid CSV, and would take a file that's typed by hand.
- **Two "CSV UTF-8" files joined by `cat` may be refused.** The second's byte-order mark becomes part of
  a name, unseen. If that name is quoted, the error is "an unquoted cell contains a quote".

### What was tried, and was right
- 400 sheets with seeds from 10,000 up to 2^63, many at powers of two, solved from their pictures by the
  scripts in test/, and every setting of 100 of them marked.
- 600 sheets against the builds of three earlier tickets. The tables of currents are the same in all.
  Against the build before `--hints`, every file is the same, and so are a class's marks.
- A sheet and a key each print on one A4 page. No label touches a wire, a lever or an arrow in 3,000
  diagrams in Chromium, and the notes stay above the card's bottom edge in 12,000 keys.
- 6,000 generated files of answers, with known names, verdicts and bad lines, mixing quotes, spaces,
  empty rows, line ends and line breaks in cells. One quibble: a lone CR inside a quoted cell isn't
  counted as a line in `line N`.
- 150 runs stopped by SIGINT, SIGTERM or SIGKILL, and saves that hit a limit on file size. No file was
  left in part, apart from the hidden one that NOTES.md names, and the earlier marks.html was kept.
- Folders with odd names, or reached by `..` or a link. One quibble: `new/../out` is refused as "access
  is denied" if `new` doesn't exist.
