# Which Bulbs Will Glow

A maker of printable wiring puzzles about a pedal-powered cinema. Each has one generator, identical
bulbs and a few switches, and asks for the one setting that lights exactly the requested bulbs.

    stet build -o tmp/bulbs
    tmp/bulbs tmp/class --seed 7
    tmp/bulbs tmp/class --level easy --sheets 30

The first run saves three files in tmp/class, and prints their names:

| File | What it has |
|-|-|
| mixed-7-sheet.svg | The pupils' A4 page, with a line for a name, the rules and three puzzles. Print it from a browser. |
| mixed-7-key.svg | The answers, where the current flows, the bulbs ranked by brightness, and what to notice. |
| mixed-7-currents.txt | Every bulb's exact current in every setting, and which settings short the generator. |

`--level` is `easy` (4 bulbs and 3 switches), `medium` (5 and 4), `hard` (6 and 5), or by default
`mixed`, which has one of each. `--seed` is the sheet's number, and is random if it's left out. The
same level and number always give the same sheet. `--sheets` makes that many, numbered upward from
the seed. The exit code is 2 for a wrong command line, and 1 if a file can't be saved. Giving
`--level`, `--seed`, `--sheets` or `--mark` twice is wrong, even with the same value. The error names
the option, and nothing is saved.

Every goal depends on a bypassed bulb or a shared path, and every sheet has both. Only the answer is
sure to be safe: **a wrong setting may short the generator**, so look at the table of currents
before you build a puzzle from real parts.

## Hints
    tmp/bulbs tmp/class --seed 7 --hints

Each puzzle then has a hint in place of its line of story. A sheet's hints are also printed after its
three paths, for you to read out:

      1. Hint: close 1 of the 3 switches.
      2. Hint: close 3 of the 4 switches, including S1.
      3. Hint: close 3 of the 5 switches, including S1.

A hint says how many switches the key closes, and names the lowest-numbered of them. If there's only
one, it isn't named, since that would be the whole answer. The sheet doesn't say that it's the
lowest, and it's best not to tell pupils: "2 of the 3, including S2" could then only be S2 and S3.

Nothing else in the files changes, so a class can have both kinds of sheet and be marked together.
Nor do their names, so save the two kinds in different folders if they share a number.

## Marking a class
    tmp/bulbs tmp/class --mark answers.csv

This doesn't need the sheets' files. answers.csv is comma-separated, with no heading. Have your
spreadsheet save it as "CSV UTF-8": a file that isn't UTF-8 is refused, and the exit code is 1. Each
row has a name, a sheet and three answers:

    Ann,mixed-7,S1 C D,S2 S4,

An answer has the ticked switches and any bulbs named as brightest, in any order, between spaces. A
repeated word counts once, and capitals don't matter in sheets and answers. Cells are trimmed, empty
rows are skipped, and rows may share a name or a sheet. That row prints:

    Ann (mixed-7): 1/3
      1. right, extra right
      2. wrong: B glows
      3. not tried
    Class: right 1, not tried 1, short circuit 0, glows 1, cut off 0, bypassed 0, balanced 0
    tmp/class/marks.html

| Verdict | When |
|-|-|
| `not tried` | No switch is ticked. |
| `right` | It's the key's setting, which alone scores a point. If bulbs are named, it adds `extra right` when they're exactly those of rank 1, and else `extra wrong`. |
| `wrong: short circuit` | The setting shorts the generator. |
| `wrong: B glows, C cut off` | These bulbs miss the goal. A dark one is `cut off`, `bypassed` or `balanced`. |

The class's line counts each answer once under each word that it has, apart from the extra.

marks.html stands alone, and prints from a browser with one A4 page for each pupil. Each puzzle has
its goal, its verdict and its diagram with the pupil's own setting, drawn and ranked as in the key.
So a pupil who was wrong can try again. A short has one path marked in red, and no ranking. An
untried diagram is the sheet's. The page explains its own words and colors.

A name of sixty characters fits. A long name wraps and makes the puzzles smaller, and one that would
fill more than half the page is cut short there. Letters show whole with up to two accents each,
above or below. A letter with more than two may be clipped, or touch another line of the name.

A row is bad if it has the wrong number of cells, a broken quote, no name, a sheet that can't be
made, or a word that isn't one of that puzzle's switches or bulbs. Each is reported with its line,
nothing is marked or saved, and the exit code is 2. It's also 2 for a file with no pupils, and for
`--mark` with `--level`, `--seed`, `--sheets` or `--hints`. It's 1 if a file can't be read or saved.

## What's proved
These are about the circuit as the program holds it, with ideal wires and equal resistances. The
proofs don't show that a run finishes. Reading the answers, and all that's drawn, worded or printed,
is only tested.

Puzzles:
- Exactly one setting lights the requested bulbs and no others, where a bulb is dark only when its
  current is exactly zero. That setting doesn't short the generator (src/puzzle.stet).
- Every way to set the switches is tried, once (src/settings.stet).
- Every goal has at least two glowing bulbs and a dark one, and its answer is neither all open nor
  all closed.
- Every goal has a bypassed bulb or a shared path, and every sheet has both (src/maker.stet and
  src/ideas.stet). That a pupil has to notice them to solve it is a judgment, and isn't proved.
  - The bypassed bulb is dark because wires carry the current past it. It would glow if one closed
    switch were opened.
  - A shared path is a glowing bulb whose current is the sum of two or more others that it meets at
    a fork. They would go dark if it were unscrewed.
- Of the suitable goals that are found for a circuit, the chosen one has the highest count of
  different brightnesses. Finding the goals and counting their brightnesses are only tested.
- Every saved sheet has a number that `--seed` can hold (src/main.stet).

Currents:
- Ohm's and Kirchhoff's laws allow just one current for each bulb, so any correct working reaches the
  same answer. The same goes for each wire and closed switch, unless the generator is shorted or it's
  on a ring, which is a loop of only wires and closed switches (src/physics.stet).
- No bulb glows in a short circuit.
- The program finds exactly the wires and closed switches that are on a ring (src/rings.stet). It picks
  no others to dash, and none if nothing flows. The solver's current is zero in any ring that it
  doesn't pick. That current really crosses the ones that it does pick is only tested.
- The fractions for currents and brightness are exact. Bulbs are ranked by the power that they take,
  and equal ones share a rank.
- A dark bulb's reason follows from the wiring, in any setting that isn't a short (src/darkness.stet).
  It's cut off if no loop passes through both it and the generator. Otherwise it's bypassed if it has
  no such loop once the points that wires and closed switches join count as one, and else balanced.
  That the pages' simpler words for bypassed mean the same is only tested.

Hints (src/hint.stet):
- A hint's two numbers are true of the key's setting. It names a switch exactly when the key closes
  more than one, and that switch is the lowest that the key closes.
- At least one other setting fits the hint too, though it may be a short.

Marks (src/marking.stet):
- An answer is marked right exactly when it's the key's setting, and the score counts those answers.
- Any other answer is not tried if it has no switch, and a short circuit if it shorts the generator.
  Otherwise its mark lists just the bulbs that miss the goal, in order, each as glowing or with its
  reason for being dark. The class's totals are only tested.
- The extra is right exactly when it names all the brightest bulbs and no others.
- Marks are saved only if the file of answers was accepted, and printed only once they're saved
  (src/main.stet).

## What's checked on every call
The program stops if one of these checks fails, and the proofs rely on them.
- The solver's method isn't proved. Its currents for each setting are checked against the circuit
  laws. That check is proved to match the laws in src/flow.stet.
- A circuit's parts end at its own nodes, and each switch has a number of its own, with none skipped.

## What's only tested
- That the search finds puzzles, that a sheet's three are different, and that their bulbs and
  switches meet the rules in NOTES.md.
- That no key's answer has a ring of wires and closed switches.
- That the sheet states its assumptions, and that nothing on it but the goal and any hint depends on
  the answer.
- That the files show what was solved. test/solve_pictures.py reads each circuit back from the lines
  in the SVG, checks that no wires cross, and solves it by another method. It then checks the goal's
  words and small bulbs, the table, and the key's arrows, ranking, bars, halos, reasons and every
  word of its notes. It does 50 sheets, or more if it's given a number. It reads the colors from the
  style, and doesn't render the page, so it wouldn't notice text that overlaps.
- That a sheet's hints are true of its pictures, that the printed ones are the same, and that they
  change nothing else in the files. test/check_hints.py does 32 sheets, or more if it's given a number.
- That a hint fits beside its diagram and overlaps nothing. test/fit_hints.py measures 40 sheets in
  Chromium, with the fonts that are installed, and is skipped if there's no Chromium.
- That the marks say and draw what a pupil's setting does, and nothing more. test/check_marks.py marks
  every setting of seven sheets, or more if it's given a number, and solves them from the sheets'
  pictures. It checks the printed lines, each card's words, wires, arrows, ranking and rings, and
  that a short's marked path is one path from + to −.
- That what the key and the pupils' pages say of cut off, bypassed and balanced is true of their
  diagrams. test/check_reasons.py applies those words to every dark bulb in every setting of 16
  sheets, or more if it's given a number.
- That a sheet and a key each print on one A4 page, and that their notes fit their box.
  test/print_keys.py does that in Chromium, and is skipped if there's no Chromium.
- That each pupil prints on one A4 page, that names of sixty characters fit, and that no text in a
  card's panel overlaps. test/print_marks.py does that in Chromium, with the fonts that are
  installed, and is skipped if there's no Chromium.
- That letters with up to two accents show whole on every line of a name. test/fit_names.py measures
  Latin, Greek and Cyrillic ones in Chromium, with the fonts that are installed, and is skipped if
  there's no Chromium.
- That a ring is dashed only if current crosses it. src/diagram.tests also compares that with a slow
  model, on generated networks.
- Reading a file of answers, and reporting its bad rows.
- The command line, the exit codes, and that a level and a number always give the same sheet.
  test/run.sh has a checksum of 600 sheets' tables of currents.
