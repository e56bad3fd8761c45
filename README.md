# Which Bulbs Will Glow

A maker of printable wiring puzzles about a pedal-powered cinema. Each has one generator, identical
bulbs and a few switches, and asks for the one setting that lights exactly the requested bulbs.

    stet build -o tmp/bulbs
    tmp/bulbs tmp/class --seed 7
    tmp/bulbs tmp/class --level easy --sheets 30

The first run saves three files in tmp/class, and prints their names:

| File | What it has |
|-|-|
| mixed-7-sheet.svg | The pupils' A4 page, with a line for a name, the rules and three puzzles. Print it from a browser. |
| mixed-7-key.svg | The answers, where the current flows, the bulbs ranked by brightness, and what to notice. |
| mixed-7-currents.txt | Every bulb's exact current in every setting, and which settings short the generator. |

`--level` is `easy` (4 bulbs and 3 switches), `medium` (5 and 4), `hard` (6 and 5), or by default
`mixed`, which has one of each. `--seed` is the sheet's number, and is random if it's left out. The
same level and number always give the same sheet. `--sheets` makes that many, numbered upward from
the seed. The exit code is 2 for a wrong command line, and 1 if a file can't be saved.

Every goal depends on a bypassed bulb or a shared path, and every sheet has both. Only the answer is
sure to be safe: **a wrong setting may short the generator**, so look at the table of currents
before you build a puzzle from real parts.

## Hints
    tmp/bulbs tmp/class --seed 7 --hints

Each puzzle then has a hint in place of its line of story. A sheet's hints are also printed after its
three paths, for you to read out:

      1. Hint: close 1 of the 3 switches.
      2. Hint: close 3 of the 4 switches, including S1.
      3. Hint: close 3 of the 5 switches, including S1.

A hint says how many switches the key closes, and names the lowest-numbered of them. If there's only
one, it isn't named, since that would be the whole answer. The sheet doesn't say that it's the
lowest, and it's best not to tell pupils: "2 of the 3, including S2" could then only be S2 and S3.

Nothing else in the files changes, so a class can have both kinds of sheet and be marked together.
Nor do their names, so save the two kinds in different folders if they share a number.

## Marking a class
    tmp/bulbs tmp/class --mark answers.csv

This doesn't need the sheets' files. answers.csv is comma-separated, with no heading. Have your
spreadsheet save it as "CSV UTF-8": a file that isn't UTF-8 is refused, and the exit code is 1. Each
row has a name, a sheet and three answers:

    Ann,mixed-7,S1 C D,S2 S4,

An answer has the ticked switches and any bulbs named as brightest, in any order, between spaces. A
repeated word counts once, and capitals don't matter in sheets and answers. Cells are trimmed, empty
rows are skipped, and rows may share a name or a sheet. That row prints:

    Ann (mixed-7): 1/3
      1. right, extra right
      2. wrong: B glows
      3. not tried
    Class: right 1, not tried 1, short circuit 0, glows 1, cut off 0, bypassed 0, balanced 0
    tmp/class/marks.html

| Verdict | When |
|-|-|
| `not tried` | No switch is ticked. |
| `right` | It's the key's setting, which alone scores a point. If bulbs are named, it adds `extra right` when they're exactly those of rank 1, and else `extra wrong`. |
| `wrong: short circuit` | The setting shorts the generator. |
| `wrong: B glows, C cut off` | These bulbs miss the goal. A dark one is `cut off`, `bypassed` or `balanced`. |

The class's line counts each answer once under each word that it has, apart from the extra.

marks.html stands alone, and prints from a browser with one A4 page for each pupil. Each puzzle has
its goal, its verdict and its diagram with the pupil's own setting, drawn and ranked as in the key.
So a pupil who was wrong can try again. A short has one path marked in red, and no ranking. A ring
of wires and closed switches is dashed in blue, with no arrows. An untried diagram is the sheet's.

A row is bad if it has the wrong number of cells, a broken quote, no name, a sheet that can't be
made, or a word that isn't one of that puzzle's switches or bulbs. Each is reported with its line,
nothing is marked or saved, and the exit code is 2. It's also 2 for a file with no pupils, and for
`--mark` with `--level`, `--seed`, `--sheets` or `--hints`. It's 1 if a file can't be read or saved.

## What's proved
These are about the circuit as the program holds it, with ideal wires and equal resistances. The
proofs stop before anything is drawn or written out, and don't show that a run finishes.
- Exactly one setting lights the requested bulbs and no others, where a bulb is dark only when its
  current is exactly zero. That setting doesn't short the generator (src/puzzle.stet).
- The settings that are tried are every way to set the switches, once each (src/settings.stet).
- Ohm's and Kirchhoff's laws leave no choice about a bulb's current, so any correct working reaches
  the same answer. Nor do they about a wire's or a closed switch's, unless it's on a ring or the
  generator is shorted. No bulb glows in a short circuit (src/physics.stet).
- The program finds just the wires and closed switches that are on a ring (src/rings.stet).
- Every goal on a sheet has one of these two ideas, and every sheet has both (src/maker.stet and
  src/ideas.stet). That a pupil has to notice them to solve it is a judgment, and isn't proved.
  - A bypassed bulb is dark because wires carry the current past it, and not because it's cut off
    or balanced. It would glow if one closed switch were opened.
  - A shared path is a glowing bulb whose current is the sum of two or more others that it meets at
    a fork. They would go dark if it were unscrewed.
- Every goal has at least two glowing bulbs and a dark one, and its answer is neither the first
  setting (all open) nor the last (all closed).
- The program finds the right reason for each dark bulb, in any setting that isn't a short: cut off,
  bypassed or balanced.
- Reducing a current to a fraction, or squaring it, gives its exact size. Bulbs are ranked by the
  power that they take, with equal ones sharing a rank.
- Of a circuit's goals that the search finds suitable, it chooses one for which it counts the most
  brightnesses. The counting, and that it overlooks no suitable goal, are only tested.
- Every sheet that's saved is made from a number that `--seed` can hold (src/main.stet).
- A hint's two numbers are true of the key's setting. It names a switch exactly when the key closes
  more than one, and that's the lowest. Some other setting always does as the hint says too
  (src/hint.stet). Its words, and putting them on the sheet and printing them, are only tested.
- An answer is marked right exactly when it's the key's setting, which is exactly when it lights just
  the goal's bulbs, and the score counts those. Any other is not tried if it has no switch, a short
  circuit if it's one, and else lists every bulb that misses its goal, in order, with what it truly
  does. The extra is right exactly when it names all the brightest bulbs and no others
  (src/marking.stet). Reading the answers and wording the verdicts are only tested.
- Marks are saved only if the file of answers was accepted, and printed only once they're saved.
  Which files are accepted is only tested.

## What's checked on every call
The program stops if one of these checks fails, and the proofs rely on them.
- The solver's method isn't proved. Its currents for each setting are checked against the circuit
  laws. That check is proved to match the laws in src/flow.stet.
- A circuit's parts end at its own nodes, and each switch has a number of its own, with none skipped.

## What's only tested
- That the search finds puzzles, that a sheet's three are different, and that their bulbs and
  switches meet the rules in NOTES.md.
- That no key's answer has a ring of wires and closed switches.
- That the sheet states its assumptions, and that nothing on it but the goal and any hint depends on
  the answer.
- That the files show what was solved. test/solve_pictures.py reads each circuit back from the lines
  in the SVG, checks that no wires cross, and solves it by another method. It then checks the goal's
  words and small bulbs, the table, and the key's arrows, ranking, bars, halos, reasons and every
  word of its notes. It does 50 sheets, or more if it's given a number. It reads the colors from the
  style, and doesn't render the page, so it wouldn't notice text that overlaps.
- That a sheet's hints are true of its pictures, that the printed ones are the same, and that they
  change nothing else in the files. test/check_hints.py does 32 sheets, or more if it's given a number.
- That a hint fits beside its diagram and overlaps nothing. test/fit_hints.py measures 40 sheets in
  Chromium, with the fonts that are installed, and is skipped if there's no Chromium.
- That the marks say and draw what a pupil's setting does, and nothing more. test/check_marks.py marks
  every setting of seven sheets, or more if it's given a number, and solves them from the sheets'
  pictures. It checks the printed lines, each card's words, wires, arrows, ranking and rings, and
  that a short's marked path is one path from + to −.
- That each pupil prints on one A4 page, that names of sixty characters fit, and that no text in a
  card's panel overlaps. test/print_marks.py does that in Chromium, with the fonts that are
  installed, and is skipped if there's no Chromium.
- Reading a file of answers, and reporting its bad rows.
- The command line, the exit codes, and that a level and a number always give the same sheet.
  test/run.sh has a checksum of 600 sheets' tables of currents.
