# Which Bulbs Will Glow

This command-line program makes printable wiring puzzles for a science class, and marks the pupils'
answers. Each puzzle is a pedal-powered cinema with one generator, identical bulbs and a few switches.
The pupil has to find the one setting of the switches that lights exactly the requested bulbs.

## Making sheets
Run the examples in order, from the top of the project. These build the program and make one sheet:

```sh
stet build -o tmp/bulbs
tmp/bulbs tmp/class --seed 7
```

That saves three files in tmp/class, and prints their names:

| File | What it has |
|-|-|
| mixed-7-sheet.svg | The pupils' A4 page, with a line for a name, the rules and three puzzles. Print it from a browser. |
| mixed-7-key.svg | The answers, where the current flows, the bulbs ranked by brightness, and what to notice. |
| mixed-7-currents.txt | Every bulb's exact current in every setting, and which settings short the generator. |

This makes an easy sheet for each of thirty pupils:

```sh
tmp/bulbs tmp/class --level easy --sheets 30
```

`--level` is `easy` (4 bulbs and 3 switches), `medium` (5 and 4), `hard` (6 and 5), or by default
`mixed`, which has one of each. `--seed` is the sheet's number, and is random if it's left out. The
same level and number always give the same sheet. `--sheets` makes that many, numbered upward from
the seed.

The exit code is 2 for a wrong command line, and 1 if a file can't be saved. Giving `--level`,
`--seed`, `--sheets` or `--mark` twice is wrong, even with the same value. The error names the option,
and nothing is saved.

Only the answer is sure to be safe: **a wrong setting may short the generator**, so look at the table
of currents before you build a puzzle from real parts.

## Hints
With `--hints`, each puzzle has a hint in place of its line of story:

```sh
tmp/bulbs tmp/hinted --seed 7 --hints
```

A sheet's hints are also printed after its three paths, for you to read out:

```text
  1. Hint: close 1 of the 3 switches.
  2. Hint: close 3 of the 4 switches, including S1.
  3. Hint: close 3 of the 5 switches, including S1.
```

A hint says how many switches the key closes, and names the lowest-numbered of them. If there's only
one, it isn't named, since that would be the whole answer. The sheet doesn't say that it's the
lowest, and it's best not to tell pupils: "2 of the 3, including S2" could then only be S2 and S3.

Nothing else in the files changes, so a class can have both kinds of sheet and be marked together.
The files' names are the same too, so save the two kinds in different folders if they share a number.

## Marking a class
Put the answers in a comma-separated file, with no heading. Each row has a pupil's name, the name of
their sheet and their three answers. The sheets' own files aren't needed. This marks a class of one:

```sh
echo 'Ann,mixed-7,S1 C D,S2 S4,' > tmp/answers.csv
tmp/bulbs tmp/class --mark tmp/answers.csv
```

It prints the marks, and saves a page for each pupil in marks.html:

```text
Ann (mixed-7): 1/3
  1. right, extra right
  2. wrong: B glows
  3. not tried
Class: right 1, not tried 1, short circuit 0, glows 1, cut off 0, bypassed 0, balanced 0
tmp/class/marks.html
```

An answer has the ticked switches and any bulbs named as brightest, in any order, between spaces. A
repeated word counts once, and capitals don't matter in sheets and answers. Cells are trimmed, empty
rows are skipped, and rows may share a name or a sheet. If you use a spreadsheet, have it save as
"CSV UTF-8", since a file that isn't UTF-8 can't be read.

| Verdict | When |
|-|-|
| `not tried` | No switch is ticked. |
| `right` | It's the key's setting, which alone scores a point. If bulbs are named, it adds `extra right` when they're exactly those of rank 1, and else `extra wrong`. |
| `wrong: short circuit` | The setting shorts the generator. |
| `wrong: B glows, C cut off` | These bulbs miss the goal. A dark one is `cut off`, `bypassed` or `balanced`. |

The class's line counts each answer once under each word that it has, apart from the extra.

marks.html stands alone, and prints from a browser with one A4 page for each pupil. Each puzzle has
its goal, its verdict and its diagram with the pupil's own setting, drawn and ranked as in the key.
So a pupil who was wrong can try again. A short has one path marked in red, and no ranking. An
untried diagram is the sheet's. The page explains its own words and colors.

A name of sixty characters fits. A long name wraps and makes the puzzles smaller, and one that would
fill more than half the page is cut short there. Letters show whole with up to two accents each,
above or below. A letter with more than two may be clipped, or touch another line of the name.

A row is bad if it has the wrong number of cells, a broken quote, no name, a sheet that can't be
made, or a word that isn't one of that puzzle's switches or bulbs. Each is reported with its line,
nothing is marked or saved, and the exit code is 2. It's also 2 for a file with no pupils, and for
`--mark` with `--level`, `--seed`, `--sheets` or `--hints`. It's 1 if a file can't be read or saved.

## What's proved
The proofs are about the circuit as the program holds it, with ideal wires and equal resistances. They
don't show that a run finishes. [NOTES.md](NOTES.md) defines the words, and has the finer rules.

- **Answers.** Of all the ways to set the switches, exactly one lights the requested bulbs and no
  others, and it doesn't short the generator. A bulb is dark only when its current is exactly zero.
- **Goals.** Every goal has a bypassed bulb or a shared path, and every sheet has both. At least two
  bulbs glow and one is dark, and the answer is neither all open nor all closed.
- **Currents.** The circuit laws allow just one current for each bulb, so any correct working agrees
  with the program's. The same goes for wires and closed switches, except in a short or on a ring. No
  bulb glows in a short. The fractions are exact, bulbs are ranked by the power that they take, and a
  dark bulb's reason follows from the wiring.
- **Rings.** Only rings are picked for dashing, and none if nothing flows.
- **Hints.** A hint's numbers and its switch are true of the key's setting. At least one other setting
  fits it too, though that may be a short.
- **Marks.** Once it's been read, an answer is judged as the table above says, and the score counts
  the right ones. Marks are saved only if the file was accepted, and printed only once they're saved.

## What's checked on every call
The solver's method isn't proved. Its currents for each setting are checked against the circuit laws,
by a check that is proved, and each circuit is checked to be well formed. The proofs rely on these
checks, and the program stops if one fails.

## What's only tested
- **The search.** Tests check that it finds puzzles, that their circuits follow NOTES.md, and that no
  answer has a ring. They also check that it overlooks no better goal, and that a level and a number
  always give the same sheet. Whether a pupil has to notice a goal's idea to solve it is a judgment.
- **All that's drawn, worded or printed.** Scripts read circuits back from the saved pictures, and solve
  them by another method. They then check the sheets, keys, tables, hints, marks and class's totals,
  what the pages say that their words mean, and that current crosses each dashed ring.
- **The fit on paper.** Scripts check in Chromium that each page prints on A4, and that hints, notes,
  names and the panels of marks fit. They use the installed fonts, and are skipped without Chromium.
- **The input.** Tests cover the command line, the exit codes and reading a file of answers.

## Working on it
src/main.stet is the command, and each module in src/ begins by saying what it's for. Its tests are
beside it, in .tests files. The scripts in test/ try the built program, and share test/helpers/. They
need Python 3. These commands prove the claims, and run all the tests and scripts:

```sh
stet prove --thorough
stet test --thorough --scripts
```
