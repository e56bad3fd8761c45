# Which Bulbs Will Glow

A maker of printable wiring puzzles about a pedal-powered cinema. Each has one generator, identical
bulbs and a few switches, and asks for the one setting that lights exactly the requested bulbs.

    stet build -o tmp/bulbs
    tmp/bulbs tmp/class --seed 7
    tmp/bulbs tmp/class --level easy --sheets 30

The first run saves three files in tmp/class, and prints their names:

| File | What it has |
|-|-|
| mixed-7-sheet.svg | The pupils' A4 page, with the rules and three puzzles. Print it from a browser. |
| mixed-7-key.svg | The answers, where the current flows, the bulbs ranked by brightness, and what to notice. |
| mixed-7-currents.txt | Every bulb's exact current in every setting, and which settings short the generator. |

`--level` is `easy` (4 bulbs and 3 switches), `medium` (5 and 4), `hard` (6 and 5), or by default
`mixed`, which has one of each. `--seed` is the sheet's number, and is random if it's left out. The
same level and number always give the same sheet. `--sheets` makes that many, numbered upward from
the seed. The exit code is 2 for a wrong command line, and 1 if a file can't be saved.

Every goal depends on a bypassed bulb or a shared path, and every sheet has both. Only the answer is
sure to be safe: **a wrong setting may short the generator**, so look at the table of currents
before you build a puzzle from real parts.

## What's proved
These are about the circuit as the program holds it, with ideal wires and equal resistances.
- Exactly one setting lights the requested bulbs and no others, where a bulb is dark only when its
  current is exactly zero. That setting doesn't short the generator (src/puzzle.stet).
- Ohm's and Kirchhoff's laws leave no choice about a bulb's current, so any correct working reaches
  the same answer (src/physics.stet).
- Reducing a current to a fraction keeps its exact size, and bulbs are ranked by the power that they
  take, with equal ones sharing a rank.

## What's checked on every call
The solver's method isn't proved. Its currents for each setting are checked against the circuit laws,
and the program stops if they break one. That check is proved to match the laws in src/flow.stet.

## What's only tested
- That the settings, which are numbered in binary, cover every way to set the switches.
- That each goal has a bypassed bulb or a shared path, and the key's reason for each dark bulb.
- That the search finds puzzles, and that a sheet's three are different.
- That the sheet states its assumptions and hides the answer.
- That the files show what was solved. test/solve_pictures.py reads each circuit back from the lines
  in the SVG, solves it by another method, and checks the goal, the table, the arrows and the ranking.
