# Notes

## Open questions
- SPEC.md doesn't say what "a shared path" is. Here it's a glowing bulb that carries all the current
  of two or more other branches of requested bulbs, which would go dark if it were unscrewed.
- Is it enough for a goal to have a shared path? Here it is. But in about 1 in 14 of the medium goals
  that have no bypass, a pupil who only traces which bulbs are on a complete loop reaches the one
  answer. Leaving those out would change the puzzles that some sheet numbers give.
- May a wrong setting short the generator? Here it may, as a trap that the sheet warns of. Only the
  answer is sure to be safe, which matters if a class builds a puzzle from real parts.

## Rules that must always hold
1. Exactly one switch setting lights the requested bulbs and no others.
2. That setting never shorts the generator.
3. Every current is exact, and a bulb is dark only when its current is exactly zero.
4. Every goal depends on noticing a bypassed bulb or a shared path.
5. The diagram shows the very circuit that was solved, and its wires never cross without joining.
6. The key is right: its arrows follow the current, it ranks the bulbs by brightness, with ties, and
   what its notes say is true of the diagram.
7. The sheet says that wires are ideal and bulbs are equal fixed resistances, and hides the answer.

## Other rules
- A bypass counts as a goal's idea only if opening one closed switch would light that bulb.
- A goal has at least two glowing bulbs and one dark one. Its answer is never all open or all closed.
- Every bulb glows in some setting, no two bulbs always glow together, and no switch has to be in one
  position for anything to glow.
- Plain wires never join the two ends of a bulb or a switch. In an answer, wires and closed switches
  never make a ring, since the laws wouldn't say which of them carry the current.
- Of a circuit's suitable goals, one with the most different brightnesses is chosen.
- A sheet's three circuits differ, but two sheets may share one, most often at the easy level.
- A dark bulb is called cut off, bypassed or balanced. A balanced one is rare, and only in hard puzzles.
- Tied bulbs share a rank, and the next rank skips: 1, 2, 2, 4. Dark bulbs come last, with no rank.
- `--seed` is from 0 to 9223372036854775807. A run whose `--sheets` would count past that is refused.
- The folder is made if it's missing, and files of the same name are replaced. A run stops at the first
  file that it can't save, and keeps those that it has saved.
- A run also stops, with 141, if its output is a pipe that closes, as with `| head`. If it can't print
  for another reason, it saves everything and exits with 101.
- Each file is saved whole or not at all. A run that's interrupted may leave its last sheet without a
  key or a table, and a hidden file whose name ends in `.saving~`, which can be deleted.
