# Notes

## Rules that must always hold
1. Exactly one switch setting lights the requested bulbs and no others.
2. That setting never shorts the generator.
3. Every current is exact, and a bulb is dark only when its current is exactly zero.
4. Every goal depends on noticing a bypassed bulb or a shared path.
5. The diagram shows the very circuit that was solved, and its wires never cross without joining.
6. The key is right: its arrows follow the current, it ranks the bulbs by brightness, with ties, and
   what its notes say is true of the diagram. So is what it, or a pupil's page, says that its words mean.
7. The sheet says that wires are ideal and bulbs are equal fixed resistances, and hides the answer.
8. Every sheet number keeps its puzzles.
9. An answer is marked right exactly when it's the key's, and all that's said or drawn of a pupil's
   setting is true of it.
10. Pupils can try again: a wrong or untried puzzle shows only its diagram, its goal and what their
    own setting does.
11. Every hint is true of the key's setting, and the printed one is the sheet's.
12. `--hints` changes only a sheet's lines of story, so a class with both kinds is marked together.
13. A sheet, a key and each pupil's marks print on one A4 page, with no text clipped or overlapping,
    apart from the names that README.md warns of.

## Other rules

### Puzzles
- **Circuits.** Every bulb glows in some setting, no two bulbs always glow together, and no switch has
  to be in one position for anything to glow. Plain wires never join the two ends of a bulb or a
  switch. A sheet's three circuits differ, but two sheets may share one, most often at the easy level.
- **Goals.** A bypassed bulb counts for a goal only if opening one closed switch would light it. A
  shared path is a glowing bulb that carries all the current of two or more other glowing bulbs, which
  meet it at a fork and would go dark if it were unscrewed. One is enough, even if tracing complete
  loops would also find the answer. Of a circuit's suitable goals, one with the most different
  brightnesses is chosen.

### Keys and pupils' pages
- **Dark bulbs.** A bulb is cut off if no complete loop passes through both it and the generator.
  Otherwise it's bypassed if wires and closed switches join its two ends, or all the ends of a group
  of bulbs that it's in, even if they carry no current. It's balanced only if it's neither, which in a
  key is rare, and only in hard puzzles. Both kinds of page explain these in the same words.
- **Ranks.** Tied bulbs share a rank, and the next rank skips: 1, 2, 2, 4. Dark bulbs come last, with
  no rank.
- **Rings.** A ring is a loop of only wires and closed switches, and the laws don't say how a current
  divides round one. So a key's answer never has one. On a pupil's page, a ring is dashed in blue, with
  no arrows, if current enters it at one point and leaves at another. It's gray if all the current
  that comes to each corner leaves by that same corner. Rings that share a wire count as one, and those
  that only share a corner don't. The sentence about rings is given only where one is dashed.
- **Shorts.** A short's path has no arrows. The other wires are drawn plain, even on a ring, since they
  may carry current too.

### Files of answers
- A row is empty if all its cells are blank, however many it has. Spaces around a quoted cell are
  allowed, and so are zeros before a sheet's number.
- A bad row is reported once, with all that's wrong with it, under the line on which it starts. A
  broken quote ends the list.
- A name's control characters are printed as spaces, so that it keeps to its line. On the page, a line
  break in a name shows as a space.

### Runs
- `--seed` is from 0 to 9223372036854775807. A run whose `--sheets` would count past that is refused.
- The folder is made if it's missing, and files of the same name are replaced. A run stops at the first
  file that it can't save, and keeps those that it has saved. A sheet's hints are printed only once its
  three files are saved.
- Each file is saved whole or not at all. A run that's interrupted may leave its last sheet without a
  key or a table, and a hidden file whose name ends in `.saving~`, which can be deleted.
- A run stops with 141 if its output is a pipe that closes, as with `| head`. If it can't print for
  another reason, it saves everything and exits with 101.
