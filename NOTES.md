# Notes

## Open questions
- SPEC.md doesn't say what "a shared path" is. Here it's a glowing bulb that carries all the current
  of two or more other branches of requested bulbs, and is their only way round the circuit.
- May a wrong setting short the generator? Here it may, as a trap that the sheet warns of. Only the
  answer is sure to be safe, which matters if a class builds a puzzle from real parts.

## Rules that must always hold
1. Exactly one switch setting lights the requested bulbs and no others.
2. That setting never shorts the generator.
3. Every current is exact, and a bulb is dark only when its current is exactly zero.
4. Every goal depends on noticing a bypassed bulb or a shared path.
5. The diagram shows the very circuit that was solved, and its wires never cross without joining.
6. The key is right: its arrows follow the current, and it ranks the bulbs by brightness, with ties.
7. The sheet says that wires are ideal and bulbs are equal fixed resistances, and hides the answer.
