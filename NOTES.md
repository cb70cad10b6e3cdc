# Notes

## Open questions
- **Does a two-piece shortcut count if it spoils the stripes?** We say yes, and reject the puzzle, so
  that no reader can write in with a shorter answer. One that flips a piece over doesn't count.
- **What is an easier way for a two-piece puzzle?** The spec only says for three pieces. We reject a
  two-piece puzzle if it has any other answer in one or two pieces.

## Rules that must always hold
1. The same pieces cover the square and the cape exactly, with no gaps or overlaps.
2. No piece is flipped over or stretched.
3. A three-piece puzzle can't be done with two pieces cut along the grid.
4. Any stripes line up in both arrangements.
5. Each piece is one piece of cloth, and so is the cape, which is never just the square again.
6. The key shows the puzzle's own pieces, each with one color and letter in both arrangements.
