# Notes

## Open questions
- **Does a two-piece shortcut count if it spoils the stripes?** We say yes, and reject the puzzle, so
  that no reader can write in with a shorter answer. One that flips a piece over doesn't count.
- **What is an easier way for a two-piece puzzle?** The spec only says for three pieces. We reject a
  two-piece puzzle if it has any other answer in one or two pieces.
- **Is a plainer answer in three pieces an easier way?** The spec doesn't say how plain. We reject a
  three-piece puzzle that two straight cuts would solve, and allow any other second answer.
- **Do two-piece puzzles need more variety?** For each choice of hole and stripes, 100 seeds give about
  20 to 30 different capes at size 8, and 300 seeds give 3 to 8 at size 5, counting turned copies as
  one. A shorter shortlist should give more, but duller ones, and would change most seeds' puzzles.

## Rules that must always hold
1. The same pieces cover the square and the cape exactly, with no gaps or overlaps.
2. No piece is flipped over or stretched.
3. A three-piece puzzle can't be done with two pieces cut along the grid.
4. Any stripes line up in both arrangements.
5. Each piece is one piece of cloth, and so is the cape, which is never just the square again.
6. The key shows the puzzle's own pieces, each with one color and letter in both arrangements.

## Other rules
- Two straight cuts never solve a three-piece puzzle, unless they spoil its stripes. Each such cut
  runs along one grid line, and divides one piece of cloth in two.
- A three-piece puzzle may have other answers with a bent cut, even plainer ones than the key's.
- A shortcut counts even if its pieces would be loose scraps, so a few fair puzzles are rejected too.
- Piece A is never turned, and in a two-piece puzzle both pieces only slide.
- A piece has at least eight corners, no hole, and about three fifths of an even share or more.
- The square can't be laid over more than seven eighths of the cape.
- A cape has at most one hole, and never touches itself at just a corner.
- Stripes are level, and lie on every other row.
- Different seeds can give the same puzzle, most often with two pieces and a small square.
- The command exits with 2 for a bad option, and with 1 if it can't write, or if 5,000 attempts give
  no puzzle. `--out` replaces a file that's already there.
