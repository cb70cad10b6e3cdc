# Notes

## Open questions
None.

## Rules that must always hold
1. The same pieces cover the square and the cape exactly, with no gaps or overlaps.
2. No piece is flipped over or stretched.
3. A three-piece puzzle can't be done with two pieces cut along the grid.
4. Any stripes line up in both arrangements.
5. Each piece is one piece of cloth, and so is the cape, which is never just the square again.
6. The key shows the puzzle's own pieces, each with one color and letter in both arrangements.
7. Up to size 10, no answer in three pieces is shorter than a three-piece key. An answer's pieces may
   be of any size, and are turned and slid but never flipped. Any stripes have to line up. Its length
   is the number of cell edges in the cape that have different pieces on their two sides.
8. Every size and kind of puzzle can be made.
9. No cape comes twice in a booklet, or repeats one from any file given to `--used`, however it's
   turned or mirrored.
10. Each hint and key in a booklet is true of the puzzle with its number.
11. A puzzle in a booklet is the one that its seed gives on a single sheet, and keeps these rules.
12. A booklet that's made has exactly N puzzles, with every picked one among them.
13. The order of the picks never changes the booklet.
14. The order of the `--used` files never changes a booklet that's made.
15. Every seed keeps its puzzle, since editors keep their seeds.

## Other rules
- A two-piece shortcut counts even if it spoils the stripes. One that flips a piece over doesn't.
- A two-piece puzzle has just one answer.
- Two straight cuts never solve a three-piece puzzle, unless they spoil its stripes. Each such cut
  runs along one grid line, and divides one piece of cloth in two. So two strokes that meet in an L may
  solve it.
- A key may just snip a thin neck.
- A three-piece puzzle may have other answers as long as its key or longer, and above size 10 it usually
  has a shorter one. Up to size 10, a puzzle isn't printed unless the search has settled rule 7.
- A shortcut or a shorter answer counts even if its pieces would be loose scraps, so some fair puzzles
  are rejected too.
- Piece A is never turned, and in a two-piece puzzle both pieces only slide.
- A piece has at least eight corners, no hole, and about three fifths of an even share or more.
- The square can't be laid over more than seven eighths of the cape.
- A cape has at most one hole, and never touches itself at just a corner.
- Stripes are level, and lie on every other row.
- Different seeds can give the same puzzle, most often with two pieces and a small square. But for
  each choice of hole and stripes, seeds 1 to 50 give at least 25 different two-piece capes at size 8,
  and at least 5 at size 5, counting turned and mirrored ones as one. That's worth duller capes.
- The command exits with 2 for a bad option, and with 1 if it can't write, or if 5,000 attempts give
  no puzzle. `--out` replaces a file that's already there.
- A booklet's hints and keys lie in four rows, with the words on the left. Every page repeats its
  section's heading, and is white where a single sheet is cream.
- A hint's letter marks the cell of the cape that has that letter in the key.
- The booklet's folder, and any above it, is made only once all the puzzles are found. A hidden file
  or an empty folder in it counts as something. Of two runs that race for one folder, one fails and
  writes nothing.
- Seeds run out after 9223372036854775807, and don't wrap around.
- In a `--used` file, a line ends at LF, CR LF or CR alone, and CR LF is one ending. Blank lines count
  toward a line's number, and the first bad line is the one that's named. Each file is read on its own,
  so any may start with a byte-order mark or lack its final newline. Words before a line's last needn't
  be UTF-8, and a used cape needn't be one piece of cloth.
- If the list can't be printed, that's a failed write: the command exits with 1, and the pages stay.
- If `--pick` is given more than once, all of its lists count. A seed that's named twice is one pick and
  takes one place, so `--booklet 1 --pick 40,40` makes a booklet.
- If two picks give one cape, or a pick's cape is in a `--used` file, the command exits with 1, names the
  seeds, and writes nothing. To reprint a favorite, take its line out of the `--used` files.
- Picks are tried from the lowest seed up, before any other seed, and the first that won't do is named.
- While the places left over are filled, a seed that's picked, or has a pick's cape, counts toward the
  200 that add nothing. So does each seed after the first that gives a used cape, however that cape lies
  and however often it's listed. If the booklet can't be filled, the picks count among the puzzles found.
