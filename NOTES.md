# Notes

## Open questions
None.

## Rules that must always hold
1. The same pieces cover the square and the cape exactly, with no gaps or overlaps, and none is flipped
   over or stretched.
2. Any stripes line up in both arrangements.
3. Each piece is one piece of cloth, and so is the cape, which is never just the square again.
4. A three-piece puzzle can't be done with two pieces cut along the grid.
5. Up to size 10, no answer in three pieces is shorter than a three-piece key. An answer's pieces may
   be of any size, and are turned and slid but never flipped. Any stripes have to line up. Its length
   is the number of cell edges in the cape that have different pieces on their two sides.
6. Each key and hint is true of its own puzzle, which in a booklet is the one with its number. A key
   gives each piece one color and letter in both arrangements.
7. Every size and kind of puzzle can be made.
8. Every seed keeps its puzzle, since editors keep their seeds.
9. A puzzle in a booklet is the one that its seed gives on a single sheet, and keeps these rules.
10. No cape comes twice in a booklet, or repeats one from any file given to `--used`, however it's
    turned or mirrored.
11. A booklet that's made has exactly N puzzles, with every picked one among them.
12. The order of the picks, or of the `--used` files, never changes a booklet that's made.

## Other rules
### Puzzles
- A way to do a three-piece puzzle in two counts even if it spoils the stripes.
- A piece has at least eight corners, and about three fifths of an even share or more.
- Different seeds can give the same puzzle, most often with two pieces and a small square. But for
  each choice of hole and stripes, seeds 1 to 50 give at least 25 different two-piece capes at size 8,
  and at least 5 at size 5, counting turned and mirrored ones as one. That's worth duller capes.

### The command
- It exits with 2 for a bad option, and with 1 if it can't write, or if 5,000 attempts give no puzzle.
  A booklet's list that can't be printed is such a failed write, and the pages stay.
- `--out` replaces a file that's already there.

### Booklets
- The hints and keys lie in four rows, with the words on the left. Every page repeats its section's
  heading, and is white where a single sheet is cream.
- A hint's letter marks the cell of the cape that has that letter in the key.
- The folder, and any above it, is made only once all the puzzles are found. A hidden file or an empty
  folder in it counts as something. Of two runs that race for one folder, one fails and writes nothing.
- Seeds run out after 9223372036854775807, and don't wrap around.
- Picks are tried from the lowest seed up, before any other seed, and the first that won't do is named.
  If it has another pick's cape, both seeds are named. If the booklet can't be filled, the picks count
  among the puzzles found.
- While the places left over are filled, a seed that's picked, or has a pick's cape, counts toward
  the 200. A used cape starts that count afresh just once, however it lies or is repeated in the files.
- In a `--used` file, a line ends at LF, CR LF or CR alone, and CR LF is one ending. Blank lines count
  toward a line's number, and the first bad line is the one that's named. Each file is read on its own,
  so any may start with a byte-order mark or lack its final newline. Words before a line's last needn't
  be UTF-8, and a used cape needn't be one piece of cloth.
