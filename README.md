# Cut the Cape, Make a Square

Makes puzzles in which an odd remnant of cloth, the cape, has to be cut along its grid into two or
three pieces that make a square. Some capes have a hole, or stripes that must line up. The riddle and
its key come out as SVG.

Build it with `stet release -o out/cape`, and then:

    out/cape > surprise.svg
    out/cape --seed 12 --sheet puzzle -o puzzle.svg
    out/cape --seed 12 --sheet key -o key.svg
    out/cape --size 6 --pieces 3 --hole yes --stripes yes -o small.svg

`--size` is the square's side, from 5 to 16, and 8 by default. The seed decides `--pieces`, `--hole`
and `--stripes` if you don't. The foot of each sheet has the options that make its puzzle again. A
puzzle takes a fraction of a second, or about three seconds at size 16.

## How it works
src/tailor.stet cuts a square roughly, heaps the pieces together, and shifts the seams until they fit.
src/puzzles.stet accepts the result only if it keeps the rules and src/shortcuts.stet finds no easier
way. Of ten accepted puzzles, the one that src/taste.stet likes best is drawn.

## What you can rely on
**Proved**
- A piece in the cape is the same piece as in the square, turned and slid. It's never flipped or
  stretched.
- The search for shortcuts misses none. If it finds no way, then no two pieces cut along the grid can
  be turned and slid from the square's cells onto the cape's.
- A move that's allowed on striped cloth keeps rows as rows, and each cell's shade.

**Checked on every puzzle,** with a proof that no puzzle is made without these being true
- The pieces cover both shapes exactly, with no gaps or overlaps.
- A three-piece puzzle can't be done with two.
- A striped puzzle uses only the moves that are allowed on striped cloth.

**Checked on every puzzle,** by code that's only tested
- Each piece, and the cape, is one piece of cloth.
- A two-piece puzzle has just one answer. On small squares, that check is compared with trying every
  cut.

**Only tested**
- The drawing. test/read_back.py reads the SVG back, and checks its pieces, colors, stripes and turns.
- That a puzzle is found, with jagged pieces and the hole that was asked for.
