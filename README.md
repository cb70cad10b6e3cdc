# Cut the Cape, Make a Square

Makes puzzles in which an odd remnant of cloth, the cape, has to be cut along its grid into two or
three pieces that make a square. Some capes have a hole, or stripes that must line up. The riddle and
its key come out as SVG.

Build it with `stet release -o out/cape`, and then:

    out/cape > surprise.svg
    out/cape --seed 12 --sheet puzzle -o puzzle.svg
    out/cape --seed 12 --sheet key -o key.svg
    out/cape --size 6 --pieces 3 --hole yes --stripes yes -o small.svg

`--size` is the square's side, from 5 to 16, and 8 by default. The seed decides `--pieces`, `--hole`
and `--stripes` if you don't. The foot of each sheet has the options that make its puzzle again. A
puzzle usually takes under a second, and three pieces at size 10 or more can take about three.

Up to size 10, no answer takes less cutting than a three-piece key, counting the cell edges that are
cut. **Above size 10, a reader may find a shorter answer than a three-piece key.**

## How it works
src/tailor.stet cuts a square roughly, heaps the pieces together, and shifts the seams until they fit.
src/puzzles.stet accepts the result only if it keeps the rules and src/shortcuts.stet finds no easier
way. With two pieces, the first accepted puzzle is drawn, so that seeds differ. With three, it's the
one of ten that src/taste.stet likes best, passing over any that src/straight_cuts.stet can solve.

Up to size 10, src/answers.stet also has to confirm that a three-piece key is the shortest answer.
For that, src/trios.stet lists the ways that three pieces could move, and src/pairings.stet tries
sharing the cells out among them.

## What you can rely on
The proofs are about calls that return, so they don't rule out a panic. They end at the puzzle that's
handed over to be drawn.

**Proved**
- A piece in the cape is the same piece as in the square, turned and slid. It's never flipped,
  stretched or torn.
- The search for shortcuts finds a way exactly when two pieces cut along the grid, which may be loose
  scraps, can be turned and slid from the square's cells onto the cape's.
- Stripes lie on every other row. A move that's allowed on striped cloth keeps rows as rows, and each
  cell's shade.
- A puzzle has the side, the number of pieces and the stripes that were ordered, and the order follows
  the options that were given.
- `accept` returns the pieces that it was given, and refuses them only for a flaw that they have. That
  leaves out its refusal of two pieces for having a second answer, which is only tested.

**Checked on every puzzle,** with a proof that no puzzle is made without these being true
- The pieces cover both shapes exactly, with no gaps or overlaps.
- A three-piece puzzle can't be done with two.
- Up to size 10, no answer in three pieces is shorter than a three-piece key, even with pieces of one
  cell or in loose scraps. On striped cloth, that's among answers whose moves are allowed there.
- A two-piece puzzle has at most four answers. Any one answer makes four, as the finished square can
  lie any way up, so it has just one. That last step is reasoning, and not part of the proof.
- A striped puzzle uses only the moves that are allowed on striped cloth.
- Each piece, and the cape, is one piece of cloth, and the cape isn't the square again.
- The cape has one hole if that was ordered, and otherwise none.
- The square can't be laid on the grid over more than seven eighths of the cape.

**Only tested**
- The drawing. test/read_back.py reads back the SVG of 58 puzzles, of every size and kind. It checks
  the cut lines, pieces, colors, letters, stripes and turns, and solves each cape by a method of its
  own to look for an easier way.
- That two straight cuts don't solve a three-piece puzzle. Each one is searched, but that search isn't
  proved. test/read_back.py tries the cuts again, by another method.
- That no shorter answer lines its stripes up some other way, as by starting them on the square's other
  row. Turning the finished square would make that an allowed answer, but that step is reasoning.
  test/read_back.py tries both rows.
- That the search for shorter answers doesn't report one that isn't there.
- That seeds give different capes. test/variety.py counts two-piece capes at sizes 5 to 10, and
  three-piece ones at size 5.
- That the command reads its options, and draws the puzzle that they ordered.
- That a puzzle is found at all. The proofs would hold if none ever were.
- That two-piece puzzles with just one answer aren't refused. That check is compared with trying every
  cut at sides 3 and 4, and with a second solver at sides 5 to 8.
- That the pieces are big and jagged and have no holes, that the cape never touches itself at just a
  corner, and that piece A, and both pieces of a two-piece puzzle, only slide.
