# Cut the Cape, Make a Square

Makes puzzles in which an odd remnant of cloth, the cape, has to be cut along its grid into two or
three pieces that make a square. Some capes have a hole, or stripes that must line up. The riddle and
its key come out as SVG.

Build it with `stet release -o out/cape`, and then:

    out/cape > surprise.svg
    out/cape --seed 12 --sheet puzzle -o puzzle.svg
    out/cape --seed 12 --sheet key -o key.svg
    out/cape --size 6 --pieces 3 --hole yes --stripes yes -o small.svg

`--size` is the square's side, from 5 to 16, and 8 by default. The seed decides `--pieces`, `--hole`
and `--stripes` if you don't. The foot of each sheet has the options that make its puzzle again. A
puzzle usually takes under a second, and three pieces at size 10 or more can take about three.

Up to size 10, no answer takes less cutting than a three-piece key, counting the cell edges that are
cut. **Above size 10, it's usual for a three-piece puzzle to have a shorter answer than its key.** With
`--pieces 3 --hole no --stripes no`, 14 of the 20 puzzles from seeds 1 to 10 at sizes 11 and 12 have one.
At `--seed 7 --size 12` the key cuts 33 edges, where 14 will do.

## Booklets
    out/cape --booklet 12 --folder spring > spring.txt
    out/cape --booklet 12 --folder summer --used spring.txt > summer.txt
    out/cape --booklet 12 --folder autumn --used spring.txt --used summer.txt > autumn.txt

`--booklet` makes 1 to 60 puzzles with different capes, trying `--seed` and then each next seed. Capes
that match when turned or mirrored count as one. The puzzles are numbered easiest first: fewer pieces,
then fewer turned pieces, then the shorter key, then the lower seed. The folder has to be empty or new,
and gets A4 pages from `page-01.svg` on, with puzzles two to a page, and then hints and keys four to a
page. A hint shows where one cell of each piece goes, and says how the piece turns.

The command then lists each puzzle's number, the options for its single sheet, and its cape:

    4 --seed 4 --size 5 --pieces 2 --hole no --stripes no #####../#####.#/#######/#######

`--used` names a file of earlier lists, whose capes are left out. Repeat it for as many files as you
have, in any order. Each line takes one cape, at its end, so you can also type in a bare cape, or put
notes such as `issue #3 of 5/2026` before it. A line is bad if an earlier word has both `#` and `/`, as
when one list is pasted onto another's last line. If a file can't be read or has a bad line, the command
exits with 1, and names the first such file and the line.

A file that's been cut short or emptied is read as it stands, so the capes that it lost can come back.
**`--used all.txt > all.txt` empties the file** before it's read. To add to it, write `>>`:

    out/cape --booklet 12 --folder winter --used all.txt >> all.txt

If 200 seeds in a row add nothing, the command fails and says how many puzzles it found. That happens
soonest with two pieces and a small square. The first seed to give each used cape starts that count
afresh, so a long history doesn't stop a booklet. But those puzzles take time to make, and a fresh
`--seed` saves going through them again.

The largest booklet, 60 three-piece puzzles of size 16, takes two to five minutes. The hints and keys of
its tallest capes have cells of about 2 mm.

### Picking favorites
    out/cape --booklet 12 --folder spring --seed 1 --pick 40,17,203

`--pick` puts the puzzles of those seeds in the booklet. Join the seeds by commas, with no spaces, in any
order. Each gives the puzzle of its single sheet, so use the same `--size`, `--pieces`, `--hole` and
`--stripes` as you did there. The picks count toward the booklet's puzzles, and any places left over are
filled from `--seed` onward. They're all numbered together, and nothing marks a puzzle as picked.

A pick is never left out. If one gives no puzzle, a used cape or another pick's cape, the command names
its seed, exits with 1 and writes nothing. More picks than puzzles is a bad option, which exits with 2.
A second `--pick` adds to the first, and a seed that's named twice counts once.

## How it works
src/tailor.stet cuts a square roughly, heaps the pieces together, and shifts the seams until they fit.
src/puzzles.stet accepts the result only if it keeps the rules and src/shortcuts.stet finds no easier
way. With two pieces, the first accepted puzzle is drawn, so that seeds differ. With three, it's the
one of ten that src/taste.stet likes best, passing over any that src/straight_cuts.stet can solve.

Up to size 10, src/answers.stet also has to confirm that a three-piece key is the shortest answer.
For that, src/trios.stet lists the ways that three pieces could move, and src/pairings.stet tries
sharing the cells out among them.

For a booklet, src/booklets.stet chooses the puzzles, src/outlines.stet spots repeats, and
src/pages.stet lays them out with the same figures and sentences as a single sheet. src/picks.stet reads
`--pick`.

## What you can rely on
The proofs hold for any puzzle or booklet that's made. They don't promise that one will be made, or rule
out a crash, and they stop before the drawing. Throughout, cuts run along the grid, and pieces are turned
and slid but never flipped.

**Proved**
- A piece in the cape is the same piece as in the square, turned and slid. It's never flipped,
  stretched or torn.
- The search for shortcuts finds one exactly when two pieces would do, even pieces in loose scraps.
- Stripes lie on every other row. They still line up after a *stripe-safe* move, which is no turn or a
  half turn, and a slide that lands each cell on its own shade.
- A puzzle has the size, the number of pieces and the stripes that were ordered.
- The check of a puzzle's rules never alters its pieces, and refuses them only for a flaw that they have.
  For one flaw, a second answer in two pieces, that's only tested.
- Two capes count as one exactly when one can be turned, mirrored and slid onto the other.
- No cape comes twice in a booklet. Every `--used` file is read, and no cape that was found in one comes
  back. Finding the capes in a file is only tested.
- A booklet has exactly as many puzzles as were asked for. Each pick's puzzle is among them, the same
  as on its single sheet.
- A booklet only gives up for want of new capes after 200 seeds in a row that are each a pick, give no
  puzzle, or repeat the cape of a pick or an earlier seed of that run. That's so however many were used.
- Picks in any order make the same list of seeds. That the pages then come out the same is only tested.
- The check of a pick refuses it only if it gives no puzzle, a used cape or another pick's cape.
- A hint's letter is given a cell of its piece in the cape, and the cell of the square where the key
  puts that very cell.

**Checked on every puzzle,** with a proof that no puzzle is made without these being true
- The pieces cover both shapes exactly, with no gaps or overlaps.
- A three-piece puzzle can't be done with two.
- Up to size 10, no answer in three pieces is shorter than a three-piece key, even with pieces of one
  cell or in loose scraps. On striped cloth, this covers answers whose moves are stripe-safe.
- A two-piece puzzle has just one answer. The proof says at most four, as it counts an answer once for
  each way up that the finished square can lie. The step from four to one is reasoning, and not proved.
- A striped puzzle's key uses only stripe-safe moves.
- Each piece, and the cape, is one piece of cloth, and the cape isn't the square again.
- The cape has one hole if that was ordered, and otherwise none.
- The square can't be laid on the grid over more than seven eighths of the cape.

**Only tested**
- The drawing. test/read_back.py reads back the SVG of 58 puzzles, of every size and kind. It checks
  the cut lines, pieces, colors, letters, stripes and turns, and solves each cape by a method of its
  own to look for an easier way.
- A booklet's seeds, order, list and pages. test/booklets.py puts five booklets together from single
  sheets, two with picks, and compares each puzzle, hint and key with its sheet. It checks margins and
  overlaps too, with an estimate of the words' width. slow/largest_booklet.py does the same for the
  largest booklet.
- That a long history is got through. slow/long_history.sh makes five full booklets from one seed.
- That the order of the `--used` files makes no difference, and that the first bad one is named.
- That a pick with a repeated cape is named, and nothing is written. No seed is known to give no puzzle,
  so for such a pick the tests cover just the message.
- That a booklet does give up when the capes run out, leaves a folder that holds anything alone,
  and doesn't mix with another that's being saved.
- That two straight cuts don't solve a three-piece puzzle. Each one is searched, but that search isn't
  proved. test/read_back.py tries the cuts again, by another method.
- That no shorter answer lines its stripes up some other way, as by starting them on the square's other
  row. Turning the finished square would make its moves stripe-safe, but that step is reasoning.
  test/read_back.py tries both rows.
- That the search for shorter answers doesn't report one that isn't there.
- That seeds give different capes. test/variety.py counts two-piece capes at sizes 5 to 10, and
  three-piece ones at size 5.
- That the command reads its options, each `--pick` and `--used` among them, and draws the puzzle that
  they ordered.
- That a puzzle is found at all.
- That two-piece puzzles with just one answer aren't refused. That check is compared with trying every
  cut at sides 3 and 4, and with a second solver at sides 5 to 8.
- That the pieces are big and jagged and have no holes, that the cape never touches itself at just a
  corner, and that piece A, and both pieces of a two-piece puzzle, only slide.
