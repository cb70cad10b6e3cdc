# Cut the Cape, Make a Square

This program makes puzzles for an editor to print. In each one, a tailor has an odd remnant of cloth,
the cape, and has to cut it along its grid into two or three pieces that make a square. The pieces may
be turned and slid, but never flipped over. Some capes have a hole, or stripes that must line up.

You can make a single sheet with one riddle and its key, or a booklet of puzzles, hints and keys. Both
come out as SVG. Build the program first, and then try the examples below in order:

    stet release -o out/cape

## Making a sheet
This makes a new puzzle, with its key underneath:

    out/cape > surprise.svg

The same seed and options always give the same puzzle, so you can print a riddle now and its key later.
The foot of each sheet has the options that make its puzzle again.

    out/cape --seed 12 --sheet puzzle -o puzzle.svg
    out/cape --seed 12 --sheet key -o key.svg

You can also choose the kind of puzzle. `--size` is the square's side, from 5 to 16, and is 8 by default.
The seed decides `--pieces`, `--hole` and `--stripes` if you don't.

    out/cape --size 6 --pieces 3 --hole yes --stripes yes -o small.svg

A puzzle usually takes under a second, and three pieces at size 10 or more can take about three.

Up to size 10, no answer takes less cutting than a three-piece key, counting the cell edges that are
cut. **Above size 10, it's usual for a three-piece puzzle to have a shorter answer than its key.** With
`--pieces 3 --hole no --stripes no`, 14 of the 20 puzzles from seeds 1 to 10 at sizes 11 and 12 have one.
At `--seed 7 --size 12` the key cuts 33 edges, where 14 will do.

## Making a booklet
    out/cape --booklet 12 --folder spring > spring.txt

`--booklet` makes 1 to 60 puzzles with different capes, trying `--seed` and then each next seed. Capes
that match when turned or mirrored count as one. The puzzles are numbered easiest first: by fewer pieces,
then fewer turned pieces, then the shorter key, and then the lower seed.

The folder has to be empty or new. It gets A4 pages from `page-01.svg` on, with puzzles two to a page,
and then hints and keys four to a page. A hint shows where one cell of each piece goes, and says how the
piece turns.

The command then prints a list, which the example keeps in spring.txt. Each line has a puzzle's number,
the options for its single sheet, and its cape, as in
`4 --seed 4 --size 5 --pieces 2 --hole no --stripes no #####../#####.#/#######/#######`.

If 200 seeds in a row give no new cape, the command fails and says how many puzzles it found. That
happens soonest with two pieces and a small square.

The largest booklet, 60 three-piece puzzles of size 16, takes two to five minutes. The hints and keys of
its tallest capes have cells of about 2 mm.

### Leaving out capes that you've used
`--used` names a file of earlier lists, whose capes are left out. Repeat it for as many files as you
have, in any order.

    out/cape --booklet 12 --folder summer --used spring.txt > summer.txt
    out/cape --booklet 12 --folder autumn --used spring.txt --used summer.txt > autumn.txt

You can also keep all your lists in one file, and add to it with `>>`:

    cat spring.txt summer.txt autumn.txt > all.txt
    out/cape --booklet 12 --folder winter --used all.txt >> all.txt

Take care, because **`--used all.txt > all.txt` empties the file** before it's read. A file that's been
cut short or emptied is read as it stands, so the capes that it lost can come back.

Each line takes one cape, at its end, so you can also type in a bare cape, or put notes such as
`issue #3 of 5/2026` before it. A line is bad if an earlier word has both `#` and `/`, as when one list
is pasted onto another's last line. If a file can't be read or has a bad line, the command exits with 1,
and names the first such file and the line.

A long history doesn't stop a booklet, since the first seed to give each used cape starts the count of
200 afresh. But those puzzles take time to make, and a fresh `--seed` saves going through them again.

### Picking favorites
    out/cape --booklet 12 --folder favorites --seed 1 --pick 40,17,203 > favorites.txt

`--pick` puts the puzzles of those seeds in the booklet. Join the seeds by commas, with no spaces, in any
order. A second `--pick` adds to the first, and a seed that's named twice counts once. Each seed gives
the puzzle of its single sheet, so use the same `--size`, `--pieces`, `--hole` and `--stripes` as you
did there.

The picks count toward the booklet's puzzles, and any places left over are filled from `--seed` onward.
They're all numbered together, and nothing marks a puzzle as picked. Giving more picks than puzzles is a
bad option, which exits with 2.

A pick is never left out. If one gives no puzzle, a used cape or another pick's cape, the command names
its seed, exits with 1 and writes nothing. To reprint a favorite, take its line out of the `--used` files.

## What you can rely on
The proofs hold for any puzzle or booklet that's made. They don't promise that one will be made, or rule
out a crash, and they stop before the drawing. Throughout, cuts run along the grid, and pieces are turned
and slid but never flipped. A rule that's *checked on every puzzle* comes with a proof that no puzzle is
made without it being true.

### The key works
- **Proved.** A piece in the cape is the same piece as in the square, turned and slid. It's never
  flipped, stretched or torn. Stripes are level and lie on every other row, and they still line up after
  a *stripe-safe* move, which is no turn or a half turn, and a slide that lands each cell on its own shade.
- **Checked on every puzzle.** The pieces cover both shapes exactly, with no gaps or overlaps. Each
  piece is one piece of cloth, and so is the cape. A striped puzzle's key uses only stripe-safe moves.

### The puzzle has no easier answer
- **Proved.** The search for a way to do it in two pieces finds one exactly when there is one, even with
  pieces in loose scraps. Since scraps count, some fair puzzles are rejected too.
- **Checked on every puzzle.** The cape isn't the square again, and the square can't be laid on the grid
  over more than seven eighths of it. A three-piece puzzle can't be done with two. Up to size 10, no
  answer in three pieces is shorter than a three-piece key, even with pieces of one cell or in loose
  scraps. On striped cloth, that last rule covers answers whose moves are stripe-safe.
- **Checked on every puzzle, and partly proved.** A two-piece puzzle has just one answer. The proof says
  at most four, as it counts an answer once for each way up that the finished square can lie. The step
  from four to one is reasoning.
- **Only tested.** Two straight cuts don't solve a three-piece puzzle, if each divides one piece of cloth
  in two. Every puzzle is searched for them, but that search isn't proved. Up to size 10, no shorter
  answer lines its stripes up some other way, as by starting them on the square's other row. Turning the
  finished square would make its moves stripe-safe, but that step is reasoning. test/read_back.py tries
  the cuts again by another method, and tries both rows.
- **Not ruled out.** A three-piece puzzle may have other answers that are as long as its key or longer.
  Two strokes that meet in an L may solve it, and so may two straight cuts that spoil its stripes. Any
  key may just snip a thin neck.

### The puzzle is what you ordered
- **Proved.** A puzzle has the size, the number of pieces and the stripes that were ordered. The check of
  a puzzle's rules never alters its pieces, and refuses them only for a flaw that they have. For one
  flaw, a second answer in two pieces, that's only tested.
- **Checked on every puzzle.** The cape has one hole if that was ordered, and otherwise none.
- **Only tested: its looks.** The pieces are big and jagged and have no holes, and the cape never touches
  itself at just a corner. Piece A only slides, and so do both pieces of a two-piece puzzle.
- **Only tested: finding it.** A puzzle is found at all, and seeds give a variety of capes.
  test/variety.py counts two-piece capes at sizes 5 to 10, and three-piece ones at size 5. The search for
  shorter answers doesn't report one that isn't there, and a two-piece puzzle with just one answer isn't
  refused. That last check is compared with trying every cut at sides 3 and 4, and with a second solver
  at sides 5 to 8.

### A booklet has the right puzzles
- **Proved: no repeats.** Two capes count as one exactly when one can be turned, mirrored and slid onto
  the other. No cape comes twice in a booklet. Every `--used` file is read, and no cape that was found in
  one comes back.
- **Proved: the count and the picks.** A booklet has exactly as many puzzles as were asked for. Each
  pick's puzzle is among them, the same as on its single sheet. Picks in any order make the same list of
  seeds. The check of a pick refuses it only if it gives no puzzle, a used cape or another pick's cape.
- **Proved: giving up.** However many capes were used, a booklet only gives up for want of new ones after
  200 seeds in a row that are each a pick, give no puzzle, or repeat the cape of a pick or an earlier
  seed of that run.
- **Only tested: used files.** The capes in a file are all found, the order of the files makes no
  difference, and the first bad one is named. A booklet gets through a long history, which
  slow/long_history.sh tries with five full booklets from one seed. It does give up when the capes run out.
- **Only tested: picks.** The pages come out the same for picks in any order. A pick with a repeated cape
  is named, and nothing is written. No seed is known to give no puzzle, so for such a pick the tests cover
  just the message.

### The sheets and pages show them truly
- **Proved.** A hint's letter is given a cell of its piece in the cape, and the cell of the square where
  the key puts that very cell.
- **Only tested: sheets.** The command reads its options, each `--pick` and `--used` among them, and draws
  the puzzle that they ordered. test/read_back.py reads back the SVG of 58 puzzles, of every size and
  kind. It checks the cut lines, pieces, colors, letters, stripes and turns, and solves each cape by a
  method of its own to look for an easier way.
- **Only tested: booklets.** A booklet has the right seeds, order, list and pages. test/booklets.py puts
  five booklets together from single sheets, two with picks, and compares each puzzle, hint and key with
  its sheet. It checks margins and overlaps too, with an estimate of the words' width.
  slow/largest_booklet.py does the same for the largest booklet. A booklet also leaves a folder that holds
  anything alone, and doesn't mix with another that's being saved.

## How it works
src/tailor.stet cuts a square roughly, heaps the pieces together, and shifts the seams until they fit.
src/puzzles.stet accepts the result only if it keeps the rules and src/shortcuts.stet finds no easier
way. With two pieces, the first accepted puzzle is drawn, so that seeds differ. With three, it's the
one of ten that src/taste.stet likes best, passing over any that src/straight_cuts.stet can solve.

Up to size 10, src/answers.stet also has to confirm that a three-piece key is the shortest answer.
For that, src/trios.stet lists the ways that three pieces could move, and src/pairings.stet tries
sharing the cells out among them.

For a booklet, src/booklets.stet chooses the puzzles, src/outlines.stet spots repeats, and
src/pages.stet lays them out with the same figures and sentences as a single sheet. src/lists.stet writes
the list and reads the `--used` files, and src/picks.stet reads `--pick`.

`stet prove` proves the claims, and `stet test --scripts` runs the tests and the scripts in test/. The
scripts in slow/ take minutes, so they're run by hand. NOTES.md has the rules that a change must keep.
