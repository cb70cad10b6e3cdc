# Reviews

## 2027-01-08, of commit 9e32884

### Bug: with two `--used` files, the first is silently ignored, and its capes are printed again
    cape --booklet 6 --folder spring --seed 1 > spring.txt
    cape --booklet 6 --folder summer --seed 1 --used spring.txt > summer.txt
    cape --booklet 6 --folder autumn --seed 1 --used spring.txt --used summer.txt > autumn.txt

- **The right answer:** six new capes, or else a refusal of the second `--used` with exit code 2. Rule 9
  in NOTES.md says that no cape repeats a used one. `--help` speaks of "these earlier lists", and
  `--pick` can be repeated, so an editor may well name two files. Pasted into one, they give seeds 13 to 18.
- **What it did:** it exited with 0 and gave no warning, and autumn.txt is spring.txt, byte for byte.
  In the same way, a pick whose cape is in the first file is accepted, and so is a first file that
  doesn't exist.

### For the owner to decide
These follow the rules as they're written, but could hurt a user.
1. **Above size 10, most three-piece keys can be beaten.** With `--pieces 3 --hole no --stripes no`, seeds
   1 to 10 at sizes 11 and 12 give 14 puzzles of 20 with a shorter answer, by test/three_pieces.py. At
   `--seed 7 --size 12` the key cuts 33 edges, where 14 will do. You allowed this, but README.md's
   "may find" sounds rarer than it is.
2. **A damaged `--used` file can let capes repeat, with no warning.** Only a line's last word counts, so:
   - If its lines end in CR alone, only the last cape in the whole file is kept out.
   - If a list has lost its final newline and the next is pasted on, the cape at the join is missed.
     So is the first of two capes that are typed on one line.
   - If it's cut short at the end of a cape's row, the stump is read as another cape.
   - `--used all.txt > all.txt` is emptied by the shell, and an empty file is accepted. `>>` works.
3. **Two straight cuts solve some striped three-piece puzzles, if the stripes are ignored:** 52 of the 448
   that were tried. The riddle does say that the stripes must line up.

### What was tried, with nothing else found
- 2,816 sheets of every size and kind, from random seeds across the whole range. Each seed gave a puzzle,
  in under 3 seconds. A new checker read back the covers, turns, stripes, holes, corners and pieces' sizes,
  and tried every pair of straight cuts.
- Four booklets with 162 puzzles, up to 60 in one and up to size 16, for repeats, order, and hints and keys
  that fit their puzzles. Three of them were also measured in Chromium, for margins and overlaps.
- `--pick` with negative, extreme, repeated, clashing, reordered and misspelled seeds, against `--seed`.
- `--used` as a pipe, a folder, UTF-16, 12,000 lines, and one cape of a million cells.
- `--folder` as a link, a dangling link, `.` and a name with spaces. Three runs racing for one folder, and a
  full standard output.

## 2027-01-08, second review, of commit dd59eda

No new bug was found. The code hasn't changed since the review above, so its bug is still open.

### For the owner to decide
These follow the rules as they're written, but could surprise a user.
1. **A long `--used` file stops a booklet that always starts from one seed.** Run
   `cape --booklet 60 --folder NEW --seed 1 --used all.txt >> all.txt` five times, from an empty all.txt.
   The fifth run exits with 1: "found 0 of the puzzles, and then 200 seeds in a row gave no new cape".
   That reads as if the capes had run out, yet `--seed 300` gives new ones at once. The 200 misses are just
   the earlier booklets' seeds. Neither the message nor README.md suggests another `--seed`.
2. **Two straight strokes that meet in an L can solve a three-piece puzzle.** NOTES.md counts only cuts that
   each divide a piece in two, so these get through. In 2 of 6,680 puzzles, the key itself is such an L:
   `--seed 112 --size 5 --pieces 3 --hole no --stripes yes`, and
   `--seed 268 --size 6 --pieces 3 --hole yes --stripes no`. Answers other than the key weren't searched for it.
3. **A few two-piece capes give their answer away.** `--seed 29 --size 10 --pieces 2 --hole no --stripes no` is
   two lumps on a thin neck, and the key snips the neck, which is 3 edges. At size 8, 11 keys of 400 cut 4
   edges or fewer, where 11 edges is usual. You accepted duller capes, but a booklet opens with its shortest key.

### What was tried, with nothing else found
- Many seeds of each kind, for rare failures: 14,440 keys, with two pieces at every size and three up to
  size 10, and 1,000 seeds of each kind at size 5. Each gave a puzzle in under 2 seconds. The 7,307 that are
  left without repeats were checked for size, the square's cover and turns. The solvers in test/ found just one
  answer for two pieces, no two-piece answer for three, and at sizes 5 and 6 none shorter than the key.
- The largest booklet, which the first review left out: 60 three-piece puzzles of size 16, once plain and once
  with holes and stripes, in under two minutes each. In those and four more booklets of 60, following each
  hint put every piece where its key does, and no two letters were in neighboring cells. The four, chained
  by `--used`, had 240 different capes.
- Two single sheets, and size 16's hints and keys in gray, looked at in Chromium.
- `-o` as a link, a dangling link, a named pipe, `/dev/stdout`, a folder and an empty name. A write that
  failed partway kept the old file. A closed or cut-off standard output exits with 1.
- `--folder` with accents, bytes that aren't UTF-8, line breaks, quotes, wildcards and `..`, and under a link
  or a file. A folder that was filled during the search, an interrupt, and a write that failed on page 3.
- One booklet's list piped into the next, an SVG given as `--used`, and misspelled and repeated options.
- `stet build` and `stet release` gave the same bytes for 36 sheets, at every size.
