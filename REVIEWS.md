# Reviews

## 2027-01-08, of commit 9e32884

### Bug: with two `--used` files, the first is silently ignored, and its capes are printed again
    cape --booklet 6 --folder spring --seed 1 > spring.txt
    cape --booklet 6 --folder summer --seed 1 --used spring.txt > summer.txt
    cape --booklet 6 --folder autumn --seed 1 --used spring.txt --used summer.txt > autumn.txt

- **The right answer:** six new capes, or else a refusal of the second `--used` with exit code 2. Rule 9
  in NOTES.md says that no cape repeats a used one. `--help` speaks of "these earlier lists", and
  `--pick` can be repeated, so an editor may well name two files. Pasted into one, they give seeds 13 to 18.
- **What it did:** it exited with 0 and gave no warning, and autumn.txt is spring.txt, byte for byte.
  In the same way, a pick whose cape is in the first file is accepted, and so is a first file that
  doesn't exist.

### For the owner to decide
These follow the rules as they're written, but could hurt a user.
1. **Above size 10, most three-piece keys can be beaten.** With `--pieces 3 --hole no --stripes no`, seeds
   1 to 10 at sizes 11 and 12 give 14 puzzles of 20 with a shorter answer, by test/three_pieces.py. At
   `--seed 7 --size 12` the key cuts 33 edges, where 14 will do. You allowed this, but README.md's
   "may find" sounds rarer than it is.
2. **A damaged `--used` file can let capes repeat, with no warning.** Only a line's last word counts, so:
   - If its lines end in CR alone, only the last cape in the whole file is kept out.
   - If a list has lost its final newline and the next is pasted on, the cape at the join is missed.
     So is the first of two capes that are typed on one line.
   - If it's cut short at the end of a cape's row, the stump is read as another cape.
   - `--used all.txt > all.txt` is emptied by the shell, and an empty file is accepted. `>>` works.
3. **Two straight cuts solve some striped three-piece puzzles, if the stripes are ignored:** 52 of the 448
   that were tried. The riddle does say that the stripes must line up.

### What was tried, with nothing else found
- 2,816 sheets of every size and kind, from random seeds across the whole range. Each seed gave a puzzle,
  in under 3 seconds. A new checker read back the covers, turns, stripes, holes, corners and pieces' sizes,
  and tried every pair of straight cuts.
- Four booklets with 162 puzzles, up to 60 in one and up to size 16, for repeats, order, and hints and keys
  that fit their puzzles. Three of them were also measured in Chromium, for margins and overlaps.
- `--pick` with negative, extreme, repeated, clashing, reordered and misspelled seeds, against `--seed`.
- `--used` as a pipe, a folder, UTF-16, 12,000 lines, and one cape of a million cells.
- `--folder` as a link, a dangling link, `.` and a name with spaces. Three runs racing for one folder, and a
  full standard output.
