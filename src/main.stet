import cli
import io
import random
import ./answers
import ./booklets { Entry, PuzzleCount }
import ./folders
import ./layouts { Side }
import ./lists
import ./outlines { are_alike }
import ./pages
import ./picks { SeedList }
import ./recipes
import ./sheets { Sheet }
import ./tailor { Order, PieceCount }

// Up to size 10, no reader can make the square with less cutting than a three-piece key shows.
claim before sheets.draw(_, puzzle, _) { answers.is_key_short_enough(puzzle) }

claim before pages.draw(puzzles) {
  every puzzle in puzzles { answers.is_key_short_enough(puzzle) }
}

// A reader never meets one cape under two numbers of a booklet.
claim before pages.draw(puzzles) {
  every one in 0..puzzles.size {
    every other in 0..puzzles.size {
      one == other or not are_alike(puzzles[one].cape, puzzles[other].cape)
    }
  }
}

type Answer = yes | no

// Makes a cut-and-rearrange puzzle and its key, as SVG. The seed decides whatever you leave open.
data Options {
  seed: Int?,             // the puzzle's number, picked at random if it's left out
  size: Side = 8,         // cells along each side of the square
  pieces: PieceCount?,    // how many pieces to cut
  hole: Answer?,          // whether the cape has a hole
  stripes: Answer?,       // whether the cloth is striped
  sheet: Sheet?,          // what to draw, which is both if it's left out
  out: cli.File?,         // save the SVG here, and don't print it
  booklet: PuzzleCount?,  // make a booklet of N different puzzles, with hints and keys
  folder: cli.File?,      // save the booklet's pages in this empty or new folder
  used: List<cli.File>,   // keep the capes in these earlier lists out of the booklet
  pick: List<SeedList>,   // put the puzzles of these seeds in the booklet, as in 40,17,203
}
  where booklet is none or folder is not none, "--booklet needs --folder",
    booklet is none or out is none, "--booklet can't go with --out",
    booklet is none or sheet is none, "--booklet can't go with --sheet",
    booklet is not none or folder is none, "--folder needs --booklet",
    booklet is not none or used.is_empty(), "--used needs --booklet",
    booklet is not none or pick.is_empty(), "--pick needs --booklet",
    booklet is not some(count) or picks.merge(pick).size <= count,
    "--pick has more seeds than --booklet has puzzles"

Options is cli.Cli {
  hole as "--hole",
  stripes as "--stripes",
  sheet as "--sheet",
  out as "-o --out",
  used as "--used",
  pick as "--pick SEEDS"
}

fn order_for(options: Options, seed: Int) -> Order {
  claim result.seed == seed and result.side == options.size
  claim options.pieces is none or options.pieces == result.piece_count
  claim options.hole is none or result.has_hole == (options.hole == :yes)
  claim options.stripes is none or result.is_striped == (options.stripes == :yes)

  // All three are always drawn, so that giving one option doesn't change what the others would be.
  var rng = random.stream(seed, 1)
  piece_count = if rng.chance(0.4) { 2 } else { 3 }
  has_hole = rng.chance(0.35)
  is_striped = rng.chance(0.35)
  Order {
    seed,
    side: options.size,
    piece_count: options.pieces else piece_count,
    has_hole: options.hole.map(answer => answer == :yes) else has_hole,
    is_striped: options.stripes.map(answer => answer == :yes) else is_striped,
  }
}

data NoPuzzle { seed: Int }

NoPuzzle is Shown {
  fn text(self) -> LogLine { "seed {@seed} gave no puzzle of this kind, so try another" }
}

fn make_sheet(options: Options, seed: Int) {
  order = order_for(options, seed)
  puzzle = tailor.make(order) else fail NoPuzzle { seed }
  svg = sheets.draw(options.sheet else :both, puzzle, recipes.spell(order))
  io.save_or_print(options.out?.path(), add => add(svg))
}

fn make_booklet(options: Options, count: PuzzleCount, first_seed: Int, folder: Path) {
  // Every file of used capes has been read, and none of its capes comes back.
  claim before pages.draw(puzzles) {
    every file in options.used {
      any lists.read_file(named) returned capes {
        identical(named, file) and every puzzle in puzzles {
          every cape in capes { not are_alike(puzzle.cape, cape) }
        }
      }
    }
  }

  // The editor gets as many puzzles as were ordered, and each favorite as its single sheet has it.
  claim before pages.draw(puzzles) {
    puzzles.size == count and every given in options.pick {
      every seed in given.seeds {
        any puzzle in puzzles { order_for(options, seed).gives(puzzle) }
      }
    }
  }

  claim before io.write_stdout(_) { folders.save_pages returned _ }

  // The search can take minutes, so a folder that won't do is refused before it too.
  folders.check_is_free(folder)
  publish(choose_puzzles(options, count, first_seed), folder)
}

fn choose_puzzles(options: Options, count: PuzzleCount, first_seed: Int) -> List<Entry> {
  used = lists.read_files(options.used)
  picked = picks.merge(options.pick)
  booklets.gather(count, picked, first_seed, used, seed => order_for(options, seed))
}

// Saves the pages, and then prints the list.
fn publish(entries: [Entry], folder: Path) {
  folders.save_pages(folder, pages.draw(entries.map(entry => entry.puzzle)))
  io.write_stdout(lists.write(entries))
}

fn make(options: Options) {
  seed = options.seed else Random.below(1_000_000)
  if options.booklet is some(count) and options.folder is some(folder) {
    make_booklet(options, count, seed, folder.path())
  } else {
    make_sheet(options, seed)
  }
}

fn main() -> u8 {
  options = cli.read<Options>("cape") catch e { return cli.report(e) }
  make(options) catch e { return io.report(1, "cape: {e}") }
  0
}
