import cli
import io
import random
import ./answers
import ./layouts { Side }
import ./sheets { Sheet }
import ./tailor { Order, PieceCount }

// Up to size 10, no reader can make the square with less cutting than a three-piece key shows.
claim before sheets.draw(_, puzzle, _) {
  if puzzle.pieces.size == 3 and puzzle.side <= 10 { answers.has_shortest_key(puzzle) }
}

type Answer = yes | no

// Makes a cut-and-rearrange puzzle and its key, as SVG. The seed decides whatever you leave open.
data Options {
  seed: Int?,            // the puzzle's number, picked at random if it's left out
  size: Side = 8,        // cells along each side of the square
  pieces: PieceCount?,   // how many pieces to cut
  hole: Answer?,         // whether the cape has a hole
  stripes: Answer?,      // whether the cloth is striped
  sheet: Sheet = :both,  // what to draw
  out: cli.File?,        // save the SVG here, and don't print it
}

Options is cli.Cli {
  hole as "--hole", stripes as "--stripes", sheet as "--sheet", out as "-o --out"
}

fn order_for(options: Options, seed: Int) -> Order {
  claim result.seed == seed and result.side == options.size
  claim options.pieces is none or options.pieces == result.piece_count
  claim options.hole is none or result.has_hole == (options.hole == :yes)
  claim options.stripes is none or result.is_striped == (options.stripes == :yes)

  // All three are always drawn, so that giving one option doesn't change what the others would be.
  var rng = random.stream(seed, 1)
  piece_count = if rng.chance(0.4) { 2 } else { 3 }
  has_hole = rng.chance(0.35)
  is_striped = rng.chance(0.35)
  Order {
    seed,
    side: options.size,
    piece_count: options.pieces else piece_count,
    has_hole: options.hole.map(answer => answer == :yes) else has_hole,
    is_striped: options.stripes.map(answer => answer == :yes) else is_striped,
  }
}

fn yes_or_no(is_so: Bool) -> Str {
  if is_so { "yes" } else { "no" }
}

// The options that make this puzzle again.
fn recipe(order: Order) -> Text {
  "--seed {order.seed} --size {order.side} --pieces {order.piece_count}"
    + " --hole {yes_or_no(order.has_hole)} --stripes {yes_or_no(order.is_striped)}"
}

fn main() -> u8 {
  options = cli.read<Options>("cape") catch e { return cli.report(e) }
  order = order_for(options, options.seed else Random.below(1_000_000))
  puzzle = tailor.make(order)
    else return io.report(1, "cape: seed {order.seed} gave no puzzle of this kind, so try another")

  svg = sheets.draw(options.sheet, puzzle, recipe(order))
  io.save_or_print(options.out?.path(), add => add(svg)) catch e {
    return io.report(1, "cape: {e}")
  }

  0
}
