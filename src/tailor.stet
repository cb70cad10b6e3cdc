// Makes puzzles. It cuts a square roughly, heaps the pieces together, and shifts the seams a cell
// at a time until the pieces fit. It only proposes, and `puzzles.accept` decides.
import random { Rng }
import ./answers
import ./grid
import ./layouts { Layout, Side }
import ./moves { Turn }
import ./puzzles { Puzzle }
import ./straight_cuts
import ./taste { Score }

pub type PieceCount = Int where 2 <= it <= 3

// The same order always gives the same puzzle.
pub data Order { seed: Int, side: Side, piece_count: PieceCount, has_hole: Bool, is_striped: Bool }

data Scored<T> { item: T, score: Score }

const rough_cuts_per_attempt = 12
const sweeps = 400

// The longer the shortlist, the more seeds arrive at the same few winners. Two pieces make so few
// capes that each seed has to keep the first one that it finds.
table shortlist_size(count: PieceCount) -> Int {
  2 => 1
  3 => 10
}

pub spec fn Order.is_filled_by(self, puzzle: Puzzle) -> Bool {
  puzzle.side == @side
    and puzzle.pieces.size == @piece_count
    and puzzle.is_striped == @is_striped
    and grid.has_holes(puzzle.cape, if @has_hole { 1 } else { 0 })
}

pub spec fn Order.gives(self, puzzle: Puzzle) -> Bool {
  make(self) is some(made) and identical(made, puzzle)
}

// Returns none if no attempt gave a puzzle.
pub fn make(order: Order, max_attempts: Int = 5_000) -> Puzzle? {
  claim if result is some(puzzle) { order.is_filled_by(puzzle) }
  claim if result is some(puzzle) { taste.is_far_from_square(puzzle.side, puzzle.cape) }
  claim if result is some(puzzle) { answers.is_key_short_enough(puzzle) }

  var rng = random.new(order.seed), shortlist = List<Scored<Puzzle>>()
  turns = pick_turns(order, edit rng)
  for tried in 1..=max_attempts {
    invariant every found in shortlist {
      order.is_filled_by(found.item) and taste.is_far_from_square(order.side, found.item.cape)
    }

    if attempt(order, turns, edit rng) is some(found) { shortlist.push(found) }
    if shortlist.size == shortlist_size(order.piece_count) or tried == max_attempts {
      if winner(shortlist) is some(puzzle) { return puzzle }
      shortlist.clear()
    }
  }

  none
}

// Returns the least dull puzzle that passes the searches for easier answers in three pieces.
fn winner(shortlist: [Scored<Puzzle>]) -> Puzzle? {
  claim if result is some(puzzle) {
    any found in shortlist { identical(found.item, puzzle) }
  }

  claim if result is some(puzzle) { answers.is_key_short_enough(puzzle) }

  for found in shortlist.sorted_by(each => each.score.dullness) {
    if needs_shortest_key(found.item) and not answers.confirms_key(found.item) { continue }
    if not has_straight_answer(found.item) { return found.item }
  }

  none
}

// A larger puzzle isn't searched for shorter answers, since that would slow it down.
fn needs_shortest_key(puzzle: Puzzle) -> Bool { puzzle.pieces.size == 3 and puzzle.side <= 10 }

// A two-piece puzzle has no answer but the key's.
fn has_straight_answer(puzzle: Puzzle) -> Bool {
  puzzle.pieces.size == 3
    and straight_cuts.two_would_do(puzzle.square, puzzle.cape, puzzle.is_striped)
}

// The first piece is never turned, which makes the key easier to follow.
fn pick_turns(order: Order, edit rng: Rng) -> List<Turn> {
  choices = turn_choices(order.piece_count, order.is_striped)
  List.filled_by(order.piece_count, at => if at == 0 {
    Turn.unturned
  } else {
    choices[rng.below(choices.size)]
  })
}

// Two pieces with a turn between them seldom have just one answer, unless it's an obvious one.
table turn_choices(count: PieceCount, is_striped: Bool) -> List<Turn> {
  2 | _     => [:unturned]
  _ | true  => [:unturned, :half]
  _ | false => [:unturned, :quarter, :half, :three_quarters]
}

fn attempt(order: Order, turns: [Turn], edit rng: Rng) -> Scored<Puzzle>? {
  proved require turns.size == order.piece_count
  claim if result is some(found) {
    order.is_filled_by(found.item) and taste.is_far_from_square(order.side, found.item.cape)
  }

  rough = promising_cut(order, turns, edit rng)
  fitted = try fit(rough.item, order, edit rng)
  puzzle = puzzles.accept(order.side, fitted.item.pieces(), order.is_striped) catch flaw {
    match flaw {
      // The score can't tell a whole cape from one with both an extra part and an extra hole.
      :easier_way | :falls_apart => return none
      :wrong_piece_count | :gap_or_overlap | :broken_stripes =>
        panic("a fitted layout broke a rule")
    }
  }

  if taste.is_nearly_square(order.side, puzzle.cape) { return none }

  // The score counts holes by a quick formula, which isn't proved.
  if grid.hole_count(puzzle.cape) != if order.has_hole { 1 } else { 0 } {
    panic("a fitted layout has the wrong number of holes")
  }

  Scored { item: puzzle, score: fitted.score }
}

fn score_of(layout: Layout, order: Order) -> Score {
  var cape = layouts.empty_board(order.side)
  for panel in layout.panels { cape.add_all(panel.board) }
  pieces = layout.panels.map(panel => panel.board.measure())
  taste.score(order.side, pieces, cape.measure(), order.has_hole)
}

fn rough_cut(order: Order, turns: [Turn], edit rng: Rng) -> Scored<Layout> {
  layout = layouts.rough(order.side, turns, order.is_striped, edit rng)
  Scored { score: score_of(layout, order), item: layout }
}

fn promising_cut(order: Order, turns: [Turn], edit rng: Rng) -> Scored<Layout> {
  claim if turns.size <= 3 { result.item.panels.size == turns.size }

  var best = rough_cut(order, turns, edit rng)
  for _ in 1..rough_cuts_per_attempt {
    next = rough_cut(order, turns, edit rng)
    if next.score.cost() < best.score.cost() { best = next }
  }

  best
}

// Shifts the seams by simulated annealing, and returns the best faultless layout that it met.
fn fit(take layout: Layout, order: Order, edit rng: Rng) -> Scored<Layout>? {
  claim if result is some(fitted) { fitted.item.panels.size == (old layout).panels.size }

  var cost = score_of(layout, order).cost()
  var best: Scored<Layout>? = none
  for sweep in 0..sweeps {
    temperature = 7.0 - 6.0 * F64(sweep) / F64(sweeps)
    for _ in 0..order.side * order.side {
      trade = layout.random_trade(edit rng) else continue
      layout.make(trade)
      score = score_of(layout, order)
      if not rng.chance((F64(cost - score.cost()) / temperature).exp()) {
        layout.make(trade.reversed())
        continue
      }

      cost = score.cost()
      is_beaten = best is some(known) and known.score.dullness <= score.dullness
      if score.faults == 0 and not is_beaten { best = Scored { item: layout, score } }
    }
  }

  best
}
