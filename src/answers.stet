// What counts as an answer in three pieces, and whether any takes less cutting than the key.
import ./grid { Cell, Edge, Shape }
import ./moves { Move }
import ./pairings { Chart }
import ./puzzles { Piece, Puzzle, is_exact_cover }
import ./trios { Trio }

part proofs/answers

// This lets a piece be loose scraps, or empty, so it takes in all that a reader could cut.
pub spec fn is_answer(pieces: [Piece], square: Shape, cape: Shape, is_striped: Bool) -> Bool {
  pieces.size == 3
    and is_exact_cover(pieces.map(piece => piece.in_square), square)
    and is_exact_cover(pieces.map(piece => piece.in_cape), cape)
    and every piece in pieces { not is_striped or piece.move.keeps_stripes() }
}

// Counts the edges that have different pieces on their two sides.
pub spec fn length(pieces: [Piece], edges: [Edge]) -> Int {
  edges.count(
    edge => not pieces.any(piece => piece.in_cape.has(edge.cell) and piece.in_cape.has(edge.next))
  )
}

pub spec fn has_shortest_key(puzzle: Puzzle) -> Bool {
  opaque
  edges = grid.inner_edges(puzzle.cape).keys()
  every pieces: List<Piece> {
    if is_answer(pieces, puzzle.square, puzzle.cape, puzzle.is_striped) {
      length(pieces, edges) >= length(puzzle.pieces, edges)
    }
  }
}

// Says which puzzles need the shortest key. The claims check `tailor.needs_shortest_key` against
// this, so neither may call the other.
pub spec fn is_key_short_enough(puzzle: Puzzle) -> Bool {
  if puzzle.pieces.size == 3 and puzzle.side <= 10 { has_shortest_key(puzzle) }
}

// If nothing counted as an answer, every key would be the shortest.
pub proof fn key_is_an_answer(puzzle: Puzzle) {
  require puzzle.pieces.size == 3
  claim is_answer(puzzle.pieces, puzzle.square, puzzle.cape, puzzle.is_striped)
}

// A rare cape would take many seconds to settle. It's quicker to give up on it, and try another.
// This counts guesses and not time, so that a seed gives the same puzzle on any machine.
const max_guesses = 250_000

// Returns false if an answer is shorter than the key, or if the search couldn't settle that.
pub fn confirms_key(puzzle: Puzzle) -> Bool {
  claim if result { has_shortest_key(puzzle) }

  rules_out_under(key_length(puzzle), puzzle.square, puzzle.cape, puzzle.is_striped)
}

pub fn key_length(puzzle: Puzzle) -> Int {
  claim result == length(puzzle.pieces, grid.inner_edges(puzzle.cape).keys())

  measure(puzzle.pieces, grid.inner_edges(puzzle.cape).keys())
}

fn measure(pieces: [Piece], edges: [Edge]) -> Int {
  claim result == length(pieces, edges)

  edges.count(
    edge => not pieces.any(piece => piece.in_cape.has(edge.cell) and piece.in_cape.has(edge.next))
  )
}

fn rules_out_under(limit: Int, square: Shape, cape: Shape, is_striped: Bool) -> Bool {
  require not square.is_empty()
  claim every pieces: List<Piece> {
    if result and is_answer(pieces, square, cape, is_striped) {
      length(pieces, grid.inner_edges(cape).keys()) >= limit
    }
  }

  numbering = Numbering(square, cape, is_striped)
  edges = grid.inner_edges(cape).keys()
  chart = numbering.chart(edges)
  prove every pieces: List<Piece> {
    if is_answer(pieces, square, cape, is_striped) { has_plan_within(chart, length(pieces, edges)) }
  } by {
    answer_is_numbered(numbering, pieces, square, cape, is_striped)
    answer_gives_plan(numbering, pieces, edges, chart)
  }

  chart.rules_out_plans_under(limit, max_guesses)
}

// A cell of either shape.
type Place = in_cape(Cell) | in_square(Cell)

spec fn Place.is_in(self, square: Shape, cape: Shape) -> Bool {
  match self {
    :in_cape(cell) => cape.has(cell)
    :in_square(cell) => square.has(cell)
  }
}

spec fn Place.pairs_with(self, other: Place, move: Move) -> Bool {
  match self {
    :in_cape(spot) => other is :in_square(cell) and move.carries(cell, spot)
    :in_square(cell) => other is :in_cape(spot) and move.carries(cell, spot)
  }
}

fn Place.partner(self, move: Move) -> Place {
  claim every other: Place { @pairs_with(other, move) == (other == result) }

  match self {
    :in_cape(spot) => :in_square(move.undo(spot))
    :in_square(cell) => :in_cape(move.apply(cell))
  }
}

// The number of a place or a move is its position here.
type Numbering { places: Set<Place>, moves: List<Move> }

fn Numbering.new(square: Shape, cape: Shape, is_striped: Bool) -> Numbering {
  claim result.is_complete(square, cape, is_striped)

  Numbering {
    places: Set.of(
      cape.map(cell => Place.in_cape(cell)) + square.map(cell => Place.in_square(cell))
    ),
    moves: moves.all_between(square, cape)
      .keys()
      .filter(move => not is_striped or move.keeps_stripes()),
  }
}

fn Numbering.chart(self, edges: [Edge]) -> Chart {
  claim @is_charted_by(result, edges)

  Chart {
    move_count: @moves.size,
    partners: @places.keys().map(place => @partners_of(place)),
    edges: edges.map(edge => (@number_in_cape(edge.cell), @number_in_cape(edge.next))),
  }
}

fn Numbering.partners_of(self, place: Place) -> List<Int?> {
  claim @lists_partners(result, place)

  @moves.map(move => @places.position(place.partner(move)))
}

fn Numbering.number_in_cape(self, cell: Cell) -> Int {
  claim @places.keys().get(result) == Place.in_cape(cell)

  @places.position(:in_cape(cell)) else panic("every cell of the cape has a number")
}
