// What counts as an answer in three pieces, and whether any takes less cutting than the key.
import ./grid { Edge, Shape }
import ./puzzles { Piece, Puzzle, is_exact_cover }

// This lets a piece be loose scraps, or empty, so it takes in all that a reader could cut.
pub spec fn is_answer(pieces: [Piece], square: Shape, cape: Shape, is_striped: Bool) -> Bool {
  pieces.size == 3
    and is_exact_cover(pieces.map(piece => piece.in_square), square)
    and is_exact_cover(pieces.map(piece => piece.in_cape), cape)
    and every piece in pieces { not is_striped or piece.move.keeps_stripes() }
}

// Counts the edges that have different pieces on their two sides.
pub spec fn length(pieces: [Piece], edges: [Edge]) -> Int {
  edges.count(
    edge => not pieces.any(piece => piece.in_cape.has(edge.cell) and piece.in_cape.has(edge.next))
  )
}

pub spec fn has_shortest_key(puzzle: Puzzle) -> Bool {
  opaque
  edges = grid.inner_edges(puzzle.cape).keys()
  every pieces: List<Piece> {
    if is_answer(pieces, puzzle.square, puzzle.cape, puzzle.is_striped) {
      length(pieces, edges) >= length(puzzle.pieces, edges)
    }
  }
}

// If nothing counted as an answer, every key would be the shortest.
pub proof fn key_is_an_answer(puzzle: Puzzle) {
  require puzzle.pieces.size == 3
  claim is_answer(puzzle.pieces, puzzle.square, puzzle.cape, puzzle.is_striped)
}
