// What a sheet or a booklet says about a puzzle.
import ./figures
import ./grid
import ./moves { Turn }
import ./puzzles { Puzzle }

pub fn riddle(puzzle: Puzzle) -> List<Text> {
  remnant = if puzzle.is_striped { "a striped remnant" } else { "an odd remnant" }
  hole = if grid.hole_count(puzzle.cape) > 0 { " with a hole in it" } else { "" }
  count = if puzzle.pieces.size == 2 { "two" } else { "three" }
  stripes = if puzzle.is_striped { " The stripes must line up." } else { "" }
  [
    "A tailor has {remnant}{hole}, and needs a square, {puzzle.side} by {puzzle.side}.",
    "How can it be cut along the grid into just {count} pieces that make the square?",
    "Pieces may be turned, but not flipped over.{stripes}",
  ]
}

pub fn hint(puzzle: Puzzle) -> List<Text> {
  turns = List.filled_by(puzzle.pieces.size, at => {
    "Piece {figures.markings[at].letter} {way_back(puzzle.pieces[at].move.turn)}."
  })

  turns + ["Each letter marks the same cell of its piece in both shapes."]
}

pub fn key(puzzle: Puzzle) -> List<Text> {
  List.filled_by(puzzle.pieces.size, at => {
    piece = puzzle.pieces[at]
    letter = figures.markings[at].letter
    "Piece {letter} has {piece.in_square.size} cells, and {way_back(piece.move.turn)}."
  })
}

// A move takes a piece from the square to the cape, and the solver goes the other way.
table way_back(turn: Turn) -> Str {
  :unturned       => "stays the same way up"
  :quarter        => "takes a quarter turn counterclockwise"
  :half           => "takes a half turn"
  :three_quarters => "takes a quarter turn clockwise"
}
