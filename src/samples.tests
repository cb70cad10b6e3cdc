// A small puzzle for the tests of drawing.
import ./moves { Move }
import ./pictures { cells_marked }
import ./puzzles { Piece, Puzzle }

// The three rows of a square, laid end to end with the last one turned clockwise to hang down.
pub fn hook() -> Puzzle {
  from_rows([Move {}, Move { dx: 3, dy: -1 }, Move { turn: :quarter, dx: 8 }], is_striped: false)
}

// The same rows with the middle one, which is the stripe, a step below the others.
pub fn striped_sash() -> Puzzle {
  from_rows([Move {}, Move { dx: 2 }, Move { turn: :half, dx: 6, dy: 2 }], is_striped: true)
}

fn from_rows(row_moves: [Move], is_striped: Bool) -> Puzzle {
  pieces = List.filled_by(3, at => Piece(cells_marked("aaa bbb ccc", "abc"[at]), row_moves[at]))
  puzzles.accept(3, pieces, is_striped)
}
