// The rules of a puzzle. A Puzzle can only come from `accept`, so whatever is drawn has met them.
import ./grid { Cell, Shape, is_one_piece }
import ./moves { Move }
import ./shortcuts

pub type Piece {
  pub readonly in_square: Shape,
  pub readonly move: Move,
  pub readonly in_cape: Shape,
}
  claim @move.carries_all(@in_square, @in_cape)

pub fn Piece.new(in_square: Shape, move: Move) -> Piece {
  claim identical(result.in_square, in_square) and result.move == move

  Piece { in_square, move, in_cape: move.apply_all(in_square) }
}

pub type Puzzle {
  pub readonly side: Int,
  pub readonly square: Shape,
  pub readonly cape: Shape,
  pub readonly pieces: List<Piece>,
  pub readonly is_striped: Bool,
}
  claim 2 <= @pieces.size <= 3
  claim every cell: Cell {
    @square.has(cell) == (0 <= cell.x < @side and 0 <= cell.y < @side)
  }
  claim is_exact_cover(@pieces.map(piece => piece.in_square), @square)
  claim is_exact_cover(@pieces.map(piece => piece.in_cape), @cape)
  claim if @is_striped {
    every piece in @pieces { piece.move.keeps_stripes() }
  }
  claim if @pieces.size == 3 { shortcuts.needs_three_pieces(@square, @cape) }
  claim if @pieces.size == 2 { shortcuts.has_four_answers_at_most(@square, @cape) }
  claim every piece in @pieces {
    is_one_piece(piece.in_square) and is_one_piece(piece.in_cape)
  }
  claim is_one_piece(@cape)
  claim shortcuts.needs_a_cut(@square, @cape)

pub type Flaw = wrong_piece_count | gap_or_overlap | falls_apart | broken_stripes | easier_way

// No part sticks out, and each cell is under just one.
pub spec fn is_exact_cover(parts: [Shape], whole: Shape) -> Bool {
  (every part in parts {
    every cell in part { whole.has(cell) }
  }) and every cell in whole { parts.count(part => part.has(cell)) == 1 }
}

fn covers_exactly(parts: [Shape], whole: Shape) -> Bool {
  claim result == is_exact_cover(parts, whole)

  parts.all(part => whole.has_all(part))
    and whole.all(cell => parts.count(part => part.has(cell)) == 1)
}

fn cape_of(pieces: [Piece]) -> Shape {
  claim every cell: Cell {
    result.has(cell) == pieces.any(piece => piece.in_cape.has(cell))
  }

  var cape = Set<Cell>()
  for piece in pieces { cape.add_all(piece.in_cape) }
  cape
}

// Joins the pieces of a square into a cape, or fails with the reason that they make no puzzle.
pub fn accept(side: Int, pieces: [Piece], is_striped: Bool) -> Puzzle {
  claim if succeeds { result.side == side and result.is_striped == is_striped }
  claim if succeeds { identical(result.pieces, pieces) }

  // Pieces are refused only for a flaw that they really have.
  claim succeeds
    or fails Flaw(flaw) and match flaw {
      :wrong_piece_count => not (2 <= pieces.size <= 3)
      :gap_or_overlap => not is_exact_cover(pieces.map(piece => piece.in_square), grid.square(side))
        or not is_exact_cover(pieces.map(piece => piece.in_cape), cape_of(pieces))
      :falls_apart => not is_one_piece(cape_of(pieces))
        or any piece in pieces { not is_one_piece(piece.in_square) }
      :broken_stripes => is_striped and any piece in pieces { not piece.move.keeps_stripes() }
      :easier_way => if pieces.size == 3 {
        not shortcuts.needs_three_pieces(grid.square(side), cape_of(pieces))
      } else {
        not shortcuts.has_one_answer(grid.square(side), cape_of(pieces))
      }
    }

  if not (2 <= pieces.size <= 3) { fail Flaw.wrong_piece_count }

  square = grid.square(side)
  cape = cape_of(pieces)
  if not covers_exactly(pieces.map(piece => piece.in_square), square) { fail Flaw.gap_or_overlap }
  if not covers_exactly(pieces.map(piece => piece.in_cape), cape) { fail Flaw.gap_or_overlap }
  if not pieces.all(piece => grid.is_connected(piece.in_square)) { fail Flaw.falls_apart }
  if not grid.is_connected(cape) { fail Flaw.falls_apart }
  if is_striped and not pieces.all(piece => piece.move.keeps_stripes()) { fail Flaw.broken_stripes }
  if has_easier_way(square, cape, pieces.size) { fail Flaw.easier_way }

  prove every piece in pieces { is_one_piece(piece.in_cape) } by {
    moves.never_tears(piece.move, piece.in_square, piece.in_cape)
  }

  Puzzle { side, square, cape, pieces, is_striped }
}

fn has_easier_way(square: Shape, cape: Shape, piece_count: Int) -> Bool {
  claim if piece_count == 3 { result == not shortcuts.needs_three_pieces(square, cape) }
  claim if piece_count == 2 and not result { shortcuts.has_four_answers_at_most(square, cape) }
  claim if not result { shortcuts.needs_a_cut(square, cape) }

  if piece_count == 2 { return not shortcuts.has_one_answer(square, cape) }
  not shortcuts.two_piece_ways(square, cape).is_empty()
}
