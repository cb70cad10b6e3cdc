import ./pictures { cells_marked, shape_of }

// Cuts out the pieces marked a, b and c, and gives each its move.
fn cut(picture: Str, piece_moves: [Move]) -> List<Piece> {
  List.filled_by(piece_moves.size, at => Piece(cells_marked(picture, "abc"[at]), piece_moves[at]))
}

const steps = "aaaa aaab aabb bbbb"
const bars = "aaa bbb ccc"

test "accepts two pieces that have one answer" {
  puzzle = accept(4, cut(steps, [Move {}, Move { dx: 2, dy: -1 }]), is_striped: false)
  expect puzzle.cape == shape_of("####.# ###.## ######")
}

test "accepts three pieces when two wouldn't do" {
  pieces = cut(bars, [Move {}, Move { dx: 3, dy: -1 }, Move { dx: 6, dy: -2 }])
  expect accept(3, pieces, is_striped: false).cape == shape_of("#########")
  expect accept(3, pieces, is_striped: true) fails :broken_stripes
}

test "rejects three pieces when a different cut into two would do" {
  // These make an 8 by 2 rectangle, as halving the square does.
  piece_moves = [Move {}, Move { dx: 4 }, Move { turn: :half, dx: 5, dy: 3 }]
  pieces = cut("aabb aabb cccc cccc", piece_moves)
  expect accept(4, pieces, is_striped: false) fails :easier_way
}

test "rejects a cape that's just the square again" {
  pieces = cut("aab aab aab", [Move {}, Move { dx: -3 }])
  expect accept(3, pieces, is_striped: false) fails :easier_way
}

test "rejects gaps and overlaps" {
  piece_moves = [Move {}, Move { dx: 2, dy: -1 }]
  pieces = cut(steps, piece_moves)
  expect accept(3, pieces, false) fails :gap_or_overlap
  expect accept(5, pieces, false) fails :gap_or_overlap
  expect accept(4, pieces + [Piece(shape_of("#"), Move { dx: -1 })], false) fails :gap_or_overlap
  expect accept(4, cut(steps, [Move {}, Move { dy: -1 }]), false) fails :gap_or_overlap
}

test "rejects a piece or a cape that isn't one piece of cloth" {
  expect accept(3, cut("aba aba aba", [Move {}, Move { dy: 1 }]), false) fails :falls_apart
  expect accept(3, cut("aaa aaa aaa", [Move {}, Move {}]), false) fails :falls_apart
  expect accept(4, cut(steps, [Move {}, Move { dx: 9 }]), false) fails :falls_apart
}

expect accept(3, cut("aaa aaa aaa", [Move {}]), false) fails :wrong_piece_count

// Cuts a square in two, and moves the cells for which `is_moved` is true.
fn halves(side: Int, move: Move, is_moved: fn(Cell) -> Bool) -> List<Piece> {
  moved = grid.square(side).filter(is_moved)
  [Piece(grid.square(side).difference(moved), Move {}), Piece(moved, move)]
}

test "at every side that the command makes, two pieces need to have just one answer" {
  set_time_limit(120s)
  side = each(5..=16)

  // The bottom row can be put back either way round.
  row = halves(side, Move { dx: 2 }, cell => cell.y == side - 1)
  expect accept(side, row, is_striped: false) fails :easier_way

  stairs =
    halves(side, Move { dx: 2, dy: -1 }, cell => cell.x + cell.y >= side or cell.y == side - 1)
  expect accept(side, stairs, is_striped: false) succeeds
}
