// The ways to move a piece without lifting it off the table, and what they do to stripes.
import ./grid { Cell, Shape, comes_away, is_one_piece, share_an_edge }

// Turns are clockwise, about the cell (0, 0).
pub type Turn = unturned | quarter | half | three_quarters

// A turn, and then a slide.
pub data Move { turn: Turn = :unturned, dx: Int = 0, dy: Int = 0 }

pub spec fn Move.carries(self, from: Cell, to: Cell) -> Bool {
  match @turn {
    :unturned => to.x == @dx + from.x and to.y == @dy + from.y
    :quarter => to.x == @dx - from.y and to.y == @dy + from.x
    :half => to.x == @dx - from.x and to.y == @dy - from.y
    :three_quarters => to.x == @dx + from.y and to.y == @dy - from.x
  }
}

fn Turn.apply(self, cell: Cell) -> Cell {
  match self {
    :unturned => cell
    :quarter => Cell { x: -cell.y, y: cell.x }
    :half => Cell { x: -cell.x, y: -cell.y }
    :three_quarters => Cell { x: cell.y, y: -cell.x }
  }
}

pub fn Move.apply(self, cell: Cell) -> Cell {
  claim @carries(cell, result)

  @turn.apply(cell).offset(@dx, @dy)
}

// Returns the cell that this move carries to `cell`.
pub fn Move.undo(self, cell: Cell) -> Cell {
  claim @carries(result, cell)

  back: Turn = match @turn {
    :quarter => :three_quarters
    :three_quarters => :quarter
    :unturned | :half => @turn
  }

  back.apply(cell.offset(-@dx, -@dy))
}

pub fn carrying(turn: Turn, from: Cell, to: Cell) -> Move {
  claim result.turn == turn and result.carries(from, to)

  turned = turn.apply(from)
  Move { turn, dx: to.x - turned.x, dy: to.y - turned.y }
}

// Lists every move that carries the cell somewhere into the shape.
pub fn all_into(from: Cell, shape: Shape) -> List<Move> {
  claim every to in shape {
    every move: Move {
      if move.carries(from, to) { result.has(move) }
    }
  }

  shape.keys().flat_map(to => Turn.all.map(turn => carrying(turn, from, to)))
}

// Returns every move that carries some cell of one shape into the other.
pub fn all_between(from: Shape, to: Shape) -> Set<Move> {
  claim every cell in from {
    every spot in to {
      every move: Move {
        if move.carries(cell, spot) { result.has(move) }
      }
    }
  }

  Set.of(from.keys().flat_map(cell => all_into(cell, to)))
}

pub spec fn Move.carries_all(self, from: Shape, to: Shape) -> Bool {
  (every cell in from {
    any spot in to { @carries(cell, spot) }
  })
    and every spot in to {
      any cell in from { @carries(cell, spot) }
    }
}

pub fn Move.apply_all(self, shape: Shape) -> Shape {
  claim @carries_all(shape, result)

  Set.of(shape.map(cell => @apply(cell)))
}

pub proof fn never_tears(move: Move, from: Shape, to: Shape) {
  require move.carries_all(from, to), is_one_piece(from)
  claim is_one_piece(to)

  prove every part: List<Cell> {
    if comes_away(part, to) {
      every a in to {
        every b in to { part.has(a) == part.has(b) }
      }
    }
  } by {
    source = from.keys().filter(cell => any spot in part { move.carries(cell, spot) })
    prove every cell in from {
      every spot in to {
        if move.carries(cell, spot) { source.has(cell) == part.has(spot) }
      }
    }

    prove every cell in from {
      every next in from {
        if source.has(cell) and share_an_edge(cell, next) { source.has(next) }
      }
    } by {
      prove every spot in to {
        every other in to {
          if move.carries(cell, spot) and move.carries(next, other) { share_an_edge(spot, other) }
        }
      }
    }

    prove comes_away(source, from)
  }
}

spec fn squared_distance(a: Cell, b: Cell) -> Int {
  (a.x - b.x) * (a.x - b.x) + (a.y - b.y) * (a.y - b.y)
}

// This is positive if a, b and c go round clockwise. A flip would change its sign.
spec fn winding(a: Cell, b: Cell, c: Cell) -> Int {
  (b.x - a.x) * (c.y - a.y) - (b.y - a.y) * (c.x - a.x)
}

pub proof fn never_stretches_or_flips(move: Move, a: Cell, b: Cell, c: Cell) {
  claim squared_distance(move.apply(a), move.apply(b)) == squared_distance(a, b)
  claim winding(move.apply(a), move.apply(b), move.apply(c)) == winding(a, b, c)
}

// Striped cloth has a stripe on every other row, in the square and in the cape alike.
pub fn is_on_stripe(cell: Cell) -> Bool { cell.y.floor_mod(2) == 1 }

pub proof fn stripes_alternate(a: Cell, b: Cell) {
  claim if b.y == a.y { is_on_stripe(a) == is_on_stripe(b) }
  claim if b.y == a.y + 1 { is_on_stripe(a) != is_on_stripe(b) }
}

pub fn Move.keeps_stripes(self) -> Bool { @turn is :unturned | :half and @dy.floor_mod(2) == 0 }

// A cell keeps its shade, and a row stays a row.
pub proof fn stripes_line_up(move: Move, a: Cell, b: Cell) {
  require move.keeps_stripes()
  claim is_on_stripe(move.apply(a)) == is_on_stripe(a)
  claim (move.apply(a).y == move.apply(b).y) == (a.y == b.y)
}
