// Searches for a way to make the square with just two straight cuts. Each cut runs along one grid
// line, and divides one piece of cloth in two.
import ./grid { Cell, Shape, reading_order }
import ./moves { Move, Turn }

// Parts each of these cells from its neighbor at (dx, dy).
data Cut { cells: Shape, dx: Int, dy: Int }

// An answer that would spoil the stripes doesn't count. It may miss one if the cape has two holes.
pub fn two_would_do(square: Shape, cape: Shape, is_striped: Bool) -> Bool {
  for (one, other) in halves(cape) {
    for (kept, rest) in [(one, other), (other, one)] {
      if longer_side(kept) > longer_side(square) { continue }
      for (second, third) in halves(rest) {
        if can_fill(square, [kept, second, third], is_striped) { return true }
      }
    }
  }

  false
}

fn longer_side(shape: Shape) -> Int {
  box = grid.bounds(shape)
  max(box.width, box.height)
}

// Lists every way that one cut divides the cloth in two.
fn halves(cloth: Shape) -> List<(Shape, Shape)> {
  cuts(cloth).filter_map(cut => {
    piece = cut.piece_beside(cloth)
    rest = cloth.difference(piece)
    if grid.is_connected(rest) { (piece, rest) } else { none }
  })
}

fn cuts(cloth: Shape) -> List<Cut> {
  var found = List<Cut>()
  for (dx, dy) in [(1, 0), (0, 1)] {
    joined = cloth.keys().filter(cell => cloth.has(cell.offset(dx, dy)))
    for _, line in joined.group_by(cell => cell.x * dx + cell.y * dy) {
      // A line may cross the cloth several times. To get past a hole, a cut takes two stretches.
      stretches = grid.parts(Set.of(line))
      for at, stretch in stretches {
        found.push(Cut { cells: stretch, dx, dy })
        for other in stretches[..at] { found.push(Cut { cells: stretch.union(other), dx, dy }) }
      }
    }
  }

  found
}

fn Cut.separates(self, from: Cell, to: Cell) -> Bool {
  to == from.offset(@dx, @dy) and @cells.has(from)
}

// Returns the cloth that's still joined to the cut's first cell.
fn Cut.piece_beside(self, cloth: Shape) -> Shape {
  start = @cells.key_at(0)
  var piece = Set.of([start]), pending: List<Cell> = [start]
  while pending.pop() is some(cell) {
    for next in cell.neighbors() {
      if @separates(cell, next) or @separates(next, cell) { continue }
      if cloth.has(next) and piece.add(next) { pending.push(next) }
    }
  }

  piece
}

// The room's first cell has to be covered by the first cell of some piece, once that's turned.
fn can_fill(room: Shape, pieces: [Shape], is_striped: Bool) -> Bool {
  corner = room.keys().min_by(reading_order) else return pieces.is_empty()
  for at, piece in pieces {
    for turn in Turn.all {
      first = piece.keys().min_by(cell => reading_order(Move { turn }.apply(cell)))
        else panic("a piece is never empty")
      move = moves.carrying(turn, first, corner)
      if is_striped and not move.keeps_stripes() { continue }
      if not piece.all(cell => room.has(move.apply(cell))) { continue }

      others = pieces[..at] + pieces[at + 1..]
      if can_fill(room.difference(move.apply_all(piece)), others, is_striped) { return true }
    }
  }

  false
}
