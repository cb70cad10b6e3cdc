// Cells of an endless grid, and the shapes that they make.
part proofs/grid

// x grows to the right and y downward, as in SVG.
pub data Cell { x: Int, y: Int }

pub type Shape = Set<Cell>

// The smallest rectangle that holds a shape.
pub data Bounds { left: Int, top: Int, width: Int, height: Int }

pub fn Cell.offset(self, dx: Int, dy: Int) -> Cell { Cell { x: @x + dx, y: @y + dy } }

// Sorting by this goes row by row from the top, and along each row from the left.
pub fn reading_order(cell: Cell) -> (Int, Int) { (cell.y, cell.x) }

// The cells that share an edge with this one.
pub fn Cell.neighbors(self) -> [Cell; 4] {
  claim every cell: Cell { result.has(cell) == share_an_edge(self, cell) }

  [@offset(0, -1), @offset(1, 0), @offset(0, 1), @offset(-1, 0)]
}

pub spec fn Bounds.has(self, cell: Cell) -> Bool {
  @left <= cell.x < @left + @width and @top <= cell.y < @top + @height
}

// Lists the cells row by row.
pub fn Bounds.cells(self) -> List<Cell> {
  claim every cell: Cell { result.has(cell) == @has(cell) }

  var cells = List<Cell>()
  for y in @top..@top + @height {
    for x in @left..@left + @width { cells.push(Cell { x, y }) }
  }

  cells
}

pub fn square(side: Int) -> Shape {
  claim every cell: Cell {
    result.has(cell) == (0 <= cell.x < side and 0 <= cell.y < side)
  }

  Set.of(Bounds { left: 0, top: 0, width: side, height: side }.cells())
}

pub fn bounds(shape: Shape) -> Bounds {
  require not shape.is_empty()
  claim every cell in shape { result.has(cell) }

  first = shape.key_at(0)
  var left = first.x, right = first.x, top = first.y, bottom = first.y
  for cell in shape {
    left = min(left, cell.x)
    right = max(right, cell.x)
    top = min(top, cell.y)
    bottom = max(bottom, cell.y)
  }

  Bounds { left, top, width: right - left + 1, height: bottom - top + 1 }
}

// Touching at a corner doesn't hold cloth together.
pub spec fn share_an_edge(a: Cell, b: Cell) -> Bool { (a.x - b.x).abs() + (a.y - b.y).abs() == 1 }

// Nothing holds the shape's cells that are in `part` to those that aren't.
pub spec fn comes_away(part: [Cell], shape: Shape) -> Bool {
  every cell in shape {
    every next in shape {
      if part.has(cell) and share_an_edge(cell, next) { part.has(next) }
    }
  }
}

// Whatever comes away without a cut is all of the shape, or none of it.
pub spec fn is_one_piece(shape: Shape) -> Bool {
  opaque
  (any cell: Cell { shape.has(cell) }) and every part: List<Cell> {
    if comes_away(part, shape) {
      every a in shape {
        every b in shape { part.has(a) == part.has(b) }
      }
    }
  }
}

// One of the parts that a shape would fall into.
pub spec fn is_part(part: Shape, shape: Shape) -> Bool {
  (every cell in part { shape.has(cell) }) and is_one_piece(part) and comes_away(part.keys(), shape)
}

fn part_around(start: Cell, shape: Shape) -> Shape {
  proved require shape.has(start)
  claim result.has(start) and is_part(result, shape)

  var part = Set.of([start]), pending: List<Cell> = [start]
  while pending.pop() is some(cell) {
    invariant part.has(start) and every each in part { shape.has(each) }
    invariant every each in pending { part.has(each) }
    invariant is_one_piece(part)
    invariant every done in part {
      every next in shape {
        if share_an_edge(done, next) { part.has(next) or pending.has(done) }
      }
    }

    around = cell.neighbors()
    for at, next in around {
      invariant every seen in around[..at] { part.has(seen) or not shape.has(seen) }
      invariant every done in part {
        every other in shape {
          if share_an_edge(done, other) { part.has(other) or pending.has(done) or done == cell }
        }
      }

      spec before = part
      if shape.has(next) and part.add(next) { pending.push(next) }
      proof grows_in_one_piece(before, part, cell, next)
    }
  }

  part
}

// Splits a shape into the parts that it would fall into.
pub fn parts(shape: Shape) -> List<Shape> {
  claim every part in result { is_part(part, shape) }
  claim every cell: Cell {
    result.count(part => part.has(cell)) == if shape.has(cell) { 1 } else { 0 }
  }

  var found = List<Shape>()
  for start in shape {
    invariant every part in found { is_part(part, shape) }
    invariant every cell in shape { found.count(part => part.has(cell)) <= 1 }
    invariant every cell in shape { _rest.has(cell) or found.count(part => part.has(cell)) == 1 }

    if found.any(part => part.has(start)) { continue }
    part = part_around(start, shape)
    prove every other in found {
      every cell in part { not other.has(cell) }
    } by {
      parts_never_cross(part, other, shape)
    }

    found.push(part)
  }

  found
}

pub fn is_connected(shape: Shape) -> Bool {
  claim result == is_one_piece(shape)

  found = parts(shape)
  prove if is_one_piece(shape) {
    every part in found {
      every cell in shape { part.has(cell) }
    }
  }

  prove every cell in shape {
    if is_one_piece(shape) { found.count(part => part.has(cell)) == found.size }
  }

  found.size == 1
}

spec fn has_cell_at(shape: Shape, x: Int, y: Int) -> Bool {
  any cell in shape { cell.x == x and cell.y == y }
}

// Whichever way you step from a cell of the gap, you're still in it or on the shape.
spec fn is_surrounded(gap: Shape, shape: Shape) -> Bool {
  opaque
  every cell in gap {
    (has_cell_at(gap, cell.x - 1, cell.y) or has_cell_at(shape, cell.x - 1, cell.y))
      and (has_cell_at(gap, cell.x + 1, cell.y) or has_cell_at(shape, cell.x + 1, cell.y))
      and (has_cell_at(gap, cell.x, cell.y - 1) or has_cell_at(shape, cell.x, cell.y - 1))
      and (has_cell_at(gap, cell.x, cell.y + 1) or has_cell_at(shape, cell.x, cell.y + 1))
  }
}

pub spec fn is_hole(gap: Shape, shape: Shape) -> Bool {
  is_one_piece(gap) and (every cell in gap { not shape.has(cell) }) and is_surrounded(gap, shape)
}

// Each hole is listed once, and nothing else is.
spec fn lists_holes(holes: [Shape], shape: Shape) -> Bool {
  (every hole in holes { is_hole(hole, shape) })
    and (every cell: Cell { holes.count(hole => hole.has(cell)) <= 1 })
    and every gap: Shape {
      if is_hole(gap, shape) {
        every cell in gap {
          any hole in holes { hole.has(cell) }
        }
      }
    }
}

pub spec fn has_holes(shape: Shape, count: Int) -> Bool {
  any holes: List<Shape> { holes.size == count and lists_holes(holes, shape) }
}

fn surrounds(shape: Shape, gap: Shape) -> Bool {
  claim result == is_surrounded(gap, shape)

  gap.all(cell => cell.neighbors().all(next => gap.has(next) or shape.has(next)))
}

pub fn hole_count(shape: Shape) -> Int {
  require not shape.is_empty()
  claim has_holes(shape, result)

  box = bounds(shape)
  bare = Set.of(box.cells()).difference(shape)
  gaps = parts(bare)
  holes = gaps.filter(gap => surrounds(shape, gap))

  proof finds_the_holes(holes, gaps, bare, shape, box)
  holes.size
}

// The edge that a cell shares with the one to its right, or the one below it.
pub data Edge { cell: Cell, next: Cell }

// Returns the edges that have the shape on both sides.
pub fn inner_edges(shape: Shape) -> Set<Edge> {
  claim every edge: Edge {
    result.has(edge)
      == (shape.has(edge.cell)
        and shape.has(edge.next)
        and share_an_edge(edge.cell, edge.next)
        and edge.cell.x <= edge.next.x
        and edge.cell.y <= edge.next.y)
  }

  across = shape.keys().map(cell => Edge { cell, next: cell.offset(1, 0) })
  down = shape.keys().map(cell => Edge { cell, next: cell.offset(0, 1) })
  Set.of((across + down).filter(edge => shape.has(edge.next)))
}
