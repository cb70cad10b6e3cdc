// Cells of an endless grid, and the shapes that they make.

// x grows to the right and y downward, as in SVG.
pub data Cell { x: Int, y: Int }

pub type Shape = Set<Cell>

// The smallest rectangle that holds a shape.
pub data Bounds { left: Int, top: Int, width: Int, height: Int }

pub fn Cell.offset(self, dx: Int, dy: Int) -> Cell { Cell { x: @x + dx, y: @y + dy } }

// The cells that share an edge with this one.
pub fn Cell.neighbors(self) -> [Cell; 4] {
  [@offset(0, -1), @offset(1, 0), @offset(0, 1), @offset(-1, 0)]
}

// Lists the cells row by row.
pub fn Bounds.cells(self) -> List<Cell> {
  claim every cell: Cell {
    result.has(cell) == (@left <= cell.x < @left + @width and @top <= cell.y < @top + @height)
  }

  var cells = List<Cell>()
  for y in @top..@top + @height {
    for x in @left..@left + @width { cells.push(Cell { x, y }) }
  }

  cells
}

pub fn square(side: Int) -> Shape {
  claim every cell: Cell {
    result.has(cell) == (0 <= cell.x < side and 0 <= cell.y < side)
  }

  Set.of(Bounds { left: 0, top: 0, width: side, height: side }.cells())
}

pub fn bounds(shape: Shape) -> Bounds {
  require not shape.is_empty()

  first = shape.key_at(0)
  var left = first.x, right = first.x, top = first.y, bottom = first.y
  for cell in shape {
    left = min(left, cell.x)
    right = max(right, cell.x)
    top = min(top, cell.y)
    bottom = max(bottom, cell.y)
  }

  Bounds { left, top, width: right - left + 1, height: bottom - top + 1 }
}

// Splits a shape into the parts that it would fall into. Touching at a corner doesn't hold cloth
// together.
pub fn parts(shape: Shape) -> List<Shape> {
  var found = List<Shape>()
  for start in shape {
    if found.any(part => part.has(start)) { continue }
    var part = Set.of([start]), pending: List<Cell> = [start]
    while pending.pop() is some(cell) {
      for next in cell.neighbors() {
        if shape.has(next) and part.add(next) { pending.push(next) }
      }
    }

    found.push(part)
  }

  found
}

pub fn is_connected(shape: Shape) -> Bool { parts(shape).size == 1 }

pub fn hole_count(shape: Shape) -> Int {
  require not shape.is_empty()

  // The margin joins all that's outside the shape into one part.
  Bounds { left, top, width, height } = bounds(shape)
  frame = Bounds { left: left - 1, top: top - 1, width: width + 2, height: height + 2 }
  parts(Set.of(frame.cells()).difference(shape)).size - 1
}
