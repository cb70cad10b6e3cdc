// Lemmas about parts and holes.
part of grid

proof fn grows_in_one_piece(before: Shape, after: Shape, cell: Cell, next: Cell) {
  require is_one_piece(before), before.has(cell), share_an_edge(cell, next)
  require every each in before { after.has(each) }
  require every each in after { before.has(each) or each == next }
  claim is_one_piece(after)
}

// Two parts that share a cell are the same part.
proof fn parts_never_cross(one: Shape, other: Shape, shape: Shape) {
  require is_part(one, shape), is_part(other, shape)
  claim every a in one {
    every b in one { other.has(a) == other.has(b) }
  }

  prove comes_away(other.keys(), one)
}

proof fn hole_is_within(hole: Shape, shape: Shape, box: Bounds) {
  require is_hole(hole, shape), every cell in shape { box.has(cell) }
  claim every cell in hole { box.has(cell) }

  cells = hole.keys()
  if cells.min_by(cell => cell.x) is some(far) { prove box.left < far.x }
  if cells.max_by(cell => cell.x) is some(far) { prove far.x < box.left + box.width }
  if cells.min_by(cell => cell.y) is some(far) { prove box.top < far.y }
  if cells.max_by(cell => cell.y) is some(far) { prove far.y < box.top + box.height }
}

proof fn hole_is_a_gap(hole: Shape, gap: Shape, bare: Shape, shape: Shape, box: Bounds) {
  require every cell in shape { box.has(cell) }
  require every cell: Cell { bare.has(cell) == (box.has(cell) and not shape.has(cell)) }
  require is_hole(hole, shape), is_part(gap, bare), any cell in hole { gap.has(cell) }
  claim is_surrounded(gap, shape)

  hole_is_within(hole, shape, box)
  prove every cell in hole { bare.has(cell) }
  prove every cell in hole {
    every next in bare {
      if share_an_edge(cell, next) { hole.has(next) }
    }
  }

  parts_never_cross(gap, hole, bare)
  parts_never_cross(hole, gap, bare)
  prove every cell in hole { gap.has(cell) }
  prove every cell in gap { hole.has(cell) }
}

proof fn finds_the_holes(holes: [Shape], gaps: [Shape], bare: Shape, shape: Shape, box: Bounds) {
  require every cell in shape { box.has(cell) }
  require every cell: Cell { bare.has(cell) == (box.has(cell) and not shape.has(cell)) }
  require every gap in gaps { is_part(gap, bare) }
  require every cell: Cell {
    gaps.count(gap => gap.has(cell)) == if bare.has(cell) { 1 } else { 0 }
  }

  require identical(holes, gaps.filter(gap => is_surrounded(gap, shape)))
  claim lists_holes(holes, shape)

  prove every cell: Cell { holes.count(hole => hole.has(cell)) <= 1 }
  prove every hole: Shape {
    if is_hole(hole, shape) {
      every cell in hole {
        any found in holes { found.has(cell) }
      }
    }
  } by {
    hole_is_within(hole, shape, box)

    prove every gap in gaps {
      if any cell in hole { gap.has(cell) } { is_surrounded(gap, shape) }
    } by {
      hole_is_a_gap(hole, gap, bare, shape, box)
    }
  }
}
