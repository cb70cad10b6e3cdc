import ./pictures { shape_of }

fn solves(side: Int, picture: Str, is_striped: Bool = false) -> Bool {
  two_would_do(grid.square(side), shape_of(picture), is_striped)
}

test "two cuts make three rows of a strip, but not four" {
  expect solves(3, "#########")
  expect not solves(4, "################")
}

test "the stripes have to line up" {
  expect not solves(3, "#########", is_striped: true)
  expect solves(3, "###.### ..###..", is_striped: true)
}

test "a piece may be turned, but not flipped" {
  room = shape_of("#. #. ##")
  expect can_fill(room, [shape_of(each("### #..", "## .# .#", "..# ###"))], is_striped: false)
  expect not can_fill(room, [shape_of(".# .# ##")], is_striped: false)
}

// Counts the grid lines along which the two shapes meet.
fn seam_lines(one: Shape, other: Shape) -> Int {
  var lines = Set<(Bool, Int)>()
  for cell in one {
    for next in cell.neighbors().filter(near => other.has(near)) {
      is_level = cell.x == next.x
      lines.add((is_level, if is_level { cell.y + next.y } else { cell.x + next.x }))
    }
  }

  lines.size
}

test "finds just the divisions into two pieces that meet along one line" {
  // A block, a comb, a hook, and a ring with a tail.
  cloth = shape_of(each("### ###", "#.#.# #####", "#### #..# #.## #...", "###.. #.#.# #####"))
  found = halves(cloth)
  for choice in 0..1 << cloth.size {
    var one = Set<Cell>()
    for at, cell in cloth.keys() {
      if ((choice >> at) & 1) == 1 { one.add(cell) }
    }

    other = cloth.difference(one)
    expect (found.has((one, other)) or found.has((other, one)))
      == (grid.is_connected(one) and grid.is_connected(other) and seam_lines(one, other) == 1)
  }
}
