import ./pictures { shape_of }
import ./samples

const any_frame = Frame { left: 60, width: 680, height: 380 }

test "the key has each piece twice, in its own color and with its letter" {
  svg = in_pieces(samples.hook(), any_frame).svg.text()
  for marking in markings {
    expect svg.count(marking.dye.ground) == 6 and svg.count(marking.dye.stripe) == 0
    expect svg.count(">{marking.letter}<") == 2
  }
}

test "the uncut figure shows the stripes, and no pieces" {
  svg = uncut(samples.striped_sash(), any_frame).svg.text()
  for dye in [uncut_cloth, empty_frame] {
    expect svg.count(dye.ground) == 6 and svg.count(dye.stripe) == 3
  }

  expect svg.count("<rect") == 18 and not svg.contains("<text")
}

test "only the edge of the cloth gets a heavy line" {
  svg = View { x: 0, y: 0, unit: 10, is_striped: false }.cloth(shape_of("##"), uncut_cloth).text()
  expect svg.contains(`d="M0 0h10M0 10h10M0 0v10M10 0h10M10 10h10M20 0v10"`)
}

test "a heavy line runs just where cloth meets no cloth, however narrow the gap" (
  marks: [Bool; 16],
) {
  shape = grid.square(4).filter(cell => marks[cell.y * 4 + cell.x])
  svg = View { x: 0, y: 0, unit: 10, is_striped: false }.cloth(shape, uncut_cloth).text()
  var line_count = 0
  for cell in grid.square(5) {
    has_top = shape.has(cell) != shape.has(cell.offset(0, -1))
    has_left = shape.has(cell) != shape.has(cell.offset(-1, 0))
    expect svg.contains("M{cell.x * 10} {cell.y * 10}h10") == has_top
    expect svg.contains("M{cell.x * 10} {cell.y * 10}v10") == has_left
    line_count += [has_top, has_left].count(is_drawn => is_drawn)
  }

  expect svg.count("M") == line_count
}

test "a letter lies on its piece, even if the piece's middle doesn't" {
  expect label_cell(shape_of("#...# #...# #####")) == Cell { x: 2, y: 2 }
}

test "a hint is the uncut figure, with each letter once in each shape" {
  svg = hint(samples.hook(), any_frame).svg.text()
  expect svg.count(uncut_cloth.ground) == 9 and svg.count(empty_frame.ground) == 9
  expect svg.count("M") == uncut(samples.hook(), any_frame).svg.text().count("M")
  for marking in markings {
    expect svg.count(">{marking.letter}<") == 2 and not svg.contains(marking.dye.ground)
  }
}

test "a hint follows one cell of a piece through its turn" {
  piece = Piece(shape_of("## #."), moves.Move { turn: :quarter, dx: 5, dy: 7 })
  expect Pin(piece) == Pin { in_cape: Cell { x: 5, y: 7 }, in_square: Cell { x: 0, y: 0 } }
}
