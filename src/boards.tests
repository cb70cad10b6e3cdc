import ./grid
import ./pictures { shape_of }

fn board_of(shape: grid.Shape) -> Board {
  var board = Board(8)
  for cell in shape { board.toggle(cell.offset(1, 1)) }
  board
}

test "measures a shape with a hole and a tail" {
  expect board_of(shape_of("####. #.##. #####")).measure()
    == Measures { area: 12, perimeter: 20, corners: 10, parts_less_holes: 0, narrow_cells: 6 }
}

test "cells that touch at a corner make a pinch, and two parts" {
  measures = board_of(shape_of(each("#. .#", ".# #."))).measure()
  expect measures.pinches == 1 and measures.parts_less_holes == 2
}

test "counts parts and holes as a flood fill does" (marks: [Bool; 36]) {
  shape = grid.square(6).filter(cell => marks[cell.y * 6 + cell.x] or cell.x % 2 == 0)
  measures = board_of(shape).measure()
  expect measures.area == shape.size
  expect measures.parts_less_holes == grid.parts(shape).size - grid.hole_count(shape)
}
