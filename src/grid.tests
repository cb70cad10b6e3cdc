import ./pictures { shape_of }

expect square(3) == shape_of("### ### ###")
expect bounds(shape_of("..... ...#. .##..")) == Bounds { left: 1, top: 1, width: 3, height: 2 }

test "cells are read row by row, and each row from the left" {
  cells = [Cell { x: 0, y: 1 }, Cell { x: 1, y: 0 }, Cell { x: 0, y: 0 }]
  expect cells.sorted_by(reading_order) == cells.reversed()
}

test "cloth holds together by edges, and not by corners" {
  expect is_connected(shape_of("#.# ###"))
  expect parts(shape_of("##. ..#")) == [shape_of("##"), shape_of("... ..#")]
  expect not is_connected(shape_of("."))
}

test "a hole has cloth all around it" {
  expect hole_count(shape_of("### #.# #.#")) == 0
  expect hole_count(shape_of("#### #..# ####")) == 1
  expect hole_count(shape_of("##### #.#.# #####")) == 2
}

test "an inner edge has cloth on both sides, and is counted once" {
  expect inner_edges(square(3)).size == 12
  expect inner_edges(shape_of("### #.# ###")).size == 8
  expect inner_edges(shape_of("#. .#")).is_empty()
}
