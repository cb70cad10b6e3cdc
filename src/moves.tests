import ./grid
import ./pictures { shape_of }

test "an L turns clockwise, and never becomes a J" {
  letter = shape_of("#. #. ##")
  expect Move { dx: 1 }.apply_all(letter) == shape_of(".#. .#. .##")
  expect Move { turn: :quarter, dx: 2 }.apply_all(letter) == shape_of("### #..")
  expect Move { turn: :half, dx: 1, dy: 2 }.apply_all(letter) == shape_of("## .# .#")
  expect Move { turn: :three_quarters, dy: 1 }.apply_all(letter) == shape_of("..# ###")
}

test "a move is refused only if it would break a stripe" (turn: Turn, dx: i8, dy: i8) {
  move = Move { turn, dx, dy }
  expect move.keeps_stripes()
    == grid.square(2).all(cell => is_on_stripe(move.apply(cell)) == is_on_stripe(cell))
}
