import ./moves { Move, Turn }
import ./pictures { shape_of }

test "a cape is the same however it's turned, mirrored or slid" {
  cape = shape_of("###. #.## #...")
  face = each(cape, shape_of(".### ##.# ...#"))
  moved = Move { turn: each(Turn.all), dx: -7, dy: 3 }.apply_all(face)
  expect is_among(cape, [shape_of("##"), moved, shape_of("#")])
}

test "a cape isn't one that has a cell more, a cell less or its hole elsewhere" {
  others =
    ["##### ##### #####", "##### #.### ####.", "##### ##.## #####"].map(rows => shape_of(rows))
  expect not is_among(shape_of("##### #.### #####"), others)
  expect not is_among(shape_of("#"), [])
}

test "five cells make the twelve pentominoes" {
  var shapes: List<Shape> = [shape_of("#")]
  for _ in 2..=5 {
    var larger = List<Shape>()
    for shape in shapes {
      for next in shape.keys()
          .flat_map(cell => cell.neighbors().filter(near => not shape.has(near))) {
        grown = shape.union(Set.of([next]))
        if not is_among(grown, larger) { larger.push(grown) }
      }
    }

    shapes = larger
  }

  expect shapes.size == 12
}
