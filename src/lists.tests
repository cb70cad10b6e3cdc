import ./moves { Move }
import ./pictures { shape_of }

expect spell(shape_of("..... ..##. .##.. ..#..")) == ".##/##./.#."

test "a cape reads back as it was drawn, wherever it lay" (marks: [Bool; 16], dx: i8, dy: i8) {
  shape = grid.square(4).filter(cell => marks[cell.y * 4 + cell.x])
  if shape.is_empty() { return }

  box = grid.bounds(shape)
  expect read_capes(spell(Move { dx, dy }.apply_all(shape)))
    == [Move { dx: -box.left, dy: -box.top }.apply_all(shape)]
}

test "only the last word of each line that isn't blank counts" {
  expect read_capes("1 --seed 4 ### ##/#.\r\n\r\n \t\nMay\t.../.#./... \r\n#.#")
    == [shape_of("## #."), shape_of("... .#."), shape_of("#.#")]
  expect read_capes("").is_empty()
}

test "a file from Windows may have a byte-order mark, or notes that aren't UTF-8" {
  expect read_capes("\u{feff}##\r\n") == [shape_of("##")]
  expect read_capes(concat(["M", [0xe4], "rz ##\r\n"])) == [shape_of("##")]
}

test "the first bad line is named, and blank lines count toward its number" {
  (word, mistake) = each(
    ("#x", Mistake.other_characters),
    ("## May", Mistake.other_characters),
    ("##/#é", Mistake.other_characters),
    ("###/##", Mistake.unequal_rows),
    ("##/###", Mistake.unequal_rows),
    ("##/", Mistake.unequal_rows),
    ("/##", Mistake.unequal_rows),
    ("../..", Mistake.no_cloth),
    ("/", Mistake.no_cloth),
  )

  expect read_capes("##/#.\n\n{word}\nworse\n") fails BadLine(bad)
    and bad == BadLine { number: 3, mistake }
}
