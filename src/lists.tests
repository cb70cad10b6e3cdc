import ./moves { Move }
import ./pictures { shape_of }

fn capes_in(contents: [u8]) -> List<Shape> { read_capes("used.txt", contents) }

expect spell(shape_of("..... ..##. .##.. ..#..")) == ".##/##./.#."

test "a cape reads back as it was drawn, wherever it lay" (marks: [Bool; 16], dx: i8, dy: i8) {
  shape = grid.square(4).filter(cell => marks[cell.y * 4 + cell.x])
  if shape.is_empty() { return }

  box = grid.bounds(shape)
  expect capes_in(spell(Move { dx, dy }.apply_all(shape)))
    == [Move { dx: -box.left, dy: -box.top }.apply_all(shape)]
}

test "only the last word of each line that isn't blank counts" {
  expect capes_in("1 --seed 4 ### ##/#.\r\n\r\n \t\nMay\t.../.#./... \r\n#.#")
    == [shape_of("## #."), shape_of("... .#."), shape_of("#.#")]
  expect capes_in("").is_empty()
}

test "a file from Windows may have a byte-order mark, or notes that aren't UTF-8" {
  expect capes_in("\u{feff}##\r\n") == [shape_of("##")]
  expect capes_in(concat(["M", [0xe4], "rz ##\r\n"])) == [shape_of("##")]
}

test "the first bad line is named, and blank lines count toward its number" {
  (word, mistake) = each(
    ("#x", Mistake.other_characters),
    ("## May", Mistake.other_characters),
    ("##/#é", Mistake.other_characters),
    ("###/##", Mistake.unequal_rows),
    ("##/###", Mistake.unequal_rows),
    ("##/", Mistake.unequal_rows),
    ("/##", Mistake.unequal_rows),
    ("../..", Mistake.no_cloth),
    ("/", Mistake.no_cloth),
    ("##/#. #./##", Mistake.misplaced_cape),
    ("##/#. May", Mistake.misplaced_cape),
  )

  expect capes_in("##/#.\n\n{word}\nworse\n") fails BadLine(bad)
    and bad == BadLine { file_name: "used.txt", number: 3, mistake }
}

table Ending | marks: Str {
  lf         | "\n"
  cr_lf      | "\r\n"
  cr         | "\r"
}

// Words that may come before a line's cape.
table Note  | word: Str  | is_cape_like: Bool {
  option    | "--seed"   | false
  issue     | "#3"       | false
  date      | "5/2026"   | false
  cape      | "#./##"    | true
  pasted_on | "#./##1"   | true
  reversed  | "5/2026#3" | true
}

// Each line's cape is as wide as the line's number. A line with no notes is blank.
test "a file gives each line's cape, or its first line with another" (
  lines: List<(List<Note>, Ending)>,
) {
  var file = "", capes = List<Shape>(), first_bad: Int? = none
  for at, (notes, ending) in lines {
    if notes.is_empty() {
      // Without a space, this line's LF and the last line's CR would be one ending.
      if ending == :lf and file.ends_with("\r") { file += " " }
    } else {
      row = "#".repeat(at + 1)
      file += "{notes.map(note => note.word).join(" ")} {row}/{row}"
      capes.push(shape_of("{row} {row}"))
      if first_bad is none and notes.any(note => note.is_cape_like) { first_bad = at + 1 }
    }

    file += ending.marks
  }

  if first_bad is some(number) {
    expect capes_in(file) fails BadLine(bad)
      and bad == BadLine { file_name: "used.txt", number, mistake: :misplaced_cape }
  } else {
    expect capes_in(file) == capes
  }
}

table Joint | marks: Str {
  nothing   | ""
  space     | " "
  tab       | "\t"
  form_feed | "\u{c}"
  lf        | "\n"
  cr        | "\r"
  number    | "1 "
}

test "however capes are run together, the file is refused or none is missed" (
  entries: List<([Bool; 3], Joint)>,
) {
  var file = "", capes = List<Shape>()
  for (cells, joint) in entries {
    marks = cells.map(is_cloth => if is_cloth { "#" } else { "." })
    rows = ["#{marks[0]}", marks[1..].join("")]
    file += "{rows.join("/")}{joint.marks}"
    capes.push(shape_of(rows.join(" ")))
  }

  found = capes_in(file) catch _ { return }
  expect found == capes
}
