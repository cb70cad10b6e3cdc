// How a booklet's list spells a cape, and how the capes in earlier lists are read back.
import ./grid { Cell, Shape }

pub table Mistake  | message: LogLine {
  other_characters | "a cape can only have the characters #, . and /"
  unequal_rows     | "the cape's rows aren't all the same length"
  no_cloth         | "the cape has no cloth"
  misplaced_cape   | "each line takes one cape, at its end"
}

pub data BadLine { number: Int, mistake: Mistake }

// Gives the rows from the top, as in "##/#.".
pub fn spell(cape: Shape) -> Text {
  box = grid.bounds(cape)
  marks = box.cells().map(cell => if cape.has(cell) { "#" } else { "." })
  marks.chunks(box.width).map(row => row.join("")).join("/")
}

// Reads the last word of each line. This takes bytes, as the other words may be in any encoding.
pub fn read_capes(file: [u8]) -> List<Shape> {
  byte_order_mark = "\u{feff}"
  text = (file.strip_prefix(byte_order_mark) else file).replace("\r\n", "\n").replace("\r", "\n")
  var capes = List<Shape>()
  for at, line in text.split('\n').list() {
    var words = line.words().list()
    word = words.pop() else continue
    if words.any(note => note.has('#') and note.has('/')) {
      fail BadLine { number: at + 1, mistake: :misplaced_cape }
    }

    capes.push(read_cape(word) catch mistake { fail BadLine { number: at + 1, mistake } })
  }

  capes
}

fn read_cape(word: [u8]) -> Shape {
  if not word.all(mark => mark is '#' | '.' | '/') { fail Mistake.other_characters }

  rows = word.split('/').list()
  var cape = Set<Cell>()
  for y, row in rows {
    if row.size != rows[0].size { fail Mistake.unequal_rows }
    for x, mark in row {
      if mark == '#' { cape.add(Cell { x, y }) }
    }
  }

  if cape.is_empty() { fail Mistake.no_cloth }
  cape
}
