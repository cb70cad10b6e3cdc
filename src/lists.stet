// Writes a booklet's list, and reads the capes back from earlier ones. A line has a puzzle's
// number, its recipe and its cape:
//
//     4 --seed 4 --size 5 --pieces 2 --hole no --stripes no #####../#####.#/#######/#######
import cli
import io
import ./booklets { Entry }
import ./grid { Cell, Shape }
import ./recipes

pub table Mistake  | message: LogLine {
  other_characters | "a cape can only have the characters #, . and /"
  unequal_rows     | "the cape's rows aren't all the same length"
  no_cloth         | "the cape has no cloth"
  misplaced_cape   | "each line takes one cape, at its end"
}

pub data BadLine { file_name: Text, number: Int, mistake: Mistake }

pub BadLine is Shown {
  fn text(self) -> LogLine { "line {@number} of {@file_name}: {@mistake.message}" }
}

pub fn write(entries: [Entry]) -> Text {
  var list = ""
  for at, entry in entries {
    list += "{at + 1} {recipes.spell(entry.order)} {spell(entry.puzzle.cape)}\n"
  }

  list
}

// Gives the rows from the top, as in "##/#.".
fn spell(cape: Shape) -> Text {
  box = grid.bounds(cape)
  marks = box.cells().map(cell => if cape.has(cell) { "#" } else { "." })
  marks.chunks(box.width).map(row => row.join("")).join("/")
}

// Returns the capes of all the files, or fails at the first that's unreadable or has a bad line.
pub fn read_files(files: [cli.File]) -> List<Shape> {
  var all_capes = List<Shape>()
  for at, file in files {
    invariant every done in files[..at] {
      any read_file(named) returned capes {
        identical(named, done) and every cape in capes {
          any kept in all_capes { identical(kept, cape) }
        }
      }
    }

    all_capes += read_file(file)
  }

  all_capes
}

fn read_file(file: cli.File) -> List<Shape> { read_capes(file.text(), io.read(file.path())) }

// This takes bytes, as the words before a cape may be in any encoding.
fn read_capes(file_name: Str, contents: [u8]) -> List<Shape> {
  byte_order_mark = "\u{feff}"
  text =
    (contents.strip_prefix(byte_order_mark) else contents).replace("\r\n", "\n").replace("\r", "\n")
  var capes = List<Shape>()
  for at, line in text.split('\n').list() {
    cape = read_line(line) catch mistake { fail BadLine { file_name, number: at + 1, mistake } }
    capes.push(cape else continue)
  }

  capes
}

// Reads the line's last word. Returns none if the line is blank.
fn read_line(line: [u8]) -> Shape? {
  var words = line.words().list()
  word = try words.pop()
  if words.any(note => note.has('#') and note.has('/')) { fail Mistake.misplaced_cape }
  read_cape(word)
}

fn read_cape(word: [u8]) -> Shape {
  if not word.all(mark => mark is '#' | '.' | '/') { fail Mistake.other_characters }

  rows = word.split('/').list()
  var cape = Set<Cell>()
  for y, row in rows {
    if row.size != rows[0].size { fail Mistake.unequal_rows }
    for x, mark in row {
      if mark == '#' { cape.add(Cell { x, y }) }
    }
  }

  if cape.is_empty() { fail Mistake.no_cloth }
  cape
}
