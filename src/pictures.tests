// Lets tests draw shapes as text, with a space between rows and a dot where there's no cloth.
import ./grid { Cell, Shape }

fn cells_where(picture: Str, is_wanted: fn(u8) -> Bool) -> Shape {
  var cells = Set<Cell>()
  for y, row in picture.words().list() {
    for x, mark in row.bytes {
      if is_wanted(mark) { cells.add(Cell { x, y }) }
    }
  }

  cells
}

pub fn shape_of(picture: Str) -> Shape { cells_where(picture, mark => mark != '.') }

pub fn cells_marked(picture: Str, letter: u8) -> Shape {
  cells_where(picture, mark => mark == letter)
}
