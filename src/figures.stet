// Draws the cape beside the square: uncut, as a hint or in pieces.
import markup
import ./grid { Bounds, Cell, Shape }
import ./moves
import ./puzzles { Piece, Puzzle }

pub const ink = "#33281f"

const arrow_room = 90

// The room that a figure may fill. It's centered from side to side.
pub data Frame { left: Int, width: Int, height: Int }

// A color, and the darker one for its stripes.
pub data Dye { ground: Text, stripe: Text }
pub data Marking { letter: Text, dye: Dye }

// One for each piece, in order.
pub const markings: List<Marking> = [
  Marking { letter: "A", dye: Dye { ground: "#f0a08b", stripe: "#d4705a" } },
  Marking { letter: "B", dye: Dye { ground: "#9cc7e0", stripe: "#629bc0" } },
  Marking { letter: "C", dye: Dye { ground: "#f7dc8a", stripe: "#d9af42" } },
]

const uncut_cloth = Dye { ground: "#a9cdb0", stripe: "#6ba27d" }
const empty_frame = Dye { ground: "#f1ead9", stripe: "#d5cbb2" }

// Part of a page, drawn from y = 0 downward.
pub data Block { svg: Html, height: Int }

// Says where on the page the cell (0, 0) is, and how cells are drawn.
data View { x: Int, y: Int, unit: Int, is_striped: Bool }

data Stage { cape: View, square: View, arrow_x: Int, height: Int }

// Both shapes get the same scale, so that pieces cut from a print of one fit the other.
fn Stage.new(puzzle: Puzzle, frame: Frame) -> Stage {
  cape = grid.bounds(puzzle.cape)
  columns = cape.width + puzzle.side
  rows = max(cape.height, puzzle.side)
  unit = min((frame.width - arrow_room) / columns, frame.height / rows)
  left = frame.left + (frame.width - arrow_room - columns * unit) / 2
  middle = left + cape.width * unit
  Stage {
    cape: View {
      x: left - cape.left * unit,
      y: (rows - cape.height) * unit / 2 - cape.top * unit,
      unit,
      is_striped: puzzle.is_striped,
    },
    square: View {
      x: middle + arrow_room,
      y: (rows - puzzle.side) * unit / 2,
      unit,
      is_striped: puzzle.is_striped,
    },
    arrow_x: middle + arrow_room / 2,
    height: rows * unit,
  }
}

fn Stage.show(self, cape: [Html], square: [Html]) -> Block {
  svg: Html = """
    <g class="cape">{cape}</g>
    {line("M{@arrow_x - 22} {@height / 2}h44m-11 -10l11 10l-11 10")}
    <g class="square">{square}</g>
    """
  Block { svg, height: @height }
}

pub fn uncut(puzzle: Puzzle, frame: Frame) -> Block {
  stage = Stage(puzzle, frame)
  stage.show(
    [stage.cape.cloth(puzzle.cape, uncut_cloth)],
    [stage.square.cloth(puzzle.square, empty_frame)],
  )
}

pub fn hint(puzzle: Puzzle, frame: Frame) -> Block {
  stage = Stage(puzzle, frame)
  var cape: List<Html> = [stage.cape.cloth(puzzle.cape, uncut_cloth)]
  var square: List<Html> = [stage.square.cloth(puzzle.square, empty_frame)]
  for at, piece in puzzle.pieces {
    pin = Pin(piece)
    cape.push(stage.cape.label(pin.in_cape, markings[at].letter))
    square.push(stage.square.label(pin.in_square, markings[at].letter))
  }

  stage.show(cape, square)
}

// One cell of a piece, and where it lies in each shape.
data Pin { in_cape: Cell, in_square: Cell }

fn Pin.new(piece: Piece) -> Pin {
  claim piece.in_cape.has(result.in_cape) and piece.in_square.has(result.in_square)
  claim piece.move.carries(result.in_square, result.in_cape)

  in_cape = label_cell(piece.in_cape)
  Pin { in_cape, in_square: piece.move.undo(in_cape) }
}

pub fn in_pieces(puzzle: Puzzle, frame: Frame) -> Block {
  stage = Stage(puzzle, frame)
  var cape = List<Html>(), square = List<Html>()
  for at, piece in puzzle.pieces {
    cape.push(stage.cape.piece(piece.in_cape, markings[at]))
    square.push(stage.square.piece(piece.in_square, markings[at]))
  }

  stage.show(cape, square)
}

fn View.top_left(self, cell: Cell) -> (Int, Int) { (@x + cell.x * @unit, @y + cell.y * @unit) }

fn View.piece(self, shape: Shape, marking: Marking) -> Html {
  """
    <g class="piece">{@cloth(shape, marking.dye)}
    {@label(label_cell(shape), marking.letter)}</g>
    """
}

fn View.label(self, cell: Cell, letter: Str) -> Html {
  (x, y) = @top_left(cell)
  size = min(@unit * 5 / 4, 26)
  """
    <text x="{x + @unit / 2}" y="{y + @unit / 2 + size / 3}" font-size="{size}"
      font-weight="bold">{letter}</text>
    """
}

fn View.cloth(self, shape: Shape, dye: Dye) -> Html {
  var cells = List<Html>(), outline = ""

  // The shape's own order would give the pieces away to anyone who read the file.
  for cell in shape.keys().sorted_by(grid.reading_order) {
    (x, y) = @top_left(cell)
    fill = if @is_striped and moves.is_on_stripe(cell) { dye.stripe } else { dye.ground }
    cells.push("\n<rect x=\"{x}\" y=\"{y}\" width=\"{@unit}\" height=\"{@unit}\" fill=\"{fill}\"/>")
    if not shape.has(cell.offset(0, -1)) { outline += "M{x} {y}h{@unit}" }
    if not shape.has(cell.offset(0, 1)) { outline += "M{x} {y + @unit}h{@unit}" }
    if not shape.has(cell.offset(-1, 0)) { outline += "M{x} {y}v{@unit}" }
    if not shape.has(cell.offset(1, 0)) { outline += "M{x + @unit} {y}v{@unit}" }
  }

  """
    <g stroke="{ink}" stroke-opacity="0.25">{cells}</g>
    {line(outline)}
    """
}

fn line(path: Str) -> Html {
  """
    <path d="{path}" fill="none" stroke="{ink}" stroke-width="3" stroke-linecap="round"/>
    """
}

// Picks a cell that's away from the piece's edges if it can be, and near its middle.
fn label_cell(piece: Shape) -> Cell {
  claim piece.has(result)

  cells = piece.keys()
  best = cells.min_by(cell => {
    open_sides = cell.neighbors().count(next => not piece.has(next))
    (open_sides, cells.sum(other => (other.x - cell.x).pow(2) + (other.y - cell.y).pow(2)))
  })

  best else panic("a piece is never empty")
}
