// A square that's marked out in pieces, and laid out as a cape in which they may still overlap.
import random { Rng }
import ./boards { Board }
import ./grid { Cell }
import ./moves { Move, Turn }
import ./puzzles { Piece }

// A smaller square has little room for jagged pieces, and the search slows sharply for a larger
// one.
pub type Side = Int where 5 <= it <= 16

// A piece in the making. Its board shows where it lies in the cape.
pub data Panel { move: Move, board: Board }

pub type Layout {
  pub readonly side: Side,
  pub readonly panels: List<Panel>,
  owners: List<Int>,  // the panel that has each cell of the square, row by row
}

// A cell of the square changing hands, from one panel to another.
pub data Trade { cell: Cell, from: Int, to: Int }

pub fn Trade.reversed(self) -> Trade { Trade { cell: @cell, from: @to, to: @from } }

// There's room for two squares side by side, and a margin.
pub fn empty_board(side: Side) -> Board { Board(2 * side + 2) }

// The whole square would stay on the board, since a panel may come to own any of its cells.
fn random_move(side: Side, turn: Turn, is_striped: Bool, edit rng: Rng) -> Move {
  require not is_striped or Move { turn }.keeps_stripes()

  far = Move { turn }.apply(Cell { x: side - 1, y: side - 1 })
  loop {
    dx = rng.between(1, side + 1) - min(far.x, 0)
    dy = rng.between(1, side + 1) - min(far.y, 0)
    move = Move { turn, dx, dy }
    if not is_striped or move.keeps_stripes() { return move }
  }
}

// Grows a panel for each turn from a random cell, until they fill the square, and slides each to a
// random place.
pub fn rough(side: Side, turns: [Turn], is_striped: Bool, edit rng: Rng) -> Layout {
  claim if turns.size <= 3 { result.panels.size == turns.size }

  unowned = -1
  var layout = Layout { side, panels: [], owners: List.filled(side * side, unowned) }
  var frontier = List<(Cell, Int)>()
  cells = grid.Bounds { left: 0, top: 0, width: side, height: side }.cells()
  for owner, start in rng.sample(cells, turns.size) {
    layout.panels.push(Panel {
      move: random_move(side, turns[owner], is_striped, edit rng),
      board: empty_board(side),
    })

    layout.assign(start, owner)
    for next in start.neighbors() { frontier.push((next, owner)) }
  }

  while not frontier.is_empty() {
    (cell, owner) = frontier.swap_remove(rng.below(frontier.size))
    if layout.owner(cell) != unowned { continue }
    layout.assign(cell, owner)
    for next in cell.neighbors() { frontier.push((next, owner)) }
  }

  layout
}

fn Layout.owner(self, cell: Cell) -> Int? {
  if 0 <= cell.x < @side and 0 <= cell.y < @side { @owners[cell.y * @side + cell.x] } else { none }
}

fn Panel.toggle(edit self, cell: Cell) { @board.toggle(@move.apply(cell)) }

fn Layout.assign(edit self, cell: Cell, owner: Int) {
  @owners[cell.y * @side + cell.x] = owner
  @panels[owner].toggle(cell)
}

pub fn Layout.make(edit self, trade: Trade) {
  @panels[trade.from].toggle(trade.cell)
  @assign(trade.cell, trade.to)
}

// Picks a cell and a neighbor. Returns none unless a seam runs between them that's free to shift.
pub fn Layout.random_trade(self, edit rng: Rng) -> Trade? {
  cell = Cell { x: rng.below(@side), y: rng.below(@side) }
  from = try @owner(cell)
  to = try @owner(cell.neighbors()[rng.below(4)])
  if from != to and @can_spare(from, cell) { Trade { cell, from, to } } else { none }
}

const ring = [(0, -1), (1, -1), (1, 0), (1, 1), (0, 1), (-1, 1), (-1, 0), (-1, -1)]

// A panel stays in one piece without a cell if its cells in the ring around that one form one run.
fn Layout.can_spare(self, owner: Int, cell: Cell) -> Bool {
  var runs = 0, was_owned = @owner(cell.offset(-1, -1)) == owner
  for (dx, dy) in ring {
    is_owned = @owner(cell.offset(dx, dy)) == owner
    if is_owned and not was_owned { runs += 1 }
    was_owned = is_owned
  }

  runs == 1
}

pub fn Layout.pieces(self) -> List<Piece> {
  claim result.size == @panels.size

  square = grid.square(@side)
  List.filled_by(
    @panels.size,
    at => Piece(square.filter(cell => @owner(cell) == at), @panels[at].move),
  )
}
