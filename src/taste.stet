// What makes a puzzle worth printing: big, jagged pieces, which lock together so snugly that the
// cape's outline gives little away. The weights were chosen by looking at the results.
import ./boards { Measures }
import ./grid { Bounds, Cell, Shape }

// A layout with any faults is no use. Among the rest, the less dull the better.
pub data Score { faults: Int, dullness: Int }

// A rectangle has four corners, and an L has six.
const min_piece_corners = 8

// A straight seam across the cape hides at most four of the pieces' corners.
const min_hidden_corners = 8

// Puts both on one scale, so that a search can pass through a fault on its way to something better.
pub fn Score.cost(self) -> Int { 10 * @faults + @dullness }

pub fn score(side: Int, pieces: [Measures], cape: Measures, has_hole: Bool) -> Score {
  fair_share = side * side / pieces.size
  overlap = side * side - cape.area
  wrong_holes = (cape.parts_less_holes - if has_hole { 0 } else { 1 }).abs()
  too_straight = max(min_hidden_corners - hidden_corners(pieces, cape), 0) / 2
  faults = overlap
    + cape.pinches
    + 2 * wrong_holes
    + too_straight
    + pieces.sum(piece => piece_faults(piece, fair_share))
  Score { faults, dullness: dullness(side, pieces, cape) }
}

fn piece_faults(piece: Measures, fair_share: Int) -> Int {
  missing_area = max(fair_share * 3 / 5 - piece.area, 0)
  missing_steps = max(min_piece_corners - piece.corners, 0) / 2
  holes = 1 - piece.parts_less_holes
  missing_area + missing_steps + holes + piece.pinches
}

fn hidden_corners(pieces: [Measures], cape: Measures) -> Int {
  pieces.sum(piece => piece.corners) - cape.corners
}

fn dullness(side: Int, pieces: [Measures], cape: Measures) -> Int {
  sprawl = max(cape.perimeter - 5 * side, 0)
  raggedness = cape.narrow_cells + max(cape.corners - 2 * side, 0) / 2
  flimsiness = pieces.sum(piece => piece.narrow_cells)

  // Whatever the cape hides of the pieces' outlines is left for the solver to find.
  hidden_edges = pieces.sum(piece => piece.perimeter) - cape.perimeter
  giveaways = max(side * pieces.size - hidden_corners(pieces, cape), 0)
    + max(side * (2 * pieces.size - 1) - hidden_edges, 0)

  2 * (sprawl + raggedness) + flimsiness + giveaways
}

// How many cells of the cape the square hides, if its top left cell is laid on `corner`.
spec fn covered(side: Int, cape: Shape, corner: Cell) -> Int {
  cape.keys().count(cell => 0 <= cell.x - corner.x < side and 0 <= cell.y - corner.y < side)
}

// Wherever it's laid, the square covers no more than seven eighths of the cape.
pub spec fn is_far_from_square(side: Int, cape: Shape) -> Bool {
  every corner: Cell { 8 * covered(side, cape, corner) <= 7 * cape.size }
}

fn covers_most(side: Int, cape: Shape, corner: Cell) -> Bool {
  claim result == (8 * covered(side, cape, corner) > 7 * cape.size)

  under = cape.keys().count(cell => 0 <= cell.x - corner.x < side and 0 <= cell.y - corner.y < side)
  8 * under > 7 * cape.size
}

pub fn is_nearly_square(side: Int, cape: Shape) -> Bool {
  claim result == not is_far_from_square(side, cape)

  Bounds { left, top, width, height } = grid.bounds(cape)
  corners = Bounds { left, top, width: max(width - side, 0) + 1, height: max(height - side, 0) + 1 }

  // A square that sticks out of the cape's bounds loses nothing by sliding back in.
  prove every corner: Cell {
    any inner: Cell {
      corners.has(inner) and covered(side, cape, corner) <= covered(side, cape, inner)
    }
  } by {
    inner = Cell {
      x: max(left, min(corner.x, left + width - side)),
      y: max(top, min(corner.y, top + height - side)),
    }

    prove corners.has(inner) and covered(side, cape, corner) <= covered(side, cape, inner)
  }

  corners.cells().any(corner => covers_most(side, cape, corner))
}
