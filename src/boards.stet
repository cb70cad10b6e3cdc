// Shapes as rows of bits, for the tailor, who measures millions of them.
import ./grid { Cell, Shape }

pub type Span = Int where 3 <= it <= 64

// Bit x of row y is the cell (x, y). The outermost rows and columns stay empty, so that the
// measures needn't treat them specially.
pub type Board { rows: List<u64> }

pub data Measures {
  area: Int = 0,
  perimeter: Int = 0,
  corners: Int = 0,
  pinches: Int = 0,  // points where two cells touch only by their corners
  parts_less_holes: Int = 0,
  narrow_cells: Int = 0,  // cells that aren't in any 2 by 2 block
}

pub fn Board.new(span: Span) -> Board { Board { rows: List.filled(span, u64(0)) } }

pub fn Board.has(self, cell: Cell) -> Bool { ((@rows[cell.y] >> cell.x) & 1) == 1 }

pub fn Board.toggle(edit self, cell: Cell) {
  require 0 < cell.x < @rows.size - 1 and 0 < cell.y < @rows.size - 1

  @rows[cell.y] ^= u64(1) << cell.x
}

pub fn Board.add_all(edit self, other: Board) {
  for y, row in other.rows { @rows[y] |= row }
}

pub fn Board.measure(self) -> Measures {
  var measures = Measures {}, convex = 0
  for y in 1..@rows.size {
    // Each bit of these stands for a point of the grid, and the four cells around it.
    above = @rows[y - 1]
    row = @rows[y]
    corners = above ^ (above << 1) ^ row ^ (row << 1)
    pinches = (above ^ row) & (above ^ (above << 1)) & (row ^ (row << 1))
    convex += (corners & ~(above & (above << 1)) & ~(row & (row << 1))).count_ones()
    measures.corners += corners.count_ones()
    measures.pinches += pinches.count_ones()
    measures.perimeter += (row ^ above).count_ones() + (row ^ (row << 1)).count_ones()
    if row == 0 { continue }

    measures.area += row.count_ones()
    in_blocks = in_pairs(row & above) | in_pairs(row & @rows[y + 1])
    measures.narrow_cells += (row & ~in_blocks).count_ones()
  }

  // An outline makes four more convex turns than concave ones, and a hole's makes four fewer.
  concave = measures.corners - convex
  measures.parts_less_holes = (convex + 2 * measures.pinches - concave) / 4
  measures
}

fn in_pairs(bits: u64) -> u64 { bits & ((bits << 1) | (bits >> 1)) }
