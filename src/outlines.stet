// Tells whether capes have the same outline. Unlike a piece, an outline may be mirrored.
import ./grid { Cell, Shape }

part proofs/outlines

// One of the eight ways that a shape can lie: four turns, and the mirror image of each.
data Pose { swaps_axes: Bool, flips_x: Bool, flips_y: Bool }

const upright = Pose { swaps_axes: false, flips_x: false, flips_y: false }

spec data Slide { dx: Int, dy: Int }

spec fn Pose.carries(self, slide: Slide, from: Cell, to: Cell) -> Bool {
  x = if @swaps_axes { from.y } else { from.x }
  y = if @swaps_axes { from.x } else { from.y }
  to.x == slide.dx + (if @flips_x { -x } else { x })
    and to.y == slide.dy + (if @flips_y { -y } else { y })
}

spec fn Pose.carries_all(self, slide: Slide, from: Shape, to: Shape) -> Bool {
  (every cell in from {
    any spot in to { @carries(slide, cell, spot) }
  })
    and every spot in to {
      any cell in from { @carries(slide, cell, spot) }
    }
}

spec fn Pose.fits(self, from: Shape, to: Shape) -> Bool {
  opaque
  any slide: Slide { @carries_all(slide, from, to) }
}

// One shape can be turned, mirrored and slid to lie exactly on the other.
pub spec fn are_alike(one: Shape, other: Shape) -> Bool {
  opaque
  any pose: Pose { pose.fits(one, other) }
}

pub proof fn likeness_is_mutual(one: Shape, other: Shape) {
  claim if are_alike(one, other) { are_alike(other, one) }

  prove every pose: Pose {
    every slide: Slide {
      if pose.carries_all(slide, one, other) { are_alike(other, one) }
    }
  } by {
    pose_can_be_undone(pose, slide, one, other)
  }
}

pub fn is_among(cape: Shape, others: [Shape]) -> Bool {
  claim result == any other in others { are_alike(cape, other) }

  all_poses().any(pose => pose.fits_any(cape, others))
}

fn Pose.fits_any(self, cape: Shape, others: [Shape]) -> Bool {
  claim result == any other in others { @fits(cape, other) }

  view = @apply_all(cape)
  prove every other in others { upright.fits(view, other) == @fits(cape, other) } by {
    pose_then_slide(self, cape, view, other)
  }

  others.any(other => slides_onto(view, other))
}

fn all_poses() -> List<Pose> {
  claim every pose: Pose { result.has(pose) }

  var poses = List<Pose>()
  for swaps_axes in [false, true] {
    for flips_x in [false, true] {
      for flips_y in [false, true] { poses.push(Pose { swaps_axes, flips_x, flips_y }) }
    }
  }

  poses
}

fn Pose.apply(self, cell: Cell) -> Cell {
  claim @carries(Slide { dx: 0, dy: 0 }, cell, result)

  (x, y) = if @swaps_axes { (cell.y, cell.x) } else { (cell.x, cell.y) }
  Cell { x: if @flips_x { -x } else { x }, y: if @flips_y { -y } else { y } }
}

fn Pose.apply_all(self, shape: Shape) -> Shape {
  claim @carries_all(Slide { dx: 0, dy: 0 }, shape, result)

  Set.of(shape.map(cell => @apply(cell)))
}

// If any slide will do, it's the one that brings the two first cells together.
fn slides_onto(from: Shape, to: Shape) -> Bool {
  claim result == upright.fits(from, to)

  start = first_cell(from) else return to.is_empty()
  end = first_cell(to) else return false
  dx = end.x - start.x
  dy = end.y - start.y
  fits = from.all(cell => to.has(cell.offset(dx, dy)))
    and to.all(spot => from.has(spot.offset(-dx, -dy)))
  prove fits == upright.carries_all(Slide { dx, dy }, from, to)

  fits
}

// Returns the leftmost cell of the top row.
fn first_cell(shape: Shape) -> Cell? {
  claim (result is none) == shape.is_empty()
  claim if result is some(first) {
    shape.has(first)
      and every cell in shape { first.y < cell.y or first.y == cell.y and first.x <= cell.x }
  }

  shape.keys().min_by(grid.reading_order)
}
