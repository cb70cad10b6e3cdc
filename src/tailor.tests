import ./grid { Shape }
import ./pictures { shape_of }

// An outline turns wherever an odd number of the four cells around a point are in the shape.
fn corner_count(piece: Shape, side: Int) -> Int {
  around = [(0, 0), (-1, 0), (0, -1), (-1, -1)]
  grid.square(side + 1)
    .count(point => around.count(((dx, dy)) => piece.has(point.offset(dx, dy))) % 2 == 1)
}

test "fills every kind of order, with big and jagged pieces" {
  set_time_limit(120s)
  side = each(5, 8)
  order = Order {
    seed: 1,
    side,
    piece_count: each(2, 3),
    has_hole: each(false, true),
    is_striped: each(false, true),
  }

  puzzle = make(order) else panic("no puzzle")
  expect puzzle.side == side and puzzle.cape.size == side * side
  expect puzzle.pieces.size == order.piece_count and puzzle.is_striped == order.is_striped
  expect grid.hole_count(puzzle.cape) == if order.has_hole { 1 } else { 0 }
  expect puzzle.pieces[0].move.turn == :unturned
  for piece in puzzle.pieces {
    expect corner_count(piece.in_square, side) >= 8
    expect piece.in_square.size >= side * side / (2 * order.piece_count)
  }
}

test "a seed repeats its puzzle, and another seed gives another" {
  order = Order { seed: 1, side: 6, piece_count: 3, has_hole: false, is_striped: false }
  cape = make(order)?.cape
  expect make(order)?.cape == cape
  expect make(Order { ..order, seed: 2 })?.cape != cape
}

test "three-piece puzzles use every turn that their cloth allows" {
  is_striped = each(false, true)
  turns = List.filled_by(16, seed => {
    order = Order { seed, side: 5, piece_count: 3, has_hole: false, is_striped }
    puzzle = make(order) else panic("no puzzle")
    puzzle.pieces[1].move.turn
  })

  expect Set.of(turns)
    == if is_striped { Set.of([Turn.unturned, Turn.half]) } else { Set.of(Turn.all) }
}

// Returns the cape as it's drawn, with its bounds starting at (0, 0).
fn cape_for(order: Order) -> Shape {
  puzzle = make(order) else panic("no puzzle")
  box = grid.bounds(puzzle.cape)
  moves.Move { dx: -box.left, dy: -box.top }.apply_all(puzzle.cape)
}

test "passes over a cape that two straight cuts would solve" {
  // Snipped off, b fills the notch below it, and c fills the corner that b leaves.
  too_easy = """
    bb..aaaa
    bbb.aaaa
    aaaaaaaa
    aaaaaaaa
    aaaaaaaa
    aaaaaaaa
    ..aaaaaa
    ...aaaaa
    ...cccc.
    ...cccc.
    """
  order = Order { seed: 1, side: 8, piece_count: 3, has_hole: false, is_striped: false }
  expect cape_for(order) != shape_of(too_easy)
}

test "passes over a cape whose key cuts along 20 edges, where six would do" {
  // c plugs the hole, and b fills the top left corner.
  too_easy = """
    ...aaaaa
    ...aaaaa
    ..aaaaaa
    ..aaaaaa
    aaaaaaaa
    aaaaaaaa
    aa.aaaaa
    aaaaaaaa
    .bbbb...
    .bbbb...
    ..cbb...
    """
  order = Order { seed: 10, side: 8, piece_count: 3, has_hole: true, is_striped: false }
  expect cape_for(order) != shape_of(too_easy)
}

test "five seeds don't all give one two-piece cape" {
  // Turning or mirroring a cape doesn't change the sides of its bounds.
  sides = [1, 4, 5, 8, 10].map(seed => {
    order = Order { seed, side: 8, piece_count: 2, has_hole: false, is_striped: false }
    box = grid.bounds(cape_for(order))
    [box.width, box.height].sorted()
  })

  expect Set.of(sides).size > 1
}

// An editor may print a riddle one week, and make its key from the footnote the next.
test "a footnote that's already in print still gives its cape" {
  expect cape_for(Order { seed: 1, side: 6, piece_count: 2, has_hole: false, is_striped: false })
    == shape_of(".###### .###### .#####. .#####. .####.. #####.. #####..")
  expect cape_for(Order { seed: 1, side: 6, piece_count: 3, has_hole: true, is_striped: true })
    == shape_of("###..... ######.. ######## ###.#### .####### ...#####")
}

test "when the attempts run out, a short list will do, but not an empty one" {
  order = Order { seed: 2, side: 8, piece_count: 3, has_hole: true, is_striped: false }
  expect make(order, max_attempts: shortlist_size(3) - 1) is not none
  expect make(order, max_attempts: 0) is none
}
