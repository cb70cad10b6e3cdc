import random
import ./pictures { shape_of }

test "finds the old staircase cut of a 9 by 4 rectangle" {
  ways = two_piece_ways(grid.square(6), shape_of("######### ".repeat(4)))
  expect ways.has(Way { first: Move {}, second: Move { dx: 3, dy: -2 } })
}

test "a square needs only one piece, and a strip more than two" {
  square = grid.square(3)
  expect two_piece_ways(square, square).has(Way { first: Move {}, second: Move {} })
  expect two_piece_ways(square, shape_of("#########")).is_empty()
  expect not has_one_answer(square, square)
  expect not has_one_answer(square, shape_of("#########"))
}

test "tells one answer from several" {
  expect has_one_answer(grid.square(4), shape_of("####.# ###.## ######"))
  expect not has_one_answer(grid.square(4), shape_of("######## ########"))
}

// The model below tries every cut, and uses nothing of the search or of its moves.
type Spot = (Int, Int)

fn fittings(piece: [Spot], room: [Spot]) -> List<List<Spot>> {
  var found = List<List<Spot>>(), turned = copy piece
  for _ in 0..4 {
    turned = turned.map(((x, y)) => (y, -x))
    for (to_x, to_y) in room {
      (dx, dy) = (to_x - turned[0].0, to_y - turned[0].1)
      if turned.all(((x, y)) => room.has((x + dx, y + dy))) {
        found.push(turned.map(((x, y)) => (x + dx, y + dy)))
      }
    }
  }

  found
}

// Counts the ways to divide the square's cells in two and lay both lots in the cape.
fn answers_by_scissors(side: Int, cape: Shape) -> Int {
  room = cape.map(cell => (cell.x, cell.y))
  var count = 0
  for choice in 1..1 << (side * side - 1) {
    var one = List<Spot>(), other = List<Spot>()
    for at in 0..side * side {
      edit piece = if ((choice >> at) & 1) == 0 { one } else { other }
      piece.push((at % side, at / side))
    }

    for laid in fittings(one, room) {
      count += fittings(other, room.filter(spot => not laid.has(spot))).size
    }
  }

  count
}

test "agrees with trying every cut" {
  set_time_limit(120s)
  var rng = random.new(1)
  for (side, trials) in [(3, 300), (4, 30)] {
    room = grid.Bounds { left: -2, top: -1, width: side + 1, height: side + 1 }.cells()
    var counts = Set<Int>()
    for _ in 0..trials {
      cape = Set.of(rng.sample(room[rng.below(2 * side)..], side * side))
      count = answers_by_scissors(side, cape)
      expect two_piece_ways(grid.square(side), cape).is_empty() == (count == 0)
      expect has_one_answer(grid.square(side), cape) == (count == 4)
      counts.add(count)
    }

    // The trials had capes with no answer, with one and with several.
    expect counts.has(0) and counts.has(4) and counts.size > 2
  }
}

// The sides that the command makes have too many cuts to try. So this model works back from the
// cape: it lays two frames of the square over it, and gives each cell a spot in one or the other.
// The first frame has the cape's first cell and is never turned, so an answer counts just once.
fn answers_by_frames(side: Int, cape: Shape) -> Int {
  room = cape.map(cell => (cell.x, cell.y))
  var count = 0
  for first in frames_around(room[0], side, room) {
    outside = room.filter(spot => not first.has(spot))
    if outside.is_empty() { return 2 }  // It needs no cut, so any cut will do.
    for frame in frames_around(outside[0], side, room) {
      if not outside.all(spot => frame.has(spot)) { continue }
      var second = copy frame
      _ = second.swap_remove(room[0])
      for _ in 0..4 {
        for _, edit spot in second { spot = (side - 1 - spot.1, spot.0) }
        count += packings(
          room.map(spot => [first.get(spot), second.get(spot)].filter_map(to => to))
        )
      }
    }
  }

  min(count, 2)
}

// A frame says which spot of the square each cell under it would fill.
fn frames_around(held: Spot, side: Int, room: [Spot]) -> List<Map<Spot, Spot>> {
  List.filled_by(side * side, at => {
    (left, top) = (held.0 - at % side, held.1 - at / side)
    under = room.filter(((x, y)) => left <= x < left + side and top <= y < top + side)
    Map.of(under, ((x, y)) => ((x, y), (x - left, y - top)))
  })
}

// Counts the ways to give each cell one of its choices of spot, with none shared.
fn packings(choices: [List<Spot>]) -> Int {
  at = choices.find_min_by(spots => spots.size) else return 1
  if Set.of(choices.flat_map(spots => spots)).size < choices.size { return 0 }
  others = choices[..at] + choices[at + 1..]
  choices[at].sum(taken => packings(others.map(spots => spots.filter(spot => spot != taken))))
}

// Cuts a square along a random staircase, and moves the lower piece until it's just clear. Half the
// time, one cell then strays.
fn random_cape(side: Int, edit rng: random.Rng) -> Shape {
  heights = List.filled_by(side, _ => rng.between(1, side - 1)).sorted()
  upper = grid.square(side).filter(cell => cell.y < heights[cell.x])
  lower = grid.square(side).difference(upper)
  var move = Move { turn: moves.Turn.all[rng.below(4)], dy: rng.between(-2, side) }
  while move.apply_all(lower).has_any(upper) { move.dx -= 1 }

  var cape = upper.union(move.apply_all(lower))
  if rng.chance(0.5) {
    _ = cape.swap_remove(Cell { x: 0, y: 0 })
    cape.add(Cell { x: side, y: -1 - side })
  }

  cape
}

test "agrees with working back from the cape, at sides that the command makes" {
  set_time_limit(120s)
  side = each(5, 6, 7, 8)
  var rng = random.new(side), counts = Set<Int>()
  for _ in 0..30 {
    cape = random_cape(side, edit rng)
    count = answers_by_frames(side, cape)
    expect two_piece_ways(grid.square(side), cape).is_empty() == (count == 0)
    expect has_one_answer(grid.square(side), cape) == (count == 1)
    counts.add(count)
  }

  expect counts == Set.of([0, 1, 2])
}
