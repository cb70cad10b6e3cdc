import random
import ./pictures { shape_of }

test "finds the old staircase cut of a 9 by 4 rectangle" {
  ways = two_piece_ways(grid.square(6), shape_of("######### ".repeat(4)))
  expect ways.has(Way { first: Move {}, second: Move { dx: 3, dy: -2 } })
}

test "a square needs only one piece, and a strip more than two" {
  square = grid.square(3)
  expect two_piece_ways(square, square).has(Way { first: Move {}, second: Move {} })
  expect two_piece_ways(square, shape_of("#########")).is_empty()
  expect not has_one_answer(square, square)
  expect not has_one_answer(square, shape_of("#########"))
}

test "tells one answer from several" {
  expect has_one_answer(grid.square(4), shape_of("####.# ###.## ######"))
  expect not has_one_answer(grid.square(4), shape_of("######## ########"))
}

// The model below tries every cut, and uses nothing of the search or of its moves.
type Spot = (Int, Int)

fn fittings(piece: [Spot], room: [Spot]) -> List<List<Spot>> {
  var found = List<List<Spot>>(), turned = copy piece
  for _ in 0..4 {
    turned = turned.map(((x, y)) => (y, -x))
    for (to_x, to_y) in room {
      (dx, dy) = (to_x - turned[0].0, to_y - turned[0].1)
      if turned.all(((x, y)) => room.has((x + dx, y + dy))) {
        found.push(turned.map(((x, y)) => (x + dx, y + dy)))
      }
    }
  }

  found
}

// Counts the ways to divide the square's cells in two and lay both lots in the cape.
fn answers_by_scissors(side: Int, cape: Shape) -> Int {
  room = cape.map(cell => (cell.x, cell.y))
  var count = 0
  for choice in 1..1 << (side * side - 1) {
    var one = List<Spot>(), other = List<Spot>()
    for at in 0..side * side {
      edit piece = if ((choice >> at) & 1) == 0 { one } else { other }
      piece.push((at % side, at / side))
    }

    for laid in fittings(one, room) {
      count += fittings(other, room.filter(spot => not laid.has(spot))).size
    }
  }

  count
}

test "agrees with trying every cut" {
  set_time_limit(120s)
  var rng = random.new(1)
  for (side, trials) in [(3, 300), (4, 30)] {
    room = grid.Bounds { left: -2, top: -1, width: side + 1, height: side + 1 }.cells()
    var counts = Set<Int>()
    for _ in 0..trials {
      cape = Set.of(rng.sample(room[rng.below(2 * side)..], side * side))
      count = answers_by_scissors(side, cape)
      expect two_piece_ways(grid.square(side), cape).is_empty() == (count == 0)
      expect has_one_answer(grid.square(side), cape) == (count == 4)
      counts.add(count)
    }

    // The trials had capes with no answer, with one and with several.
    expect counts.has(0) and counts.has(4) and counts.size > 2
  }
}
