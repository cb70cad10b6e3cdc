import ./pictures { shape_of }

fn small(seed: Int) -> Order {
  Order { seed, side: 5, piece_count: 2, has_hole: false, is_striped: false }
}

fn seeds(entries: [Entry]) -> List<Int> { entries.map(entry => entry.order.seed) }

test "each entry is the puzzle that its seed gives alone" {
  entries = gather(3, [], 1, [], small)
  expect seeds(entries) == [1, 2, 3]
  for entry in entries { expect tailor.make(small(entry.order.seed)) == entry.puzzle }
}

test "skips a seed whose cape was used, even mirrored" {
  second_mirrored = shape_of("......# ....### .....## ####### ####### ###.... ##.....")
  expect seeds(gather(3, [], 1, [second_mirrored], small)) == [1, 3, 4]
}

test "fewer pieces come first, then fewer turns, then the shorter key, then the lower seed" {
  // The two-piece puzzle is larger, so that its key is the longest.
  orders = [8, 4, 10, 9, 11].map(seed => Order {
    ..small(seed),
    piece_count: 3,
    is_striped: seed % 2 == 0,
  }) + [Order { ..small(2), side: 8, is_striped: true }]

  expect gather(6, [], 0, [], at => orders[at]).map(entry => entry.rank())
    == [(2, 0, 13, 2), (3, 0, 8, 11), (3, 1, 6, 9), (3, 1, 6, 10), (3, 1, 7, 4), (3, 2, 5, 8)]
}

test "199 seeds in a row may be dry, time after time, but not 200" {
  set_time_limit(120s)
  expect seeds(gather(3, [], 0, [], seed => small(1 + seed / 200))) == [1, 2, 3]
  expect gather(3, [], 0, [], seed => small(1 + seed / 201)) fails Shortfall {
    found: 1,
    obstacle: :nothing_new,
  }
}

fn small_capes(of_seeds: [Int]) -> List<Shape> {
  of_seeds.map(seed => (tailor.make(small(seed)) else panic("each seed has a puzzle")).cape)
}

test "the first seed to give each used cape starts the count of 200 afresh" {
  set_time_limit(120s)
  used = small_capes([1, 2])
  expect seeds(gather(1, [], 0, used, seed => small(1 + seed / 200))) == [3]
  expect gather(1, [], 0, used, seed => small(1 + seed / 201)) fails Shortfall {
    found: 0,
    obstacle: :nothing_new,
  }
}

test "a used cape starts the count just once, however it lies and however often it's listed" {
  set_time_limit(120s)

  // Seed 6 has seed 1's cape. The count starts after seed 2's, and runs out just before seed 3's.
  orders = ([1, 2] + List.filled_by(200, at => [1, 6, 2][at % 3]) + [3]).map(small)
  expect gather(1, [], 0, small_capes([6, 2, 1, 2]), at => orders[at]) fails Shortfall {
    found: 0,
    obstacle: :nothing_new,
  }
}

test "the last seed is tried, and none after it" {
  last = Int.max_value()
  expect seeds(gather(1, [], last, [], small)) == [last]
  expect gather(2, [], last, [], small) fails Shortfall { found: 1, obstacle: :no_more_seeds }
}

test "picks take places, and are numbered with the rest" {
  expect seeds(gather(4, [7, 1], 3, [], small)) == [1, 3, 4, 7]
}

test "if the picks take every place, the first seed makes no difference" {
  first_seed = each(Int.min_value(), 1, 2, Int.max_value())
  expect seeds(gather(2, [2, 4], first_seed, [], small)) == [2, 4]
}

test "a picked seed isn't taken again when its turn comes" {
  expect gather(3, [2], 1, [], small) == gather(3, [], 1, [], small)
}

test "a pick keeps its place, though an earlier seed has its cape" {
  expect seeds(gather(6, [6], 1, [], small)).sorted() == [2, 3, 4, 5, 6, 7]
}

test "two picks with one cape are refused, and both are named" {
  expect gather(5, [1, 7, 6], 1, [], small) fails BadPick { seed: 6, objection: :same_cape_as(1) }
}

test "a pick whose cape was used is refused, even mirrored" {
  second_mirrored = shape_of("......# ....### .....## ####### ####### ###.... ##.....")
  expect gather(3, [1, 2], 1, [second_mirrored], small) fails BadPick {
    seed: 2,
    objection: :used_cape(..),
  }
}

test "picks count among the puzzles that were found" {
  expect gather(4, [1, 2], Int.max_value(), [], small) fails Shortfall {
    found: 3,
    obstacle: :no_more_seeds,
  }

  expect gather(2, [1], 2, [], _ => small(1)) fails Shortfall { found: 1, obstacle: :nothing_new }
}

expect "{BadPick { seed: -3, objection: :no_puzzle }}"
  == "picked seed -3 gave no puzzle of this kind"
