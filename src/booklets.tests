import ./pictures { shape_of }

fn small(seed: Int) -> Order {
  Order { seed, side: 5, piece_count: 2, has_hole: false, is_striped: false }
}

fn seeds(entries: [Entry]) -> List<Int> { entries.map(entry => entry.order.seed) }

test "each entry is the puzzle that its seed gives alone" {
  entries = gather(3, 1, [], small)
  expect seeds(entries) == [1, 2, 3]
  for entry in entries { expect tailor.make(small(entry.order.seed)) == entry.puzzle }
}

test "skips a seed whose cape was used, even mirrored" {
  second_mirrored = shape_of("......# ....### .....## ####### ####### ###.... ##.....")
  expect seeds(gather(3, 1, [second_mirrored], small)) == [1, 3, 4]
}

test "fewer pieces come first, then fewer turns, then the shorter key, then the lower seed" {
  // The two-piece puzzle is larger, so that its key is the longest.
  orders = [8, 4, 10, 9, 11].map(seed => Order {
    ..small(seed),
    piece_count: 3,
    is_striped: seed % 2 == 0,
  }) + [Order { ..small(2), side: 8, is_striped: true }]

  expect gather(6, 0, [], at => orders[at]).map(entry => entry.rank())
    == [(2, 0, 13, 2), (3, 0, 8, 11), (3, 1, 6, 9), (3, 1, 6, 10), (3, 1, 7, 4), (3, 2, 5, 8)]
}

test "199 seeds in a row may add nothing, time after time, but not 200" {
  set_time_limit(120s)
  expect seeds(gather(3, 0, [], seed => small(1 + seed / 200))) == [1, 2, 3]
  expect gather(3, 0, [], seed => small(1 + seed / 201)) fails Shortfall {
    found: 1,
    obstacle: :nothing_new,
  }
}

test "the last seed is tried, and none after it" {
  last = Int.max_value()
  expect seeds(gather(1, last, [], small)) == [last]
  expect gather(2, last, [], small) fails Shortfall { found: 1, obstacle: :no_more_seeds }
}
