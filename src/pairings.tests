// Both shapes are a row of four cells, numbered from 0 and from 4. A move shifts the cells that it
// reaches along the row, and round its end.
type Steps = Int where 0 <= it < 4
data Shift { steps: Steps, misses: [Bool; 4] }

fn Shift.target(self, cell: Int) -> Int? {
  if @misses[cell] { none } else { 4 + (cell + @steps) % 4 }
}

fn chart_of(shifts: [Shift]) -> Chart {
  var partners = List.filled(8, List<Int?>())
  for edit row in partners { row.grow_to(shifts.size, none) }
  for move, shift in shifts {
    for cell in 0..4 {
      other = shift.target(cell) else continue
      partners[cell][move] = other
      partners[other][move] = cell
    }
  }

  Chart { move_count: shifts.size, partners, edges: [(0, 1), (1, 2), (2, 3)] }
}

test "agrees with trying every move on every cell" (shifts: [Shift; 4]) {
  var lengths = List<Int>()
  for choice in 0..256 {
    plan = List.filled_by(4, cell => (choice >> (2 * cell)) & 3)
    targets = [0, 1, 2, 3].filter_map(cell => shifts[plan[cell]].target(cell))
    if Set.of(plan).size <= 3 and Set.of(targets).size == 4 {
      lengths.push([0, 1, 2].count(cell => plan[cell] != plan[cell + 1]))
    }
  }

  for limit in 0..=4 {
    expect chart_of(shifts).rules_out_plans_under(limit, max_guesses: 10_000)
      == lengths.all(length => length >= limit)
  }
}

test "rules nothing out if its guesses run out" {
  // The odd cells have to shift, and each even one has a choice of two moves that hold it still.
  still = Shift { steps: 0, misses: [false, true, false, true] }
  chart = chart_of([still, still, Shift { steps: 2, misses: [true, false, true, false] }])
  expect chart.rules_out_plans_under(3, max_guesses: 100)
  expect not chart.rules_out_plans_under(3, max_guesses: 1)
}
