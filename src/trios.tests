// Each word is a cell, and has the numbers of the moves that reach it.
fn trios_for(cells: Str, move_count: Size) -> Set<List<Int>> {
  partners = cells.words().map(word => {
    List.filled_by(move_count, move => if word.contains("{move}") { some(0) } else { none })
  })

  Set.of(Reach(partners, move_count).trios().map(trio => trio.moves().sorted()))
}

test "lists just the trios that reach every cell" {
  expect trios_for("01 2 34", 5) == Set.of([[0, 2, 3], [0, 2, 4], [1, 2, 3], [1, 2, 4]])
  expect trios_for("0 1 2 3", 4).is_empty()
}

test "if two moves reach every cell, the third can be any" {
  expect trios_for("0 1", 3) == Set.of([[0, 0, 1], [0, 1, 1], [0, 1, 2]])
}
