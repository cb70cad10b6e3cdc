test "however the seams shift, the pieces stay whole and fill the square" (
  side: Side,
  first: Turn,
  second: Turn,
  third: Turn?,
  wants_stripes: Bool,
  seed: Int,
) {
  turns = [some(first), some(second), third].filter_map(turn => turn)
  is_striped = wants_stripes and turns.all(turn => turn is :unturned | :half)
  var rng = random.new(seed)
  var layout = rough(side, turns, is_striped, edit rng)
  for _ in 0..500 {
    if layout.random_trade(edit rng) is some(trade) { layout.make(trade) }
  }

  pieces = layout.pieces()
  expect pieces.size == turns.size and pieces.sum(piece => piece.in_square.size) == side * side
  for at, piece in pieces {
    expect grid.is_connected(piece.in_square)
    expect not is_striped or piece.move.keeps_stripes()

    board = layout.panels[at].board
    expect board.measure().area == piece.in_cape.size and piece.in_cape.all(cell => board.has(cell))
  }
}

test "a trade can be taken back" {
  var rng = random.new(1)
  var layout = rough(8, [:unturned, :quarter, :half], is_striped: false, edit rng)
  before = layout
  trades = List.filled_by(100, _ => before.random_trade(edit rng)).filter_map(trade => trade)
  expect not trades.is_empty()
  for trade in trades {
    layout.make(trade)
    expect layout.owners != before.owners
    layout.make(trade.reversed())
    expect layout.owners == before.owners
  }
}
