// Searches for every way to change one shape into another with at most two pieces.
//
// It tries pairs of moves and not cuts, of which there are far too many. It lets a piece be in
// loose scraps, so it can find a way that scissors couldn't, but it never misses one that they
// could.
import ./grid { Cell, Shape }
import ./moves { Move }

part proofs/shortcuts

// How the two pieces move. If one piece will do, both moves are the same.
pub data Way { first: Move, second: Move }

// `places` gives each cell of the square a spot of its own in the cape.
pub spec fn is_packing(square: Shape, cape: Shape, places: SpecMap<Cell, Cell>) -> Bool {
  (every cell in square { places.has(cell) and cape.has(places[cell]) }) and every cell in square {
    every other in square {
      if places[cell] == places[other] { cell == other }
    }
  }
}

// In a packing, each cell gets to its spot by one of the two moves.
pub spec fn Way.explains(self, square: Shape, cape: Shape, places: SpecMap<Cell, Cell>) -> Bool {
  is_packing(square, cape, places) and every cell in square {
    @first.carries(cell, places[cell]) or @second.carries(cell, places[cell])
  }
}

pub spec fn is_hopeless(square: Shape, cape: Shape, first: Move, second: Move) -> Bool {
  every places: SpecMap<Cell, Cell> { not Way { first, second }.explains(square, cape, places) }
}

pub spec fn needs_three_pieces(square: Shape, cape: Shape) -> Bool {
  every first: Move {
    every second: Move { is_hopeless(square, cape, first, second) }
  }
}

spec fn misses(cape: Shape, move: Move, cell: Cell) -> Bool {
  every spot in cape { not move.carries(cell, spot) }
}

spec fn fits_uncut(square: Shape, cape: Shape, move: Move) -> Bool {
  every cell in square { not misses(cape, move, cell) }
}

// The cape isn't just the square again, however that's turned and slid.
pub spec fn needs_a_cut(square: Shape, cape: Shape) -> Bool {
  every move: Move { not fits_uncut(square, cape, move) }
}

// No way that starts with this move is left out.
spec fn lists_all_with(ways: [Way], square: Shape, cape: Shape, first: Move) -> Bool {
  if fits_uncut(square, cape, first) { return ways.has(Way { first, second: first }) }
  every second: Move {
    ways.has(Way { first, second }) or is_hopeless(square, cape, first, second)
  }
}

// A way may be listed a second time, with its moves swapped.
pub fn two_piece_ways(square: Shape, cape: Shape) -> List<Way> {
  require not square.is_empty()
  claim result.is_empty() == needs_three_pieces(square, cape)
  claim every first: Move {
    if not misses(cape, first, square.key_at(0)) { lists_all_with(result, square, cape, first) }
  }

  // One of the pieces has this corner, and we may as well call that one the first.
  corner = square.key_at(0)
  firsts = moves.all_into(corner, cape)
  var ways = List<Way>()
  for at, first in firsts {
    invariant every tried in firsts[..at] { lists_all_with(ways, square, cape, tried) }

    ways.append(ways_with(square, cape, first))
  }

  prove every first: Move {
    every second: Move {
      if ways.is_empty() { is_hopeless(square, cape, first, second) }
    }
  } by {
    prove is_hopeless(square, cape, first, second) == is_hopeless(square, cape, second, first)
    prove firsts.has(first) or firsts.has(second) or is_hopeless(square, cape, first, second)
  }

  ways
}

fn ways_with(square: Shape, cape: Shape, first: Move) -> List<Way> {
  claim lists_all_with(result, square, cape, first)
  claim every way in result { not is_hopeless(square, cape, way.first, way.second) }

  overhang = overhang_after(square, cape, first)
  stray = overhang.first() else {
    proof cut_works(Way { first, second: first }, square, cape, [])
    return [Way { first, second: first }]
  }

  seconds = moves.all_into(stray, cape)
  var ways = List<Way>()
  for at, second in seconds {
    invariant every tried in seconds[..at] {
      ways.has(Way { first, second: tried }) or is_hopeless(square, cape, first, tried)
    }

    invariant every way in ways { not is_hopeless(square, cape, way.first, way.second) }

    way = Way { first, second }
    if way.second_piece(square, cape, overhang) is not none { ways.push(way) }
  }

  ways
}

// Lists the cells that would miss the cape if the whole square made this move.
fn overhang_after(square: Shape, cape: Shape, move: Move) -> List<Cell> {
  claim every cell: Cell {
    result.has(cell) == (square.has(cell) and misses(cape, move, cell))
  }

  claim result.is_empty() == fits_uncut(square, cape, move)

  square.keys().filter(cell => not cape.has(move.apply(cell)))
}

// In no packing can one of these cells make the first move.
spec fn Way.needs_second_move(self, square: Shape, cape: Shape, cells: [Cell]) -> Bool {
  every places: SpecMap<Cell, Cell> {
    if @explains(square, cape, places) {
      every cell in cells { square.has(cell) and not @first.carries(cell, places[cell]) }
    }
  }
}

// Returns the cells that have to make the second move, or none if one of them would miss the cape.
// The overhang has to, and each cell that does may take the spot of another, which then has to too.
fn Way.second_piece(self, square: Shape, cape: Shape, overhang: [Cell]) -> List<Cell>? {
  proved require every cell in square { overhang.has(cell) == misses(cape, @first, cell) }
  claim (result is none) == is_hopeless(square, cape, @first, @second)
  claim if result is some(piece) { @needs_second_move(square, cape, piece) }
  claim if overhang.is_empty() { result is some(piece) and piece.is_empty() }

  var piece = List<Cell>()
  for at, stray in overhang {
    invariant every done in piece { not misses(cape, @second, done) }

    // A cell only joins the piece when it has no other choice.
    invariant @needs_second_move(square, cape, piece)

    var cell = stray
    while square.has(cell) {
      invariant every done in overhang[..at] { piece.has(done) or not square.has(done) }
      invariant piece.has(stray) or cell == stray
      invariant every done in piece {
        every other in square {
          if @takes_spot(cape, done, other) { piece.has(other) or other == cell }
        }
      }

      invariant @needs_second_move(square, cape, piece)
      invariant every places: SpecMap<Cell, Cell> {
        if square.has(cell) and @explains(square, cape, places) {
          not @first.carries(cell, places[cell])
        }
      }

      spot = @second.apply(cell)
      if not cape.has(spot) { return none }
      piece.push(cell)
      cell = @first.undo(spot)
    }
  }

  proof cut_works(self, square, cape, piece)
  piece
}

// In every packing, the cells of `piece` make just the second move, and the rest just the first.
spec fn Way.forces(self, square: Shape, cape: Shape, piece: [Cell]) -> Bool {
  every places: SpecMap<Cell, Cell> {
    if @explains(square, cape, places) {
      every cell in square {
        @second.carries(cell, places[cell]) == piece.has(cell)
          and @first.carries(cell, places[cell]) != piece.has(cell)
      }
    }
  }
}

// Returns the second piece, unless these moves leave some cell free to go with either piece.
fn Way.forced_cut(self, square: Shape, cape: Shape) -> List<Cell>? {
  claim if result is some(piece) { @forces(square, cape, piece) }
  claim if @first == @second and fits_uncut(square, cape, @first) and not square.is_empty() {
    result is none
  }

  swapped = Way { first: @second, second: @first }
  piece = try @second_piece(square, cape, overhang_after(square, cape, @first))
  rest = try swapped.second_piece(square, cape, overhang_after(square, cape, @second))
  if square.all(cell => piece.has(cell) or rest.has(cell)) { piece } else { none }
}

// Every pair of moves that works is one of these, in some order, and works with just one cut.
spec fn are_the_only_answers(ways: [Way], square: Shape, cape: Shape) -> Bool {
  (every way in ways {
    any piece: List<Cell> { way.forces(square, cape, piece) }
  })
    and every first: Move {
      every second: Move {
        is_hopeless(square, cape, first, second)
          or ways.has(Way { first, second })
          or ways.has(Way { first: second, second: first })
      }
    }
}

// One answer already makes four, since the finished square can lie any way up.
pub spec fn has_four_answers_at_most(square: Shape, cape: Shape) -> Bool {
  any ways: List<Way> { ways.size <= 4 and are_the_only_answers(ways, square, cape) }
}

// True if just one cut into two pieces does the job, and one piece doesn't.
pub fn has_one_answer(square: Shape, cape: Shape) -> Bool {
  require not square.is_empty()
  claim if result { needs_a_cut(square, cape) }
  claim if result { has_four_answers_at_most(square, cape) }

  corner = square.key_at(0)
  ways = two_piece_ways(square, cape)
  var answers = List<Way>()
  for at, way in ways {
    invariant every answer in answers {
      any piece: List<Cell> { answer.forces(square, cape, piece) }
    }

    invariant every tried in ways[..at] {
      answers.has(tried) or tried.needs_second_move(square, cape, [corner])
    }

    invariant every tried in ways[..at] {
      tried.first != tried.second or not fits_uncut(square, cape, tried.first)
    }

    second_piece = way.forced_cut(square, cape) else return false
    is_repeat = second_piece.has(corner)
    if not is_repeat { answers.push(way) }
  }

  prove needs_a_cut(square, cape)
  prove every first: Move {
    every second: Move {
      answers.has(Way { first, second })
        or Way { first, second }.needs_second_move(square, cape, [corner])
    }
  }

  prove are_the_only_answers(answers, square, cape)

  // An answer is found once for each way up that the finished square can lie.
  answers.size == 4
}
