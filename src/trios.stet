// Lists the trios of moves that are worth trying: those that leave no cell without a partner.
// As in pairings.stet, cells and moves are known by their numbers.
import bitset { BitSet }

// The moves needn't differ.
pub data Trio { first: Size, second: Size, third: Size }

pub fn Trio.moves(self) -> [Int; 3] { [@first, @second, @third] }

pub spec fn Trio.has(self, move: Int) -> Bool {
  move == @first or move == @second or move == @third
}

pub spec fn Trio.is_below(self, count: Int) -> Bool {
  @first < count and @second < count and @third < count
}

// They have the same moves, in any order.
pub spec fn Trio.is_like(self, other: Trio) -> Bool {
  @has(other.first)
    and @has(other.second)
    and @has(other.third)
    and other.has(@first)
    and other.has(@second)
    and other.has(@third)
}

pub spec fn Trio.is_among(self, trios: [Trio]) -> Bool {
  any other in trios { other.is_like(self) }
}

// A move reaches a cell if it gives it a partner.
pub type Reach { moves: BitSet, moves_by_cell: List<BitSet> }

pub spec fn Reach.is_enough(self, trio: Trio) -> Bool {
  @moves.has(trio.first)
    and @moves.has(trio.second)
    and @moves.has(trio.third)
    and every moves in @moves_by_cell {
      moves.has(trio.first) or moves.has(trio.second) or moves.has(trio.third)
    }
}

// `partners` goes by cell and then by move.
pub fn Reach.new(partners: [List<Int?>], move_count: Size) -> Reach {
  claim every trio: Trio {
    if trio.is_below(move_count)
        and (every row in partners {
          any move, other in row { trio.has(move) and other is not none }
        }) {
      result.is_enough(trio)
    }
  }

  Reach {
    moves: BitSet.new().complement(move_count),
    moves_by_cell: partners.map(row => moves_with_partner(row)),
  }
}

fn moves_with_partner(partners: [Int?]) -> BitSet {
  claim every move, other in partners { other is none or result.has(move) }

  var moves = BitSet.new()
  for move, other in partners {
    if other is not none { moves.add(move) }
  }

  moves
}

// Some move has to reach the first cell that's still missed, and it may as well be the next one.
pub fn Reach.trios(self) -> List<Trio> {
  claim every trio: Trio {
    if @is_enough(trio) { trio.is_among(result) }
  }

  cells: List<Int> = List.filled_by(@moves_by_cell.size, cell => cell)
  firsts = @moves_for(cells.first_items(1))
  var found = List<Trio>()
  for at, first in firsts {
    invariant every trio: Trio {
      if @is_enough(trio) and firsts[..at].has(trio.first) { trio.is_among(found) }
    }

    found.append(@trios_with(first, @missed_by(first, cells)))
  }

  prove every trio: Trio {
    if @is_enough(trio) { trio.is_among(found) }
  } by {
    // One of its moves was tried first, and its order can be changed to start with that one.
    prove firsts.has(trio.first) or firsts.has(trio.second) or firsts.has(trio.third)
    once = Trio { first: trio.second, second: trio.third, third: trio.first }
    twice = Trio { first: trio.third, second: trio.first, third: trio.second }
    prove @is_enough(once) and @is_enough(twice)
  }

  found
}

fn Reach.trios_with(self, first: Size, missed: [Int]) -> List<Trio> {
  proved require every cell in missed { @misses(first, cell) }
  claim every trio: Trio {
    if @is_enough(trio) and trio.first == first { trio.is_among(result) }
  }

  seconds = @moves_for(missed.first_items(1))
  var found = List<Trio>()
  for at, second in seconds {
    invariant every trio: Trio {
      if @is_enough(trio) and trio.first == first and seconds[..at].has(trio.second) {
        found.has(trio)
      }
    }

    thirds = @moves_for(@missed_by(second, missed))
    found.append(thirds.map(third => Trio { first, second, third }))
  }

  prove every trio: Trio {
    if @is_enough(trio) and trio.first == first { trio.is_among(found) }
  } by {
    prove seconds.has(trio.second) or seconds.has(trio.third)
    swapped = Trio { first, second: trio.third, third: trio.second }
    prove @is_enough(swapped)
  }

  found
}

spec fn Reach.misses(self, move: Size, cell: Int) -> Bool {
  0 <= cell < @moves_by_cell.size and not @moves_by_cell[cell].has(move)
}

fn Reach.missed_by(self, move: Size, cells: [Int]) -> List<Int> {
  claim every cell in result { cells.has(cell) and @misses(move, cell) }

  cells.filter(cell => not @moves_by_cell[cell].has(move))
}

// Lists the moves that reach all of the cells.
fn Reach.moves_for(self, cells: [Int]) -> List<Size> {
  claim every move: Size {
    if @moves.has(move) and (every cell in cells { not @misses(move, cell) }) { result.has(move) }
  }

  var moves = copy @moves
  for cell in cells {
    invariant every move: Size {
      if @moves.has(move) and (every each in cells { not @misses(move, each) }) { moves.has(move) }
    }

    moves.retain_all(@moves_by_cell[cell])
    if moves.is_empty() { break }
  }

  moves.list()
}
