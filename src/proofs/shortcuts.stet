// Shows that a way which the search finds really works, by building its packing.
part of shortcuts

// The second move puts `cell` where the first would put `other`.
spec fn Way.takes_spot(self, cape: Shape, cell: Cell, other: Cell) -> Bool {
  any spot in cape { @second.carries(cell, spot) and @first.carries(other, spot) }
}

spec fn Way.move_of(self, cell: Cell, piece: [Cell]) -> Move {
  if piece.has(cell) { @second } else { @first }
}

spec fn Way.places_of(self, cells: [Cell], cape: Shape, piece: [Cell]) -> SpecMap<Cell, Cell> {
  claim every cell in cells {
    misses(cape, @move_of(cell, piece), cell)
      or result.has(cell)
        and cape.has(result[cell])
        and @move_of(cell, piece).carries(cell, result[cell])
  }

  last = cells.last() else return SpecMap<Cell, Cell>()
  places = @places_of(cells[..cells.size - 1], cape, piece)
  spot =
    cape.keys().first_where(spot => @move_of(last, piece).carries(last, spot)) else return places
  places.with_entry(last, spot)
}

proof fn cut_works(way: Way, square: Shape, cape: Shape, piece: [Cell]) {
  require every cell in square { not misses(cape, way.move_of(cell, piece), cell) }
  require every cell in piece {
    every other in square {
      if way.takes_spot(cape, cell, other) { piece.has(other) }
    }
  }

  claim not is_hopeless(square, cape, way.first, way.second)

  places = way.places_of(square.keys(), cape, piece)
  prove every cell in square {
    places.has(cell)
      and cape.has(places[cell])
      and way.move_of(cell, piece).carries(cell, places[cell])
  }

  prove way.explains(square, cape, places)
}
