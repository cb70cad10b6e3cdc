// Shows that the search by numbers can't miss an answer, by turning any answer into a plan.
part of answers

spec fn Numbering.is_complete(self, square: Shape, cape: Shape, is_striped: Bool) -> Bool {
  (every place: Place { @places.has(place) == place.is_in(square, cape) })
    and every cell in square {
      every spot in cape {
        every move: Move {
          if move.carries(cell, spot) and (not is_striped or move.keeps_stripes()) {
            @moves.has(move)
          }
        }
      }
    }
}

spec fn Numbering.lists_partners(self, partners: [Int?], place: Place) -> Bool {
  partners.size == @moves.size and every at, move in @moves {
    every number, other in @places.keys() {
      if place.pairs_with(other, move) { partners[at] == number }
    }
  }
}

spec fn Numbering.is_charted_by(self, chart: Chart, edges: [Edge]) -> Bool {
  places = @places.keys()
  chart.move_count == @moves.size
    and chart.partners.size == places.size
    and (every at, place in places { @lists_partners(chart.partners[at], place) })
    and chart.edges.size == edges.size
    and every at, edge in edges {
      places.get(chart.edges[at].0) == Place.in_cape(edge.cell)
        and places.get(chart.edges[at].1) == Place.in_cape(edge.next)
    }
}

spec fn holds(piece: Piece, place: Place) -> Bool { place.is_in(piece.in_square, piece.in_cape) }

// Says which of three pieces has the place.
spec fn owner(pieces: [Piece], place: Place) -> Int {
  require pieces.size == 3

  if holds(pieces[0], place) { 0 } else if holds(pieces[1], place) { 1 } else { 2 }
}

// Just one piece has the place. That piece's move has a number, and so does the place's partner.
spec fn Numbering.accounts_for(self, pieces: [Piece], place: Place) -> Bool {
  pieces.size == 3
    and (every at, piece in pieces { holds(piece, place) == (at == owner(pieces, place)) })
    and @moves.has(pieces[owner(pieces, place)].move)
    and any other in @places.keys() {
      place.pairs_with(other, pieces[owner(pieces, place)].move)
        and holds(pieces[owner(pieces, place)], other)
    }
}

proof fn covers_once(parts: [Shape], whole: Shape, cell: Cell) {
  require parts.size == 3, is_exact_cover(parts, whole)
  claim Int(parts[0].has(cell)) + Int(parts[1].has(cell)) + Int(parts[2].has(cell))
    == Int(whole.has(cell))
}

proof fn answer_is_numbered(
  numbering: Numbering,
  pieces: [Piece],
  square: Shape,
  cape: Shape,
  is_striped: Bool,
) {
  require numbering.is_complete(square, cape, is_striped),
    is_answer(pieces, square, cape, is_striped)
  claim every place in numbering.places.keys() { numbering.accounts_for(pieces, place) } by {
    piece = pieces[owner(pieces, place)]
    match place {
      :in_cape(spot) => covers_once(pieces.map(each => each.in_cape), cape, spot)
      :in_square(cell) => covers_once(pieces.map(each => each.in_square), square, cell)
    }

    has_partner(piece, place)
    prove every other: Place {
      if holds(piece, other) { numbering.places.has(other) }
    }

    prove numbering.moves.has(piece.move)
  }
}

proof fn has_partner(piece: Piece, place: Place) {
  require holds(piece, place)
  claim any other: Place { place.pairs_with(other, piece.move) and holds(piece, other) }

  match place {
    :in_cape(_) => {
      prove any cell in piece.in_square {
        place.pairs_with(:in_square(cell), piece.move) and holds(piece, :in_square(cell))
      }
    }
    :in_square(_) => {
      prove any spot in piece.in_cape {
        place.pairs_with(:in_cape(spot), piece.move) and holds(piece, :in_cape(spot))
      }
    }
  }
}

// An empty piece's move may have no number, and then any will do.
spec fn Numbering.number_of(self, move: Move) -> Size {
  claim if @moves.has(move) { @moves.get(result) == move }
  claim result == 0 or result < @moves.size

  @moves.find(move) else 0
}

spec fn has_plan_within(chart: Chart, most: Int) -> Bool {
  any plan: List<Int> {
    any trio: Trio { chart.is_plan(plan, trio) and chart.length(plan) <= most }
  }
}

proof fn answer_gives_plan(numbering: Numbering, pieces: [Piece], edges: [Edge], chart: Chart) {
  require pieces.size == 3, numbering.is_charted_by(chart, edges), not numbering.places.is_empty()
  require every place in numbering.places.keys() { numbering.accounts_for(pieces, place) }
  claim has_plan_within(chart, length(pieces, edges))

  places = numbering.places.keys()
  trio = Trio {
    first: numbering.number_of(pieces[0].move),
    second: numbering.number_of(pieces[1].move),
    third: numbering.number_of(pieces[2].move),
  }

  plan = places.map(place => Int(numbering.number_of(pieces[owner(pieces, place)].move)))
  prove every cell, move in plan {
    trio.has(move)
      and any other in 0..plan.size { chart.pairs(cell, move, other) and plan[other] == move }
  }

  prove every at, edge in edges {
    if pieces.any(piece => piece.in_cape.has(edge.cell) and piece.in_cape.has(edge.next)) {
      plan.get(chart.edges[at].0) == plan.get(chart.edges[at].1)
    }
  } by {
    prove numbering.accounts_for(pieces, places[chart.edges[at].0])
    prove numbering.accounts_for(pieces, places[chart.edges[at].1])
  }
}
