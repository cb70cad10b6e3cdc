// Searches for a short way to pair the cape's cells with the square's, using at most three moves.
//
// For speed, it knows cells and moves just by their numbers. The cells of both shapes are numbered
// together, since the rule is the same for each: it needs a move that gives it a partner in the
// other shape, and that partner has to make the same move.
import ./trios { Reach, Trio }

pub data Chart {
  move_count: Size,
  partners: List<List<Int?>>,  // by cell and then by move, and none if it misses the other shape
  edges: List<(Int, Int)>,     // the pairs of cells that it takes a cut to part
}

// The move that each cell makes, if that's been decided.
type Draft = List<Int?>

pub spec fn Chart.pairs(self, cell: Int, move: Int, other: Int) -> Bool {
  0 <= cell < @partners.size and 0 <= move < @partners[cell].size and @partners[cell][move] == other
}

// A plan gives each cell one of the three moves, and gives its partner the same.
pub spec fn Chart.is_plan(self, plan: [Int], trio: Trio) -> Bool {
  plan.size == @partners.size and trio.is_below(@move_count) and every cell, move in plan {
    trio.has(move)
      and any other in 0..plan.size { @pairs(cell, move, other) and plan[other] == move }
  }
}

pub spec fn Chart.length(self, plan: [Int]) -> Int {
  @edges.count(edge => plan.get(edge.0) != plan.get(edge.1))
}

spec fn completes(plan: [Int], draft: [Int?]) -> Bool {
  plan.size == draft.size
    and every cell, move in plan { draft[cell] is none or draft[cell] == move }
}

// Returns false if there's such a plan, or if the guesses run out before that's settled.
pub fn Chart.rules_out_plans_under(self, limit: Int, max_guesses: Int) -> Bool {
  claim every plan: List<Int> {
    every trio: Trio {
      if result and @is_plan(plan, trio) { @length(plan) >= limit }
    }
  }

  var guesses_left = max_guesses
  candidates = Reach(@partners, @move_count).trios()
  for at, trio in candidates {
    invariant every tried in candidates[..at] {
      every plan: List<Int> {
        if @is_plan(plan, tried) { @length(plan) >= limit }
      }
    }

    blank: Draft = List.filled(@partners.size, none)
    if not @rules_out(blank, trio, limit, edit guesses_left) { return false }
  }

  true
}

// Tries each way to complete the draft, and turns back once its length reaches the limit.
fn Chart.rules_out(
  self,
  take draft: Draft,
  trio: Trio,
  limit: Int,
  edit guesses_left: Int,
) -> Bool {
  claim every plan: List<Int> {
    if result and @is_plan(plan, trio) and completes(plan, old draft) { @length(plan) >= limit }
  }

  if not @decide_forced(edit draft, trio) or @length_so_far(draft) >= limit { return true }
  cell = draft.find_where(move => move is none) else return false
  choices = trio.moves()
  for at, move in choices {
    invariant every plan: List<Int> {
      if @is_plan(plan, trio) and completes(plan, draft) and choices[..at].has(plan[cell]) {
        @length(plan) >= limit
      }
    }

    if not @allows(draft, cell, move) { continue }
    if guesses_left == 0 { return false }
    guesses_left -= 1

    var guess = copy draft
    @decide(edit guess, cell, move)
    if not @rules_out(guess, trio, limit, edit guesses_left) { return false }
  }

  true
}

// Decides each cell that has just one move left. Returns false if a cell has none.
fn Chart.decide_forced(self, edit draft: Draft, trio: Trio) -> Bool {
  claim every plan: List<Int> {
    if @is_plan(plan, trio) and completes(plan, old draft) { result and completes(plan, draft) }
  }

  choices = trio.moves()
  loop {
    invariant every plan: List<Int> {
      if @is_plan(plan, trio) and completes(plan, old draft) { completes(plan, draft) }
    }

    var is_done = true
    for cell in 0..draft.size {
      if draft[cell] is not none { continue }
      move = choices.first_where(each => @allows(draft, cell, each)) else return false
      if choices.all(each => each == move or not @allows(draft, cell, each)) {
        @decide(edit draft, cell, move)
        is_done = false
      }
    }

    if is_done { return true }
  }
}

fn Chart.allows(self, draft: [Int?], cell: Int, move: Int) -> Bool {
  @partners[cell][move] is some(other) and (draft[other] is none or draft[other] == move)
}

fn Chart.decide(self, edit draft: Draft, cell: Int, move: Int) {
  claim every plan: List<Int> {
    every trio: Trio {
      if @is_plan(plan, trio) and completes(plan, old draft) and plan.get(cell) == move {
        completes(plan, draft)
      }
    }
  }

  other = @partners[cell][move] else panic("an allowed move gives a partner")
  draft[cell] = move
  draft[other] = move
}

fn Chart.length_so_far(self, draft: [Int?]) -> Int {
  claim every plan: List<Int> {
    if completes(plan, draft) { result <= @length(plan) }
  }

  @edges.count(edge => draft[edge.0] is some(one) and draft[edge.1] is some(other) and one != other)
}
