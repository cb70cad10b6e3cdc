// Chooses a booklet's puzzles, and puts them in order.
import ./answers
import ./grid { Shape }
import ./outlines { are_alike }
import ./puzzles { Puzzle }
import ./tailor { Order }
import ./taste

pub type PuzzleCount = Int where 1 <= it <= 60

// How many seeds in a row may give no puzzle, or a cape that has already come up, before the search
// gives up.
const max_misses = 200

pub type Entry { pub readonly order: Order, pub readonly puzzle: Puzzle }
  claim @order.gives(@puzzle)
  claim @order.is_filled_by(@puzzle)
  claim taste.is_far_from_square(@puzzle.side, @puzzle.cape)
  claim if @puzzle.pieces.size == 3 and @puzzle.side <= 10 { answers.has_shortest_key(@puzzle) }

pub type Obstacle = nothing_new | no_more_seeds
pub data Shortfall { found: Int, obstacle: Obstacle }

pub Shortfall is Shown {
  fn text(self) -> LogLine {
    match @obstacle {
      :nothing_new =>
        "found {@found} of the puzzles, and then {max_misses} seeds in a row gave no new cape"
      :no_more_seeds => "found {@found} of the puzzles, and then the seeds ran out"
    }
  }
}

// Why a picked seed can't be in the booklet.
pub type Objection = no_puzzle | used_cape(Shape) | same_cape_as(Int)
pub data BadPick { seed: Int, objection: Objection }

pub BadPick is Shown {
  fn text(self) -> LogLine {
    match @objection {
      :no_puzzle => "picked seed {@seed} gave no puzzle of this kind"
      :used_cape(_) => "picked seed {@seed} gives one of the used capes"
      :same_cape_as(other) => "picked seeds {other} and {@seed} give the same cape"
    }
  }
}

pub spec fn has_no_repeats(entries: [Entry]) -> Bool {
  every one in 0..entries.size {
    every other in 0..entries.size {
      one == other or not are_alike(entries[one].puzzle.cape, entries[other].puzzle.cape)
    }
  }
}

pub spec fn avoids(entries: [Entry], used: [Shape]) -> Bool {
  every entry in entries {
    every cape in used { not are_alike(entry.puzzle.cape, cape) }
  }
}

// The seed is a pick, gives no puzzle, or repeats the cape of a pick or an earlier seed.
spec fn is_dry(seed: Int, picks: [Int], first_seed: Int, order_for: fn(Int) -> Order) -> Bool {
  picks.has(seed) or tailor.make(order_for(seed)) is not some(made) or any other: Int {
    (picks.has(other) or first_seed <= other < seed)
      and tailor.make(order_for(other)) is some(earlier)
      and are_alike(made.cape, earlier.cape)
  }
}

// Takes the picks, fills any places left by trying each seed from the first on, and returns the
// puzzles with the easiest first.
pub fn gather(
  count: PuzzleCount,
  picks: [Int],
  first_seed: Int,
  used: [Shape],
  order_for: fn(Int) -> Order,
) -> List<Entry> {
  require picks.size <= count
  claim if succeeds {
    result.size == count and has_no_repeats(result) and avoids(result, used)
  }

  claim if succeeds {
    every seed in picks {
      any entry in result { entry.order == order_for(seed) }
    }
  }

  // However many capes were used, it only gives up after 200 dry seeds in a row.
  claim if fails Shortfall { obstacle: :nothing_new, .. } {
    any last: Int {
      first_seed <= last - 199
        and every seed in last - 199..=last { is_dry(seed, picks, first_seed, order_for) }
    }
  }

  var entries = List<Entry>(), misses = 0
  for at, seed in picks {
    invariant entries.size == at
    invariant every done in 0..at { entries[done].order == order_for(picks[done]) }

    entry = new_entry(order_for(seed), entries, used) catch objection {
      fail BadPick { seed, objection }
    }

    entries.push(entry)
  }

  var used_and_seen = List<Shape>()
  for seed in first_seed..=Int.max_value() {
    invariant has_no_repeats(entries) and avoids(entries, used)
    invariant picks.size <= entries.size <= count
    invariant every at, pick in picks { entries[at].order == order_for(pick) }
    invariant every entry in entries {
      any other: Int {
        (picks.has(other) or first_seed <= other < seed) and entry.order == order_for(other)
      }
    }

    invariant every cape in used_and_seen {
      any other in first_seed..seed {
        tailor.make(order_for(other)) is some(made) and identical(made.cape, cape)
      }
    }

    invariant 0 <= misses < max_misses and first_seed <= seed - misses
    invariant every missed in seed - misses..seed { is_dry(missed, picks, first_seed, order_for) }

    if entries.size == count { break }

    // A pick is already in, and making its puzzle again could take seconds.
    found: Entry? = if picks.has(seed) {
      none
    } else {
      new_entry(order_for(seed), entries, used) catch objection {
        // Meeting a used cape for the first time shows that the capes haven't run out.
        if objection is :used_cape(cape) and not outlines.is_among(cape, used_and_seen) {
          used_and_seen.push(cape)
          misses = 0
          continue
        }

        none
      }
    }

    entry = found else {
      prove is_dry(seed, picks, first_seed, order_for)
      misses += 1
      if misses == max_misses {
        fail Shortfall { found: entries.size, obstacle: :nothing_new }
      }

      continue
    }

    misses = 0
    entries.push(entry)
  }

  if entries.size < count {
    fail Shortfall { found: entries.size, obstacle: :no_more_seeds }
  }

  entries.sorted_by(each => each.rank())
}

// Fails if the order gives no puzzle, or its cape is taken or used.
fn new_entry(order: Order, taken: [Entry], used: [Shape]) -> Entry {
  claim if succeeds { result.order == order }

  claim if succeeds {
    (every cape in used { not are_alike(result.puzzle.cape, cape) }) and every other in taken {
      not are_alike(result.puzzle.cape, other.puzzle.cape)
        and not are_alike(other.puzzle.cape, result.puzzle.cape)
    }
  }

  // A seed is refused only for a reason that's true of it.
  claim succeeds
    or fails Objection(objection) and match objection {
      :no_puzzle => tailor.make(order) is none
      :used_cape(refused) => tailor.make(order) is some(made)
        and identical(made.cape, refused)
        and any cape in used { are_alike(made.cape, cape) }
      :same_cape_as(seed) => tailor.make(order) is some(made) and any other in taken {
        other.order.seed == seed and are_alike(made.cape, other.puzzle.cape)
      }
    }

  puzzle = tailor.make(order) else fail Objection.no_puzzle
  for other in taken {
    if outlines.is_among(puzzle.cape, [other.puzzle.cape]) {
      fail Objection.same_cape_as(other.order.seed)
    }
  }

  if outlines.is_among(puzzle.cape, used) { fail Objection.used_cape(puzzle.cape) }

  prove every other in taken { not are_alike(other.puzzle.cape, puzzle.cape) } by {
    outlines.likeness_is_mutual(other.puzzle.cape, puzzle.cape)
  }

  Entry { order, puzzle }
}

// An easier puzzle has a lower rank.
fn Entry.rank(self) -> (Int, Int, Int, Int) {
  turned = @puzzle.pieces.count(piece => piece.move.turn != :unturned)
  (@puzzle.pieces.size, turned, answers.key_length(@puzzle), @order.seed)
}
