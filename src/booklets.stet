// Chooses a booklet's puzzles, and puts them in order.
import ./answers
import ./grid { Shape }
import ./outlines { are_alike }
import ./puzzles { Puzzle }
import ./tailor { Order }
import ./taste

pub type PuzzleCount = Int where 1 <= it <= 60

// The search gives up at this many dry seeds in a row. `try_seed` says which seeds are dry.
const max_dry_seeds = 200

pub type Entry { pub readonly order: Order, pub readonly puzzle: Puzzle }
  claim @order.gives(@puzzle)
  claim @order.is_filled_by(@puzzle)
  claim taste.is_far_from_square(@puzzle.side, @puzzle.cape)
  claim answers.is_key_short_enough(@puzzle)

pub type Obstacle = nothing_new | no_more_seeds
pub data Shortfall { found: Int, obstacle: Obstacle }

pub Shortfall is Shown {
  fn text(self) -> LogLine {
    match @obstacle {
      :nothing_new =>
        "found {@found} of the puzzles, and then {max_dry_seeds} seeds in a row gave no new cape"
      :no_more_seeds => "found {@found} of the puzzles, and then the seeds ran out"
    }
  }
}

// Why a picked seed can't be in the booklet.
pub type Objection = no_puzzle | used_cape(Shape) | same_cape_as(Int)
pub data BadPick { seed: Int, objection: Objection }

pub BadPick is Shown {
  fn text(self) -> LogLine {
    match @objection {
      :no_puzzle => "picked seed {@seed} gave no puzzle of this kind"
      :used_cape(_) => "picked seed {@seed} gives one of the used capes"
      :same_cape_as(other) => "picked seeds {other} and {@seed} give the same cape"
    }
  }
}

pub spec fn has_no_repeats(entries: [Entry]) -> Bool {
  every one in 0..entries.size {
    every other in 0..entries.size {
      one == other or not are_alike(entries[one].puzzle.cape, entries[other].puzzle.cape)
    }
  }
}

pub spec fn avoids(entries: [Entry], used: [Shape]) -> Bool {
  every entry in entries {
    every cape in used { not are_alike(entry.puzzle.cape, cape) }
  }
}

spec fn starts_with_picks(entries: [Entry], picks: [Int], order_for: fn(Int) -> Order) -> Bool {
  picks.size <= entries.size and every at, pick in picks { entries[at].order == order_for(pick) }
}

// The seed is a pick, gives no puzzle, or repeats the cape of a pick or an earlier seed.
spec fn is_dry(seed: Int, picks: [Int], first_seed: Int, order_for: fn(Int) -> Order) -> Bool {
  picks.has(seed) or tailor.make(order_for(seed)) is not some(made) or any other: Int {
    (picks.has(other) or first_seed <= other < seed)
      and tailor.make(order_for(other)) is some(earlier)
      and are_alike(made.cape, earlier.cape)
  }
}

// Returns the puzzles of the picks, and of enough seeds from the first on, with the easiest first.
pub fn gather(
  count: PuzzleCount,
  picks: [Int],
  first_seed: Int,
  used: [Shape],
  order_for: fn(Int) -> Order,
) -> List<Entry> {
  require picks.size <= count
  claim if succeeds {
    result.size == count and has_no_repeats(result) and avoids(result, used)
  }

  claim if succeeds {
    every seed in picks {
      any entry in result { entry.order == order_for(seed) }
    }
  }

  // However many capes were used, it only gives up after 200 dry seeds in a row.
  claim if fails Shortfall { obstacle: :nothing_new, .. } {
    any last: Int {
      first_seed <= last - 199
        and every seed in last - 199..=last { is_dry(seed, picks, first_seed, order_for) }
    }
  }

  var entries = take_picks(picks, used, order_for)
  fill_places(edit entries, count, picks, first_seed, used, order_for)
  entries.sorted_by(each => each.rank())
}

fn take_picks(picks: [Int], used: [Shape], order_for: fn(Int) -> Order) -> List<Entry> {
  var entries = List<Entry>()
  for at, seed in picks {
    invariant entries.size == at and starts_with_picks(entries, picks[..at], order_for)

    entry = new_entry(order_for(seed), entries, used) catch objection {
      fail BadPick { seed, objection }
    }

    entries.push(entry)
  }

  entries
}

// Adds to the picks' entries until there are enough, trying each seed from the first on.
fn fill_places(
  edit entries: List<Entry>,
  count: PuzzleCount,
  picks: [Int],
  first_seed: Int,
  used: [Shape],
  order_for: fn(Int) -> Order,
) {
  proved require entries.size == picks.size <= count, starts_with_picks(entries, picks, order_for)
  proved require has_no_repeats(entries), avoids(entries, used)

  var used_and_seen = List<Shape>(), dry_seeds = 0
  for seed in first_seed..=Int.max_value() {
    invariant has_no_repeats(entries) and avoids(entries, used)
    invariant entries.size <= count and starts_with_picks(entries, picks, order_for)
    invariant every entry in entries {
      any other: Int {
        (picks.has(other) or first_seed <= other < seed) and entry.order == order_for(other)
      }
    }

    invariant every cape in used_and_seen {
      any other in first_seed..seed {
        tailor.make(order_for(other)) is some(made) and identical(made.cape, cape)
      }
    }

    invariant 0 <= dry_seeds < max_dry_seeds and first_seed <= seed - dry_seeds
    invariant every dry in seed - dry_seeds..seed { is_dry(dry, picks, first_seed, order_for) }

    if entries.size == count { break }

    outcome = try_seed(order_for(seed), picks.has(seed), entries, used, used_and_seen)
    dry_seeds = if outcome is :dry { dry_seeds + 1 } else { 0 }
    match take outcome {
      :new_cape(entry) => entries.push(entry)
      :first_with_used_cape(cape) => used_and_seen.push(cape)
      :dry => if dry_seeds == max_dry_seeds {
        fail Shortfall { found: entries.size, obstacle: :nothing_new }
      }
    }
  }

  if entries.size < count {
    fail Shortfall { found: entries.size, obstacle: :no_more_seeds }
  }
}

type Outcome =
  | new_cape(Entry)
  | first_with_used_cape(Shape)  // It fills no place, but shows that the capes haven't run out.
  | dry                          // Only this counts toward giving up.

fn try_seed(
  order: Order,
  is_picked: Bool,
  taken: [Entry],
  used: [Shape],
  used_and_seen: [Shape],
) -> Outcome {
  // A pick is already in, and making its puzzle again could take seconds.
  if is_picked { return :dry }

  entry = new_entry(order, taken, used) catch objection {
    return match objection {
      :no_puzzle | :same_cape_as(_) => :dry
      :used_cape(cape) if outlines.is_among(cape, used_and_seen) => :dry
      :used_cape(cape) => :first_with_used_cape(cape)
    }
  }

  :new_cape(entry)
}

// Fails if the order gives no puzzle, or its cape is taken or used.
fn new_entry(order: Order, taken: [Entry], used: [Shape]) -> Entry {
  claim if succeeds { result.order == order }

  claim if succeeds {
    (every cape in used { not are_alike(result.puzzle.cape, cape) }) and every other in taken {
      not are_alike(result.puzzle.cape, other.puzzle.cape)
        and not are_alike(other.puzzle.cape, result.puzzle.cape)
    }
  }

  // A seed is refused only for a reason that's true of it.
  claim succeeds
    or fails Objection(objection) and match objection {
      :no_puzzle => tailor.make(order) is none
      :used_cape(refused) => tailor.make(order) is some(made)
        and identical(made.cape, refused)
        and any cape in used { are_alike(made.cape, cape) }
      :same_cape_as(seed) => tailor.make(order) is some(made) and any other in taken {
        other.order.seed == seed and are_alike(made.cape, other.puzzle.cape)
      }
    }

  puzzle = tailor.make(order) else fail Objection.no_puzzle
  for other in taken {
    if outlines.is_among(puzzle.cape, [other.puzzle.cape]) {
      fail Objection.same_cape_as(other.order.seed)
    }
  }

  if outlines.is_among(puzzle.cape, used) { fail Objection.used_cape(puzzle.cape) }

  prove every other in taken { not are_alike(other.puzzle.cape, puzzle.cape) } by {
    outlines.likeness_is_mutual(other.puzzle.cape, puzzle.cape)
  }

  Entry { order, puzzle }
}

// An easier puzzle has a lower rank.
fn Entry.rank(self) -> (Int, Int, Int, Int) {
  turned = @puzzle.pieces.count(piece => piece.move.turn != :unturned)
  (@puzzle.pieces.size, turned, answers.key_length(@puzzle), @order.seed)
}
