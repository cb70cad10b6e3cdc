// Reads the seeds that an editor has picked for a booklet.

// Whole numbers joined by commas, as in "40,17,203".
pub data SeedList { seeds: List<Int> }

pub SeedList is Shown {
  fn text(self) -> Text { @seeds.map(seed => "{seed}").join(",") }
}

pub SeedList is FromText {
  misfit = "has to be seeds joined by commas, as in 40,17,203"

  fn read(text: Str) -> SeedList? {
    var seeds = List<Int>()
    for item in text.split(',') { seeds.push(try item.to_int()) }
    SeedList { seeds }
  }
}

spec fn is_picked(seed: Int, lists: [SeedList]) -> Bool {
  any list in lists { list.seeds.has(seed) }
}

// Returns each seed once, with the lowest first, so that nothing depends on how they were listed.
pub fn merge(lists: [SeedList]) -> List<Int> {
  claim every seed: Int { result.has(seed) == is_picked(seed, lists) }
  claim result.strictly_sorted((low, high) => low < high)
  claim every list in lists {
    every seed in list.seeds { result.has(seed) }
  }

  var seeds = lists.flat_map(list => list.seeds).sorted()
  seeds.dedup()
  seeds
}

pub proof fn order_is_ignored(one: [SeedList], other: [SeedList]) {
  require every seed: Int { is_picked(seed, one) == is_picked(seed, other) }
  claim merge(one) == merge(other)

  same_members_sorted(merge(one), merge(other), (low, high) => low < high)
}
