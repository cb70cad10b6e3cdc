// The lines that a booklet's list has for some seeds, so that tests can name puzzles by their
// seeds. They're written out, since asking the program for them would check nothing.

// Lines without their numbers, and at most one for each seed.
pub type Listings { lines: Text }

// Returns the list of a booklet that has these seeds, in this order.
pub fn Listings.list(self, seeds: [Int]) -> Text {
  List.filled_by(seeds.size, at => "{at + 1} {@line(seeds[at])}\n").join("")
}

pub fn Listings.cape(self, seed: Int) -> Text {
  @line(seed).words().last() else panic("a line ends in its cape")
}

fn Listings.line(self, seed: Int) -> Text {
  @lines.lines().first_where(line => line.starts_with("--seed {seed} "))
    else panic("seed {seed} isn't written out here")
}

pub const size_five = Listings {
  lines: """
    --seed -3 --size 5 --pieces 2 --hole no --stripes no ##../###./#.../####/####/####/####/.###
    --seed 1 --size 5 --pieces 2 --hole no --stripes no .#####/.####./.###../.###../.###../.###../####..
    --seed 2 --size 5 --pieces 2 --hole no --stripes no #....../###..../##...../#######/#######/....###/.....##
    --seed 3 --size 5 --pieces 2 --hole no --stripes no .###/####/####/####/####/#.../###./##..
    --seed 4 --size 5 --pieces 2 --hole no --stripes no #####../#####.#/#######/#######
    --seed 5 --size 5 --pieces 2 --hole no --stripes no .#....../##.#####/########/########/......#.
    --seed 6 --size 5 --pieces 2 --hole no --stripes yes #....../##...../#######/#######/#######/......#
    --seed 7 --size 5 --pieces 2 --hole no --stripes no .#####/.#####/.###.#/.###../####../####..
    --seed 8 --size 5 --pieces 2 --hole no --stripes no ...####/...####/.#.###./.#.##../#####../#####..
    --seed 9 --size 5 --pieces 2 --hole no --stripes no .......#/......##/########/########/###...../##....../#.......
    --seed 10 --size 5 --pieces 2 --hole no --stripes no ..#####/..#####/.####.#/#####../#####..
    --seed 12 --size 5 --pieces 2 --hole no --stripes no #######/#######/#.#####/..#####
    --seed 14 --size 5 --pieces 2 --hole no --stripes no ######/######/######/##.###/##....
    --seed 22 --size 5 --pieces 2 --hole no --stripes no #......./########/########/#####.##/.......#
    --seed 39 --size 5 --pieces 2 --hole no --stripes no ####.../.###.../.###.../..##.../..##.#./..#####/..#####
    --seed 44 --size 5 --pieces 2 --hole no --stripes no #####.../#####.../.####.#./..###.##/...#####
    --seed 60 --size 5 --pieces 2 --hole no --stripes no #......../#..######/#########/#######.#
    --seed 72 --size 5 --pieces 2 --hole no --stripes no #......../#.#######/#########/######..#
    --seed 73 --size 5 --pieces 2 --hole no --stripes no ####../.###../..##../..##../..##../..##../..###./..###./..####
    --seed 83 --size 5 --pieces 2 --hole no --stripes no ..###./..####/..###./..###./.####./..###./#####.
    --seed 99 --size 5 --pieces 2 --hole no --stripes no ...#####/.#.####./##.###../#####.../#####...
    --seed 118 --size 5 --pieces 2 --hole no --stripes no ##../#.../####/####/####/####/...#/...#/####
    --seed 139 --size 5 --pieces 2 --hole no --stripes no #####../.####../.####../..###../..###.#/..#####
    --seed 144 --size 5 --pieces 2 --hole no --stripes no ###./#.../####/####/####/####/...#/...#/.###
    --seed 151 --size 5 --pieces 2 --hole no --stripes no ..####/..####/..###./..###./..##../..##../#.##../####..
    --seed 222 --size 5 --pieces 2 --hole no --stripes no .###/..##/.###/####/####/##../###./####
    --seed 268 --size 5 --pieces 2 --hole no --stripes no .#####/.#####/.####./...##./##.##./#####.
    --seed 9223372036854775807 --size 5 --pieces 3 --hole no --stripes yes ######../######../######../.....##./.....###/......##
    """,
}

pub const holed_and_striped = Listings {
  lines: """
    --seed 1 --size 5 --pieces 2 --hole yes --stripes yes ###.../######/###.##/######/....##/...###
    --seed 2 --size 5 --pieces 2 --hole yes --stripes yes ..#####/.##.###/###.##./#####../#####..
    --seed 4 --size 5 --pieces 2 --hole yes --stripes yes #....../##...../#######/##..###/#######/....###
    --seed 6 --size 5 --pieces 2 --hole yes --stripes yes ###../##.../#####/#.###/#####/.####/...##
    --seed 13 --size 5 --pieces 2 --hole yes --stripes yes .###../####../####../.###../.#.##./.###../.#####
    --seed 32 --size 5 --pieces 2 --hole yes --stripes yes ###./####/####/#..#/####/####/####
    --seed 60 --size 5 --pieces 2 --hole yes --stripes yes ..#####/#.####./###.##./#####../#####..
    --seed 117 --size 5 --pieces 2 --hole yes --stripes yes .#...../#######/#.#####/#######/...##.#/......#
    --seed 168 --size 5 --pieces 2 --hole yes --stripes yes ......#/#######/####..#/#######/####.../#......
    --seed 197 --size 5 --pieces 2 --hole yes --stripes yes ####/##.#/##.#/##.#/####/####/####
    """,
}

pub const size_six = Listings {
  lines: """
    --seed 1 --size 6 --pieces 2 --hole no --stripes no .######/.######/.#####./.#####./.####../#####../#####..
    --seed 2 --size 6 --pieces 3 --hole yes --stripes no ####..../###...../###...../########/.#####.#/....####/....####/......##/......##
    --seed 3 --size 6 --pieces 3 --hole no --stripes no ######../#####.../#####.../..######/..#.####/....####/....##../....##../.....#..
    --seed 4 --size 6 --pieces 3 --hole no --stripes no ..##./####./####./####./####./####./#####/#####/#..../###..
    --seed 5 --size 6 --pieces 2 --hole no --stripes no .....##/#######/#######/##...##/####.../######./######.
    --seed 6 --size 6 --pieces 3 --hole yes --stripes yes .......#./.##..###./#########/#########/#.#######/####.....
    --seed 7 --size 6 --pieces 3 --hole no --stripes no .##..##/###..##/###.###/#######/####.../####.../####.../##.....
    --seed 8 --size 6 --pieces 2 --hole no --stripes no ####./####./#####/#####/#####/#####/.####/.####
    --seed 9 --size 6 --pieces 2 --hole yes --stripes no ...###/..####/######/######/###.##/######/####../##....
    --seed 17 --size 6 --pieces 2 --hole yes --stripes no ######.../###.###../.######../..######./...######/...######
    --seed 40 --size 6 --pieces 3 --hole no --stripes no .........##/........###/...########/#.#########/###########/##.........
    --seed 203 --size 6 --pieces 3 --hole no --stripes no #.#....../####...../#########/#########/###..####/###...##.
    """,
}

pub const size_seven = Listings {
  lines: """
    --seed 1 --size 7 --pieces 3 --hole no --stripes no ..####.###/..########/.########./######..../######..../######..../######..../#........./#.........
    --seed 2 --size 7 --pieces 3 --hole no --stripes no ..###.../..###.../..###.../..###.../#####.../#####.../######../#######./########/###...../###.....
    --seed 3 --size 7 --pieces 3 --hole no --stripes no ..........##/.........###/....########/..#######.##/#########.../#########.../#########...
    --seed 4 --size 7 --pieces 3 --hole no --stripes no .......#/......##/....####/########/########/####..../####..../####..../####..../#####.../..###.../..##....
    --seed 5 --size 7 --pieces 3 --hole no --stripes no ....##/...###/...###/....##/....##/.#..##/.#####/.#####/######/######/######/###.../###...
    --seed 90 --size 7 --pieces 3 --hole no --stripes yes ...###..../....##..../....###.../....####../....######/##..######/###.######/#######.../#######...
    """,
}

pub const size_eight = Listings {
  lines: """
    --seed -3 --size 8 --pieces 2 --hole yes --stripes yes ########/########/.#######/..######/..######/..######/..###.##/..######/..######/..######
    --seed 1 --size 8 --pieces 2 --hole yes --stripes yes ##......./###....../#########/#########/###.#####/#########/#########/#########/.....####/.......##
    --seed 17 --size 8 --pieces 2 --hole yes --stripes no #######../#######../#######../.#.####../.#######./.#######./.########/.########/.########
    --seed 40 --size 8 --pieces 3 --hole no --stripes no ..#######/..#######/..#######/..#######/..#######/..#######/..#####../#######../.####..../..###..../..###....
    --seed 203 --size 8 --pieces 3 --hole no --stripes no ...###..../...#######/...#######/...#######/..########/..######../..######../########../########../....####..
    --seed 500 --size 8 --pieces 2 --hole yes --stripes yes ...####/..#####/#######/#######/#######/####.##/#######/#######/#######/#######
    """,
}
