// Runs the command for a single sheet. The tests of booklets are in command/.
import server/scenarios { CommandResult, read_file, run_command, write_file }

pub fn with_tool(scene: fn()) { scenarios.run(main, autostart: false, scene) }

test "saves just what it would print" with scenarios {
  with_tool(() => {
    printed = run_command("--seed 4 --size 5")
    expect printed.exit_code == 0 and printed.stdout.starts_with("<svg ")
    expect run_command("--seed 4 --size 5 -o cape.svg") == CommandResult {}
    expect read_file("cape.svg") == printed.stdout
  })
}

test "--out replaces a file that's already there" with scenarios {
  with_tool(() => {
    write_file("cape.svg", "longer than any puzzle ".repeat(10_000))
    expect run_command("--seed 4 --size 5 -o cape.svg") == CommandResult {}
    expect read_file("cape.svg") == run_command("--seed 4 --size 5").stdout
  })
}

test "the riddle and the key of one seed are the two halves of its sheet" with scenarios {
  with_tool(() => {
    [riddle, key, both] = ["puzzle", "key", "both"].map(sheet => {
      svg = run_command("--seed 4 --size 5 --sheet {sheet}").stdout
      svg.lines()
        .filter(line => line.starts_with("<rect x=") or line.starts_with("<path d="))
        .map(line => line.cut('>').0)
        .join("")
    }) else panic("there are three sheets")

    expect not riddle.is_empty() and not key.is_empty() and riddle + key == both
  })
}

test "the footnote makes a random puzzle again" with scenarios {
  with_tool(() => {
    svg = run_command("--size 5").stdout
    (_, some(rest)) = svg.cut_text("--seed ") else panic("no footnote")
    expect run_command("--seed {rest.cut('<').0}").stdout == svg
  })
}

test "with no options, each run makes a new puzzle for a square of 8" with scenarios {
  with_tool(() => {
    svg = run_command("").stdout
    expect svg.contains("a square, 8 by 8.") and svg != run_command("").stdout
  })
}

test "refuses an option that's out of range" with scenarios {
  arguments = each("--size 4", "--size 17", "--pieces 1", "--pieces 4", "--hole maybe", "--seed x")
  with_tool(() => {
    refused = run_command(each("", "--seed 1 ") + arguments)
    expect refused.exit_code == 2 and refused.stdout == ""
    expect refused.stderr.contains(arguments.cut(' ').0)
  })
}

test "says when it can't save" with scenarios {
  with_tool(() => {
    refused = run_command("--seed 4 --size 5 -o missing/cape.svg")
    expect refused.exit_code == 1 and refused.stdout == ""
    expect refused.stderr.contains("missing/cape.svg")
  })
}

// No seed is known to give no puzzle, so this is all that can be tested of one.
expect "{NoPuzzle { seed: -3 }}" == "seed -3 gave no puzzle of this kind, so try another"

const no_options = Options {
  seed: none,
  pieces: none,
  hole: none,
  stripes: none,
  sheet: none,
  out: none,
  booklet: none,
  folder: none,
  used: [],
  pick: [],
}

test "seeds alone give every kind of puzzle" {
  orders = List.filled_by(200, seed => order_for(no_options, seed))
  expect Set.of(orders.map(order => (order.piece_count, order.has_hole, order.is_striped))).size
    == 8
}

test "an option overrides the seed, and changes nothing else" (seed: Int) {
  open = order_for(no_options, seed)
  expect order_for(Options { ..no_options, pieces: 2, hole: :yes }, seed)
    == Order { ..open, piece_count: 2, has_hole: true }
  expect order_for(Options { ..no_options, stripes: :no }, seed)
    == Order { ..open, is_striped: false }
}
