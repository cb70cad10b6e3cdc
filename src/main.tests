import server/scenarios {
  CommandResult, check_concurrent, main_host, read_file, run_command, write_file,
}
import ./command/listings { holed_and_striped, size_eight, size_five, size_seven, size_six }

fn with_tool(scene: fn()) { scenarios.run(main, autostart: false, scene) }

test "saves just what it would print" with scenarios {
  with_tool(() => {
    printed = run_command("--seed 4 --size 5")
    expect printed.exit_code == 0 and printed.stdout.starts_with("<svg ")
    expect run_command("--seed 4 --size 5 -o cape.svg") == CommandResult {}
    expect read_file("cape.svg") == printed.stdout
  })
}

test "--out replaces a file that's already there" with scenarios {
  with_tool(() => {
    write_file("cape.svg", "longer than any puzzle ".repeat(10_000))
    expect run_command("--seed 4 --size 5 -o cape.svg") == CommandResult {}
    expect read_file("cape.svg") == run_command("--seed 4 --size 5").stdout
  })
}

test "the riddle and the key of one seed are the two halves of its sheet" with scenarios {
  with_tool(() => {
    [riddle, key, both] = ["puzzle", "key", "both"].map(sheet => {
      svg = run_command("--seed 4 --size 5 --sheet {sheet}").stdout
      svg.lines()
        .filter(line => line.starts_with("<rect x=") or line.starts_with("<path d="))
        .map(line => line.cut('>').0)
        .join("")
    }) else panic("there are three sheets")

    expect not riddle.is_empty() and not key.is_empty() and riddle + key == both
  })
}

test "the footnote makes a random puzzle again" with scenarios {
  with_tool(() => {
    svg = run_command("--size 5").stdout
    (_, some(rest)) = svg.cut_text("--seed ") else panic("no footnote")
    expect run_command("--seed {rest.cut('<').0}").stdout == svg
  })
}

test "with no options, each run makes a new puzzle for a square of 8" with scenarios {
  with_tool(() => {
    svg = run_command("").stdout
    expect svg.contains("a square, 8 by 8.") and svg != run_command("").stdout
  })
}

test "refuses an option that's out of range" with scenarios {
  arguments = each("--size 4", "--size 17", "--pieces 1", "--pieces 4", "--hole maybe", "--seed x")
  with_tool(() => {
    refused = run_command(each("", "--seed 1 ") + arguments)
    expect refused.exit_code == 2 and refused.stdout == ""
    expect refused.stderr.contains(arguments.cut(' ').0)
  })
}

test "says when it can't save" with scenarios {
  with_tool(() => {
    refused = run_command("--seed 4 --size 5 -o missing/cape.svg")
    expect refused.exit_code == 1 and refused.stdout == ""
    expect refused.stderr.contains("missing/cape.svg")
  })
}

const no_options = Options {
  seed: none,
  pieces: none,
  hole: none,
  stripes: none,
  sheet: none,
  out: none,
  booklet: none,
  folder: none,
  used: [],
  pick: [],
}

test "seeds alone give every kind of puzzle" {
  orders = List.filled_by(200, seed => order_for(no_options, seed))
  expect Set.of(orders.map(order => (order.piece_count, order.has_hole, order.is_striped))).size
    == 8
}

test "an option overrides the seed, and changes nothing else" (seed: Int) {
  open = order_for(no_options, seed)
  expect order_for(Options { ..no_options, pieces: 2, hole: :yes }, seed)
    == Order { ..open, piece_count: 2, has_hole: true }
  expect order_for(Options { ..no_options, stripes: :no }, seed)
    == Order { ..open, is_striped: false }
}

fn files_in(folder: Str) -> List<Text> {
  main_host()
    .edit_disk(disk => disk.files.keys().filter(name => name.starts_with("{folder}/")).sorted())
}

fn expect_booklet(arguments: Str, list: Str, page_count: Int, folder: Str = "book") {
  expect run_command(arguments) == CommandResult { stdout: list }
  expect files_in(folder) == List.filled_by(page_count, at => "{folder}/page-0{at + 1}.svg")
}

// A failure prints no list, and leaves the folder as it was.
fn expect_failure(arguments: Str, exit_code: u8, message: Str) {
  before = files_in("book")
  failed = run_command(arguments)
  expect failed.exit_code == exit_code and failed.stdout == "" and failed.stderr.contains(message)
  expect files_in("book") == before
}

test "a booklet of mixed kinds is listed easiest first" with scenarios {
  set_time_limit(120s)
  list = size_six.list([5, 1, 2, 6, 7, 3, 4])
  with_tool(
    () => expect_booklet("--booklet 7 --folder book --seed 1 --size 6", list, page_count: 8)
  )
}

const small_capes = "--folder book --seed 1 --size 5 --pieces 2 --hole no"
const first_six = size_five.list([1, 2, 3, 4, 5, 7])

test "a booklet skips a seed whose cape is taken" with scenarios {
  with_tool(() => expect_booklet("--booklet 6 {small_capes}", first_six, page_count: 7))
}

test "a booklet skips the capes of an earlier list, and one that was typed in" with scenarios {
  used = first_six
    + "\nprinted in May ......../####..../####..../.###.#../..##.#../..#####./..#####.\r\n##/#.\n"
  list = size_five.list([9, 14, 10])
  with_tool(() => {
    write_file("used.txt", used)
    expect_booklet("--booklet 3 {small_capes} --used used.txt", list, page_count: 4)
    expect read_file("used.txt") == used
  })
}

test "a booklet of one puzzle has a page for each section" with scenarios {
  set_time_limit(120s)
  options = "--seed 3 --size 12 --pieces 3 --hole yes --stripes yes"
  list = "1 {options} "
    + ".##............./.###............/.###############/.###############/"
    + ".###############/#########.######/################/###############./"
    + ".############.../.############.../.############.../.############...\n"
  with_tool(() => expect_booklet("--booklet 1 --folder book {options}", list, page_count: 3))
}

test "with no seed, each run makes a new booklet" with scenarios {
  with_tool(() => {
    one = run_command("--booklet 1 --size 5 --pieces 2 --folder years/one")
    other = run_command("--booklet 1 --size 5 --pieces 2 --folder years/other")
    expect one.exit_code == 0 and other.exit_code == 0 and one.stdout != other.stdout
  })
}

test "a booklet that can't be filled says how many puzzles were found" with scenarios {
  set_time_limit(120s)
  with_tool(() => {
    expect_failure(
      "--booklet 11 --folder book --seed 1 --size 5 --pieces 2 --hole yes --stripes yes",
      1,
      "found 10 ",
    )
    expect_failure(
      "--booklet 2 --folder book --seed 9223372036854775807 --size 5",
      1,
      "found 1 of the puzzles, and then the seeds ran out",
    )
  })
}

test "a list of used capes has to be there, and well formed" with scenarios {
  arguments = "--booklet 2 --folder book --seed 1 --size 5 --used used.txt"
  with_tool(() => {
    expect_failure(arguments, 1, "used.txt")
    write_file("used.txt", "##/#.\n\n###/##\n")
    expect_failure(arguments, 1, "line 3 ")
  })
}

test "a folder that holds anything, or a file in its place, is left alone" with scenarios {
  path = each("book/page-09.svg", "book/page-01.svg", "book/.hidden", "book/old/notes", "book")
  with_tool(() => {
    write_file(path, "an old key\n")
    expect_failure("--booklet 2 --folder book --seed 1 --size 5", 1, "book")
    expect read_file(path) == "an old key\n"
  })
}

test "refuses a booklet's options where they don't belong" with scenarios {
  with_tool(() => {
    expect_failure("--booklet 2 --folder book --seed 1 --sheet both", 2, "with --sheet")
    expect_failure("--booklet 2 --folder book -o cape.svg", 2, "with --out")
    expect_failure("--booklet 2", 2, "needs --folder")
    expect_failure("--folder book", 2, "--folder needs")
    expect_failure("--used used.txt", 2, "--used needs")
    expect_failure("--booklet 0 --folder book", 2, "--booklet")
    expect_failure("--booklet 61 --folder book", 2, "--booklet")
  })
}

test "no list is printed if the disk fills up partway" with scenarios {
  with_tool(() => {
    main_host().edit_disk(disk => { disk.free_bytes = 15_000 })
    failed = run_command("--booklet 2 {small_capes}")
    expect failed.exit_code == 1 and failed.stdout == "" and failed.stderr.contains("page-02.svg")
  })
}

test "two booklets that race for one folder never mix" with scenarios {
  set_time_limit(120s)
  with_tool(
    () => check_concurrent(
      "--booklet 3 {small_capes}",
      "--booklet 1 --folder book --seed 9 --size 5 --pieces 2",
    )
  )
}

test "picks are listed among the rest, easiest first" with scenarios {
  set_time_limit(120s)
  list = size_six.list([17, 1, 40, 2, 203, 3])
  with_tool(
    () => expect_booklet(
      "--booklet 6 --folder book --seed 1 --size 6 --pick 40,17,203",
      list,
      page_count: 7,
    )
  )
}

test "picks alone can fill a booklet, whatever the seed" with scenarios {
  set_time_limit(120s)
  list = size_eight.list([17, 40, 203])
  with_tool(() => expect_booklet("--booklet 3 --folder book --pick 203,17,40", list, page_count: 4))
}

test "the places that picks leave aren't filled with used capes" with scenarios {
  set_time_limit(120s)
  options = "--seed 1 --size 7 --pieces 3 --hole no --pick 90 --used used.txt"
  used = size_seven.list([2, 1])
  list = size_seven.list([90, 3, 5, 4])
  with_tool(() => {
    write_file("used.txt", used)
    expect_booklet("--booklet 4 --folder book {options}", list, page_count: 4)
  })
}

test "a pick follows the booklet's options, and may be negative" with scenarios {
  set_time_limit(120s)
  options = "--seed 1 --size 8 --pieces 2 --hole yes --stripes yes --pick 500,-3"
  list = size_eight.list([-3, 1, 500])
  with_tool(() => expect_booklet("--booklet 3 --folder book {options}", list, page_count: 4))
}

test "the last seed can fill the place that a pick leaves" with scenarios {
  set_time_limit(120s)
  options = "--seed 9223372036854775807 --size 5 --pick 12"
  list = size_five.list([12, 9223372036854775807])
  with_tool(() => expect_booklet("--booklet 2 --folder book {options}", list, page_count: 3))
}

test "picks may come in any order, and more than once" with scenarios {
  picked = each("7,5,4,3,2,1", "4,4,+4", "1,2,3,4,5,7,1")
  with_tool(
    () => expect_booklet("--booklet 6 {small_capes} --pick {picked}", first_six, page_count: 7)
  )
}

test "a second --pick adds to the first" with scenarios {
  options = "--booklet 3 --seed 1 --size 5 --pieces 2"
  with_tool(() => {
    joined = run_command("{options} --folder one --pick -3,40,17")
    expect joined.exit_code == 0
    expect run_command("{options} --folder other --pick 17 --pick -3,40") == joined
  })
}

test "a seed that two --picks name takes one place" with scenarios {
  list = size_five.list([9, -3])
  with_tool(
    () => expect_booklet("--booklet 2 {small_capes} --pick 9 --pick 9,-3", list, page_count: 3)
  )
}

test "a pick displaces an earlier seed with its cape, in a folder whose parent is new"
    with scenarios {
  options = "--folder years/spring --seed 1 --size 5 --pieces 2 --hole no --pick 6"
  list = size_five.list([2, 3, 4, 6, 5, 7])
  with_tool(
    () => expect_booklet("--booklet 6 {options}", list, page_count: 7, folder: "years/spring")
  )
}

test "a pick that would repeat a cape is named, and no booklet is made" with scenarios {
  picked = each("1,2,6", "6,2,1")
  arguments = "--booklet 4 {small_capes} --pick {picked}"
  with_tool(() => {
    expect_failure(arguments, 1, "picked seeds 1 and 6 give the same cape")
    write_file("used.txt", first_six)
    expect_failure("{arguments} --used used.txt", 1, "picked seed 1 gives one of the used capes")
  })
}

test "refuses picks with no booklet, too many picks, and a list that isn't seeds" with scenarios {
  with_tool(() => {
    expect_failure("--seed 1 --pick 4", 2, "--pick needs --booklet")
    expect_failure("--booklet 2 --folder book --size 6 --pick 40,17,203", 2, "more seeds than")
    expect_failure("--booklet 5 --folder book --size 6 --pick 40,,17", 2, "joined by commas")
    expect_failure("--booklet 5 --folder book --size 6 --pick=", 2, "joined by commas")
  })
}

test "the help describes --pick" with scenarios {
  with_tool(() => { expect run_command("--help").stdout.contains("--pick SEEDS") })
}

const spring = size_six.list([1, 2, 3])
const summer = size_six.list([5, 6, 4])
const mixed_capes = "--folder book --seed 1 --size 6"

test "a second --used adds to the first, and each file is read on its own" with scenarios {
  set_time_limit(120s)
  autumn = size_six.list([8, 9, 7])
  with_tool(() => {
    write_file("spring.txt", spring.trim_end())
    write_file("summer.txt", "\u{feff}{summer}")
    arguments = "--booklet 3 {mixed_capes} --used spring.txt --used summer.txt"
    expect_booklet(arguments, autumn, page_count: 4)
  })
}

test "a pick is refused if its cape is in an earlier --used file" with scenarios {
  with_tool(() => {
    write_file("spring.txt", size_six.list([17]))
    write_file("summer.txt", summer)
    arguments = "--booklet 2 {mixed_capes} --pick 17 --used spring.txt --used summer.txt"
    expect_failure(arguments, 1, "picked seed 17 gives one of the used capes")
  })
}

test "the first --used file that's unreadable or has a bad line is named" with scenarios {
  (files, message) = each(
    ("lost.txt summer.txt", "lost.txt"),
    ("lost.txt torn.txt", "lost.txt"),
    ("torn.txt lost.txt", "line 2 of torn.txt"),
    ("torn.txt blotted.txt", "line 2 of torn.txt"),
    ("summer.txt blotted.txt torn.txt", "line 3 of blotted.txt"),
  )

  options = files.words().map(file => "--used {file}").join(" ")
  with_tool(() => {
    write_file("summer.txt", summer)
    write_file("torn.txt", "##/#.\n##/#\n")
    write_file("blotted.txt", "\n\n##/#x\n")
    expect_failure("--booklet 2 {mixed_capes} {options}", 1, message)
  })
}

// A file with some of the first three small capes.
data UsedFile { has_cape: [Bool; 3], has_byte_order_mark: Bool, has_final_newline: Bool }
type UsedFiles = List<UsedFile> where it.size <= 4

fn UsedFile.contents(self) -> Text {
  lines = [0, 1, 2].filter(at => @has_cape[at]).map(at => first_six.lines()[at])
  start = if @has_byte_order_mark { "\u{feff}" } else { "" }
  end = if @has_final_newline { "\n" } else { "" }
  "{start}{lines.join("\n")}{end}"
}

test "a booklet has the first cape that's in no --used file" (files: UsedFiles) with scenarios {
  set_time_limit(120s)
  first_new = [1, 2, 3].first_where(seed => not files.any(file => file.has_cape[seed - 1])) else 4
  with_tool(() => {
    var arguments = "--booklet 1 {small_capes}"
    for at, file in files {
      write_file("used-{at}.txt", file.contents())
      arguments += " --used used-{at}.txt"
    }

    expect_booklet(arguments, size_five.list([first_new]), page_count: 3)
  })
}

test "the lines of a --used file may end in CR alone, and have notes" with scenarios {
  set_time_limit(120s)
  used = spring
    .replace("\n", "\r")
    .replace("2 --seed 2 --size 6 --pieces 3 --hole yes --stripes no", "issue #3 of 5/2026")
  with_tool(() => {
    write_file("used.txt", used)
    expect_booklet("--booklet 3 {mixed_capes} --used used.txt", summer, page_count: 4)
  })
}

test "a --used list that's pasted onto another's last line is refused" with scenarios {
  with_tool(() => {
    write_file("other.txt", "##/#.\n")
    write_file("joined.txt", "{spring.trim_end()}{summer}")
    expect_failure(
      "--booklet 3 {mixed_capes} --used other.txt --used joined.txt",
      1,
      "line 3 of joined.txt: each line takes one cape, at its end",
    )
  })
}

test "two capes on one line of a --used file are refused" with scenarios {
  capes = "{size_six.cape(1)} {size_six.cape(2)}"
  with_tool(() => {
    write_file("used.txt", "\r\n\r\n\r\n\r\r\r{capes}\n")
    expect_failure(
      "--booklet 3 {mixed_capes} --used used.txt",
      1,
      "line 7 of used.txt: each line takes one cape, at its end",
    )
  })
}

test "a booklet gets past more than 200 seeds whose capes were used" with scenarios {
  set_time_limit(120s)
  used = size_five.list([
    9, 73, 22, 39, 60, 72, 1, 2, 3, 4, 14, 44, 99, 118, 144, 151, 5, 8, 10, 7, 83, 139,
  ])
  list = size_five.list([268, 222])
  with_tool(() => {
    write_file("used.txt", used)
    expect_booklet("--booklet 2 {small_capes} --stripes no --used used.txt", list, page_count: 3)
  })
}

test "a booklet still gives up once all the capes are used" with scenarios {
  set_time_limit(120s)
  options = "--seed 1 --size 5 --pieces 2 --hole yes --stripes yes --used used.txt"
  used = holed_and_striped.list([2, 4, 168, 32, 197, 6, 60, 1, 13, 117])
  with_tool(() => {
    write_file("used.txt", used)
    expect_failure(
      "--booklet 1 --folder book {options}",
      1,
      "found 0 of the puzzles, and then 200 seeds in a row gave no new cape",
    )
  })
}
