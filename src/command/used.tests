// Runs the command with --used: first on files that are good, and then on files that are refused.
import server/scenarios { read_file, write_file }
import ../main { with_tool }
import ./helpers { expect_booklet, expect_failure, first_six, small_capes }
import ./listings { holed_and_striped, size_five, size_six }

// These options give spring's booklet, and then summer's once spring's capes are used.
const mixed_capes = "--folder book --seed 1 --size 6"
const spring = size_six.list([1, 2, 3])
const summer = size_six.list([5, 6, 4])

test "a booklet skips the capes of an earlier list, and one that was typed in" with scenarios {
  used = first_six
    + "\nprinted in May ......../####..../####..../.###.#../..##.#../..#####./..#####.\r\n##/#.\n"
  list = size_five.list([9, 14, 10])
  with_tool(() => {
    write_file("used.txt", used)
    expect_booklet("--booklet 3 {small_capes} --used used.txt", list, page_count: 4)
    expect read_file("used.txt") == used
  })
}

test "the lines of a --used file may end in CR alone, and have notes" with scenarios {
  set_time_limit(120s)
  used = spring
    .replace("\n", "\r")
    .replace("2 --seed 2 --size 6 --pieces 3 --hole yes --stripes no", "issue #3 of 5/2026")
  with_tool(() => {
    write_file("used.txt", used)
    expect_booklet("--booklet 3 {mixed_capes} --used used.txt", summer, page_count: 4)
  })
}

test "a second --used adds to the first, and each file is read on its own" with scenarios {
  set_time_limit(120s)
  autumn = size_six.list([8, 9, 7])
  with_tool(() => {
    write_file("spring.txt", spring.trim_end())
    write_file("summer.txt", "\u{feff}{summer}")
    arguments = "--booklet 3 {mixed_capes} --used spring.txt --used summer.txt"
    expect_booklet(arguments, autumn, page_count: 4)
  })
}

// A file with some of the first three small capes.
data UsedFile { has_cape: [Bool; 3], has_byte_order_mark: Bool, has_final_newline: Bool }
type UsedFiles = List<UsedFile> where it.size <= 4

fn UsedFile.contents(self) -> Text {
  lines = [0, 1, 2].filter(at => @has_cape[at]).map(at => first_six.lines()[at])
  start = if @has_byte_order_mark { "\u{feff}" } else { "" }
  end = if @has_final_newline { "\n" } else { "" }
  "{start}{lines.join("\n")}{end}"
}

test "a booklet has the first cape that's in no --used file" (files: UsedFiles) with scenarios {
  set_time_limit(120s)
  first_new = [1, 2, 3].first_where(seed => not files.any(file => file.has_cape[seed - 1])) else 4
  with_tool(() => {
    var arguments = "--booklet 1 {small_capes}"
    for at, file in files {
      write_file("used-{at}.txt", file.contents())
      arguments += " --used used-{at}.txt"
    }

    expect_booklet(arguments, size_five.list([first_new]), page_count: 3)
  })
}

test "a booklet gets past more than 200 seeds whose capes were used" with scenarios {
  set_time_limit(120s)
  used = size_five.list([
    9, 73, 22, 39, 60, 72, 1, 2, 3, 4, 14, 44, 99, 118, 144, 151, 5, 8, 10, 7, 83, 139,
  ])
  list = size_five.list([268, 222])
  with_tool(() => {
    write_file("used.txt", used)
    expect_booklet("--booklet 2 {small_capes} --stripes no --used used.txt", list, page_count: 3)
  })
}

test "a booklet still gives up once all the capes are used" with scenarios {
  set_time_limit(120s)
  options = "--seed 1 --size 5 --pieces 2 --hole yes --stripes yes --used used.txt"
  used = holed_and_striped.list([2, 4, 168, 32, 197, 6, 60, 1, 13, 117])
  with_tool(() => {
    write_file("used.txt", used)
    expect_failure(
      "--booklet 1 --folder book {options}",
      1,
      "found 0 of the puzzles, and then 200 seeds in a row gave no new cape",
    )
  })
}

test "a list of used capes has to be there, and well formed" with scenarios {
  arguments = "--booklet 2 --folder book --seed 1 --size 5 --used used.txt"
  with_tool(() => {
    expect_failure(arguments, 1, "used.txt")
    write_file("used.txt", "##/#.\n\n###/##\n")
    expect_failure(arguments, 1, "line 3 ")
  })
}

test "the first --used file that's unreadable or has a bad line is named" with scenarios {
  (files, message) = each(
    ("lost.txt summer.txt", "lost.txt"),
    ("lost.txt torn.txt", "lost.txt"),
    ("torn.txt lost.txt", "line 2 of torn.txt"),
    ("torn.txt blotted.txt", "line 2 of torn.txt"),
    ("summer.txt blotted.txt torn.txt", "line 3 of blotted.txt"),
  )

  options = files.words().map(file => "--used {file}").join(" ")
  with_tool(() => {
    write_file("summer.txt", summer)
    write_file("torn.txt", "##/#.\n##/#\n")
    write_file("blotted.txt", "\n\n##/#x\n")
    expect_failure("--booklet 2 {mixed_capes} {options}", 1, message)
  })
}

test "a --used list that's pasted onto another's last line is refused" with scenarios {
  with_tool(() => {
    write_file("other.txt", "##/#.\n")
    write_file("joined.txt", "{spring.trim_end()}{summer}")
    expect_failure(
      "--booklet 3 {mixed_capes} --used other.txt --used joined.txt",
      1,
      "line 3 of joined.txt: each line takes one cape, at its end",
    )
  })
}

test "two capes on one line of a --used file are refused" with scenarios {
  capes = "{size_six.cape(1)} {size_six.cape(2)}"
  with_tool(() => {
    write_file("used.txt", "\r\n\r\n\r\n\r\r\r{capes}\n")
    expect_failure(
      "--booklet 3 {mixed_capes} --used used.txt",
      1,
      "line 7 of used.txt: each line takes one cape, at its end",
    )
  })
}
