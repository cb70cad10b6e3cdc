// Runs the command with --pick, alone and then beside --used.
import server/scenarios { run_command, write_file }
import ../main { with_tool }
import ./helpers { expect_booklet, expect_failure, first_six, small_capes }
import ./listings { size_eight, size_five, size_seven, size_six }

test "picks are listed among the rest, easiest first" with scenarios {
  set_time_limit(120s)
  list = size_six.list([17, 1, 40, 2, 203, 3])
  with_tool(
    () => expect_booklet(
      "--booklet 6 --folder book --seed 1 --size 6 --pick 40,17,203",
      list,
      page_count: 7,
    )
  )
}

test "picks alone can fill a booklet, whatever the seed" with scenarios {
  set_time_limit(120s)
  list = size_eight.list([17, 40, 203])
  with_tool(() => expect_booklet("--booklet 3 --folder book --pick 203,17,40", list, page_count: 4))
}

test "a pick follows the booklet's options, and may be negative" with scenarios {
  set_time_limit(120s)
  options = "--seed 1 --size 8 --pieces 2 --hole yes --stripes yes --pick 500,-3"
  list = size_eight.list([-3, 1, 500])
  with_tool(() => expect_booklet("--booklet 3 --folder book {options}", list, page_count: 4))
}

test "a pick displaces an earlier seed with its cape, in a folder whose parent is new"
    with scenarios {
  options = "--folder years/spring --seed 1 --size 5 --pieces 2 --hole no --pick 6"
  list = size_five.list([2, 3, 4, 6, 5, 7])
  with_tool(
    () => expect_booklet("--booklet 6 {options}", list, page_count: 7, folder: "years/spring")
  )
}

test "the last seed can fill the place that a pick leaves" with scenarios {
  set_time_limit(120s)
  options = "--seed 9223372036854775807 --size 5 --pick 12"
  list = size_five.list([12, 9223372036854775807])
  with_tool(() => expect_booklet("--booklet 2 --folder book {options}", list, page_count: 3))
}

test "picks may come in any order, and more than once" with scenarios {
  picked = each("7,5,4,3,2,1", "4,4,+4", "1,2,3,4,5,7,1")
  with_tool(
    () => expect_booklet("--booklet 6 {small_capes} --pick {picked}", first_six, page_count: 7)
  )
}

test "a second --pick adds to the first" with scenarios {
  options = "--booklet 3 --seed 1 --size 5 --pieces 2"
  with_tool(() => {
    joined = run_command("{options} --folder one --pick -3,40,17")
    expect joined.exit_code == 0
    expect run_command("{options} --folder other --pick 17 --pick -3,40") == joined
  })
}

test "a seed that two --picks name takes one place" with scenarios {
  list = size_five.list([9, -3])
  with_tool(
    () => expect_booklet("--booklet 2 {small_capes} --pick 9 --pick 9,-3", list, page_count: 3)
  )
}

test "refuses picks with no booklet, too many picks, and a list that isn't seeds" with scenarios {
  with_tool(() => {
    expect_failure("--seed 1 --pick 4", 2, "--pick needs --booklet")
    expect_failure("--booklet 2 --folder book --size 6 --pick 40,17,203", 2, "more seeds than")
    expect_failure("--booklet 5 --folder book --size 6 --pick 40,,17", 2, "joined by commas")
    expect_failure("--booklet 5 --folder book --size 6 --pick=", 2, "joined by commas")
  })
}

test "the help describes --pick" with scenarios {
  with_tool(() => { expect run_command("--help").stdout.contains("--pick SEEDS") })
}

test "the places that picks leave aren't filled with used capes" with scenarios {
  set_time_limit(120s)
  options = "--seed 1 --size 7 --pieces 3 --hole no --pick 90 --used used.txt"
  used = size_seven.list([2, 1])
  list = size_seven.list([90, 3, 5, 4])
  with_tool(() => {
    write_file("used.txt", used)
    expect_booklet("--booklet 4 --folder book {options}", list, page_count: 4)
  })
}

test "a pick that would repeat a cape is named, and no booklet is made" with scenarios {
  picked = each("1,2,6", "6,2,1")
  arguments = "--booklet 4 {small_capes} --pick {picked}"
  with_tool(() => {
    expect_failure(arguments, 1, "picked seeds 1 and 6 give the same cape")
    write_file("used.txt", first_six)
    expect_failure("{arguments} --used used.txt", 1, "picked seed 1 gives one of the used capes")
  })
}

test "a pick is refused if its cape is in an earlier --used file" with scenarios {
  with_tool(() => {
    write_file("spring.txt", size_six.list([17]))
    write_file("summer.txt", size_six.list([5, 6, 4]))
    arguments =
      "--booklet 2 --folder book --seed 1 --size 6 --pick 17 --used spring.txt --used summer.txt"
    expect_failure(arguments, 1, "picked seed 17 gives one of the used capes")
  })
}
