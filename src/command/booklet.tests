// Runs the command with --booklet, and no picks or used capes.
import server/scenarios { check_concurrent, main_host, read_file, run_command, write_file }
import ../main { with_tool }
import ./helpers { expect_booklet, expect_failure, first_six, small_capes }
import ./listings { size_six }

test "a booklet of one puzzle has a page for each section" with scenarios {
  set_time_limit(120s)
  options = "--seed 3 --size 12 --pieces 3 --hole yes --stripes yes"
  list = "1 {options} "
    + ".##............./.###............/.###############/.###############/"
    + ".###############/#########.######/################/###############./"
    + ".############.../.############.../.############.../.############...\n"
  with_tool(() => expect_booklet("--booklet 1 --folder book {options}", list, page_count: 3))
}

test "a booklet of mixed kinds is listed easiest first" with scenarios {
  set_time_limit(120s)
  list = size_six.list([5, 1, 2, 6, 7, 3, 4])
  with_tool(
    () => expect_booklet("--booklet 7 --folder book --seed 1 --size 6", list, page_count: 8)
  )
}

test "a booklet skips a seed whose cape is taken" with scenarios {
  with_tool(() => expect_booklet("--booklet 6 {small_capes}", first_six, page_count: 7))
}

test "with no seed, each run makes a new booklet" with scenarios {
  with_tool(() => {
    one = run_command("--booklet 1 --size 5 --pieces 2 --folder years/one")
    other = run_command("--booklet 1 --size 5 --pieces 2 --folder years/other")
    expect one.exit_code == 0 and other.exit_code == 0 and one.stdout != other.stdout
  })
}

test "a booklet that can't be filled says how many puzzles were found" with scenarios {
  set_time_limit(120s)
  with_tool(() => {
    expect_failure(
      "--booklet 11 --folder book --seed 1 --size 5 --pieces 2 --hole yes --stripes yes",
      1,
      "found 10 ",
    )
    expect_failure(
      "--booklet 2 --folder book --seed 9223372036854775807 --size 5",
      1,
      "found 1 of the puzzles, and then the seeds ran out",
    )
  })
}

test "a folder that holds anything, or a file in its place, is left alone" with scenarios {
  path = each("book/page-09.svg", "book/page-01.svg", "book/.hidden", "book/old/notes", "book")
  with_tool(() => {
    write_file(path, "an old key\n")
    expect_failure("--booklet 2 --folder book --seed 1 --size 5", 1, "book")
    expect read_file(path) == "an old key\n"
  })
}

test "two booklets that race for one folder never mix" with scenarios {
  set_time_limit(120s)
  with_tool(
    () => check_concurrent(
      "--booklet 3 {small_capes}",
      "--booklet 1 --folder book --seed 9 --size 5 --pieces 2",
    )
  )
}

test "no list is printed if the disk fills up partway" with scenarios {
  with_tool(() => {
    main_host().edit_disk(disk => { disk.free_bytes = 15_000 })
    failed = run_command("--booklet 2 {small_capes}")
    expect failed.exit_code == 1 and failed.stdout == "" and failed.stderr.contains("page-02.svg")
  })
}

test "refuses a booklet's options where they don't belong" with scenarios {
  with_tool(() => {
    expect_failure("--booklet 2 --folder book --seed 1 --sheet both", 2, "with --sheet")
    expect_failure("--booklet 2 --folder book -o cape.svg", 2, "with --out")
    expect_failure("--booklet 2", 2, "needs --folder")
    expect_failure("--folder book", 2, "--folder needs")
    expect_failure("--used used.txt", 2, "--used needs")
    expect_failure("--booklet 0 --folder book", 2, "--booklet")
    expect_failure("--booklet 61 --folder book", 2, "--booklet")
  })
}
