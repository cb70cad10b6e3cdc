// What the tests of booklets expect of a run, and the booklet that most of them start from.
import server/scenarios { CommandResult, main_host, run_command }
import ./listings { size_five }

// These puzzles are quick to make. Seed 6 has seed 1's cape, so the first six skip it.
pub const small_capes = "--folder book --seed 1 --size 5 --pieces 2 --hole no"
pub const first_six = size_five.list([1, 2, 3, 4, 5, 7])

fn files_in(folder: Str) -> List<Text> {
  main_host()
    .edit_disk(disk => disk.files.keys().filter(name => name.starts_with("{folder}/")).sorted())
}

pub fn expect_booklet(arguments: Str, list: Str, page_count: Int, folder: Str = "book") {
  expect run_command(arguments) == CommandResult { stdout: list }
  expect files_in(folder) == List.filled_by(page_count, at => "{folder}/page-0{at + 1}.svg")
}

// A failure prints no list, and leaves the folder as it was.
pub fn expect_failure(arguments: Str, exit_code: u8, message: Str) {
  before = files_in("book")
  failed = run_command(arguments)
  expect failed.exit_code == exit_code and failed.stdout == "" and failed.stderr.contains(message)
  expect files_in("book") == before
}
