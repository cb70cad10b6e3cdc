import ./samples

test "each sheet has just what it's named for" {
  sheet = each(Sheet.all)
  svg = draw(sheet, samples.hook(), "No. 1 & only")
  expect svg.contains("into just three pieces") == (sheet != :key)
  expect svg.contains("Piece A") == (sheet != :puzzle)
  expect svg.contains(`class="piece"`) == (sheet != :puzzle)
  expect svg.contains("No. 1 &amp; only")
}

test "the riddle speaks of stripes only if there are some" {
  expect draw(:puzzle, samples.striped_sash(), "").contains("The stripes must line up.")
  expect not draw(:puzzle, samples.hook(), "").contains("stripe")
}

test "the key says how to turn a piece of the cape to make the square" {
  svg = draw(:key, samples.hook(), "")
  expect svg.contains("Piece A has 3 cells, and stays the same way up.")
  expect svg.contains("Piece C has 3 cells, and takes a quarter turn counterclockwise.")
}
