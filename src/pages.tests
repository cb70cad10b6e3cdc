import ./samples

// Lists the heading, the titles and the page number.
fn signposts(page: Str) -> Text {
  texts = page.split('>').map(part => part.cut('<').0.trim())
  texts
    .filter(text => ["Puzzle", "Hint", "Key", "Page"].any(word => text.starts_with(word)))
    .join(", ")
}

test "puzzles come two to a page, then hints and keys four, and each section starts a page" {
  expect draw(List.filled(5, samples.hook())).map(page => signposts(page)) == [
    "Puzzles, Puzzle 1, Puzzle 2, Page 1",
    "Puzzles, Puzzle 3, Puzzle 4, Page 2",
    "Puzzles, Puzzle 5, Page 3",
    "Hints, Hint 1, Hint 2, Hint 3, Hint 4, Page 4",
    "Hints, Hint 5, Page 5",
    "Keys, Key 1, Key 2, Key 3, Key 4, Page 6",
    "Keys, Key 5, Page 7",
  ]
}

test "a puzzle gives nothing away, and only a key shows the pieces" {
  pages = draw([samples.hook()])
  expect pages.map(page => page.contains("into just three pieces")) == [true, false, false]
  expect pages.map(page => page.contains("Piece A")) == [false, true, true]
  expect pages.map(page => page.contains(`class="piece"`)) == [false, false, true]
  expect pages.all(page => page.contains(`width="210mm" height="297mm"`))
}
