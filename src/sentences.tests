import ./samples

test "a hint says how each piece turns, and not how large it is" {
  expect hint(samples.hook()) == [
    "Piece A stays the same way up.",
    "Piece B stays the same way up.",
    "Piece C takes a quarter turn counterclockwise.",
    "Each letter marks the same cell of its piece in both shapes.",
  ]
}
