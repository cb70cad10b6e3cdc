# Cut the Cape, Make a Square

Makes puzzles in which an odd remnant of cloth has to be cut along its grid into two or three pieces
that make a square.
