#!/bin/sh
# Every seed keeps its puzzle, since editors keep their seeds. So these sheets and booklets have to
# stay the same, byte for byte.
set -e
desk=$(mktemp -d ./desk.XXXXXX)
trap 'rm -r "$desk"' EXIT

sheet() {
  "$PROGRAM" $1
}

# Prints the list, and then the pages.
booklet() {
  "$PROGRAM" $1 --folder "$desk/book" && cat "$desk"/book/* && rm -r "$desk/book"
}

# Takes one of those two, its options, and the checksum and size of what it should print.
check() {
  sum=$("$1" "$2" | cksum)
  [ "$sum" = "$3" ] || { echo "the $1 for $2 has changed"; exit 1; }
}

check sheet "--seed 4 --size 5" "4128825590 11044"
check sheet "--seed 6 --size 6 --sheet puzzle" "446855304 6395"
check sheet "--seed 6 --size 6 --sheet key" "2992586960 7845"
check sheet "--seed 3 --size 16 --pieces 2 --sheet both" "2142216495 69887"
check sheet "--seed 2 --size 5 --pieces 3 --hole yes --stripes yes --sheet puzzle" "738823480 4969"
check sheet "--seed 2 --size 5 --pieces 3 --hole yes --stripes yes --sheet key" "4149009272 6432"

check booklet "--booklet 5 --seed -2 --size 6" "60774407 101447"
check booklet "--booklet 9 --seed 1 --size 5 --pieces 2 --hole no" "2518928524 137898"
