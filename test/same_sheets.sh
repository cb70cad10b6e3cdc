#!/bin/sh
# Single sheets stay byte for byte as they were before there were booklets.
set -e

check() {
  sum=$("$PROGRAM" $1 | cksum)
  [ "$sum" = "$2" ] || { echo "the sheet for $1 has changed"; exit 1; }
}

check "--seed 4 --size 5" "4128825590 11044"
check "--seed 6 --size 6 --sheet puzzle" "446855304 6395"
check "--seed 6 --size 6 --sheet key" "2992586960 7845"
check "--seed 3 --size 16 --pieces 2 --sheet both" "2142216495 69887"
check "--seed 2 --size 5 --pieces 3 --hole yes --stripes yes --sheet puzzle" "738823480 4969"
check "--seed 2 --size 5 --pieces 3 --hole yes --stripes yes --sheet key" "4149009272 6432"
