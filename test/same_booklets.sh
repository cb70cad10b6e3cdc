#!/bin/sh
# Without --pick, a booklet's list and pages stay byte for byte as they were before there were picks.
set -e
desk=$(mktemp -d ./desk.XXXXXX)
trap 'rm -r "$desk"' EXIT

check() {
  sum=$({ "$PROGRAM" $1 --folder "$desk/book" && cat "$desk"/book/*; } | cksum)
  [ "$sum" = "$2" ] || { echo "the booklet for $1 has changed"; exit 1; }
  rm -r "$desk/book"
}

check "--booklet 5 --seed -2 --size 6" "60774407 101447"
check "--booklet 9 --seed 1 --size 5 --pieces 2 --hole no" "2518928524 137898"
