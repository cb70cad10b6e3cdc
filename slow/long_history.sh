#!/bin/sh
# Five full booklets from one seed, each added to one file of used capes, list 300 different capes.
# It takes a few minutes. Set PROGRAM to the built program.
set -e
desk=$(mktemp -d ./desk.XXXXXX)
trap 'rm -r "$desk"' EXIT

: > "$desk/all.txt"
for issue in 1 2 3 4 5; do
  "$PROGRAM" --booklet 60 --seed 1 --folder "$desk/$issue" --used "$desk/all.txt" >> "$desk/all.txt"
done

capes=$(awk '{ print $NF }' "$desk/all.txt" | sort -u | wc -l)
[ "$capes" -eq 300 ] || { echo "the booklets have $capes different capes"; exit 1; }
