#!/bin/sh
# Runs the built program, $PROGRAM, on a very large sprite and at the largest scale.
set -eu

# A checkerboard is the worst case, since every grid point inside it is a crossing.
awk 'BEGIN {
  print "palette:\n. white\nk black\npixels:"
  for (y = 0; y < 200; y++) {
    for (x = 0; x < 200; x++) printf "%s", (x + y) % 2 ? "k" : "."
    print ""
  }
}' > board.txt

"$PROGRAM" board.txt -o board.svg -d calls.svg
test "$(tail -n 1 board.svg)" = '</svg>'
grep -q '>link 100,100 none<' calls.svg

"$PROGRAM" board.txt -s 8 -o board.ppm 2> err
test "$(wc -c < board.ppm)" -eq $((17 + 3 * 1600 * 1600))

printf 'palette:\n. white clear\nk black\npixels:\nk\n' > dot.txt
size=$("$PROGRAM" dot.txt -s 10000 --format ppm | wc -c)
test "$size" -eq $((19 + 3 * 10000 * 10000))
