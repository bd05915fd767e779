#!/bin/sh
# Runs the built program, $PROGRAM, on a very large sprite, at the largest scale, and on large banners.
set -eu

# A checkerboard is the worst case, since every grid point inside it is a crossing.
awk 'BEGIN {
  print "palette:\n. white\nk black\npixels:"
  for (y = 0; y < 200; y++) {
    for (x = 0; x < 200; x++) printf "%s", (x + y) % 2 ? "k" : "."
    print ""
  }
}' > board.txt

"$PROGRAM" board.txt -o board.svg -d calls.svg
test "$(tail -n 1 board.svg)" = '</svg>'
grep -q '>link 100,100 none<' calls.svg

"$PROGRAM" board.txt -s 8 -o board.ppm 2> err
test "$(wc -c < board.ppm)" -eq $((17 + 3 * 1600 * 1600))

printf 'palette:\n. white clear\nk black\npixels:\nk\n' > dot.txt
size=$("$PROGRAM" dot.txt -s 10000 --format ppm | wc -c)
test "$size" -eq $((19 + 3 * 10000 * 10000))

# The widest banner has 2,400,000 dots in a row.
printf 'banner:\nsize 2000 0.02 in\nrows:\ndot.txt, dot.txt mirrored\n' > wide.txt
size=$("$PROGRAM" wide.txt --dpi 1200 --format ppm | wc -c)
test "$size" -eq $((18 + 3 * 2400000 * 24))

# A crowd of 40,000 sprites, on the largest banner.
awk 'BEGIN {
  print "banner:\nsize 2000 2000 in\nrows:"
  for (y = 0; y < 200; y++) {
    for (x = 1; x < 200; x++) printf "dot.txt mirrored, "
    print "dot.txt"
  }
}' > crowd.txt

test "$("$PROGRAM" crowd.txt --dpi 1200 | grep -c '<svg x=')" -eq 40000
size=$("$PROGRAM" crowd.txt --dpi 1 --format ppm | wc -c)
test "$size" -eq $((17 + 3 * 2000 * 2000))

# The largest marks, and marks at each end of the longest row.
printf 'banner:\nsize 2000 2000 in\ngrommets 500 1000 red\nrows:\ndot.txt\n' > marked.txt
"$PROGRAM" marked.txt --dpi 1200 -o marked.svg
grep -q "<circle cx='1800000' cy='1800000' r='600000'" marked.svg

printf 'banner:\nsize 2000 0.04 in\ngrommets .01 .02 #414141\nrows:\ndot.txt\n' > marked.txt
size=$("$PROGRAM" marked.txt --dpi 1200 --format ppm | LC_ALL=C tr -cd A | wc -c)
test "$size" -eq $((4 * 448 * 3))  # A mark that's 24 dots wide has 448 of them, and each is AAA.
