#!/bin/sh
# Runs README.md's sh blocks as they're shown, on the built program, $PROGRAM.
set -eu

project=$(dirname "$0")/..
mkdir tmp
ln -s "$PROGRAM" tmp/main
ln -s "$project/examples" examples
awk '/^```/ { is_shown = ($0 == "```sh"); next } is_shown' "$project/README.md" > shown.sh
sh -eu shown.sh

# Each step makes what README.md says that it does.
grep -q '>corner 2.5,5 sharp<' tmp/calls.svg
grep -q '>corner 2.5,5 round<' tmp/calls.svg
test "$(grep -c "font-family='monospace'" tmp/calls.svg)" -eq 2
grep -q 'corner 2.5,5 round' tmp/heart.txt
grep -q "width='1000'" tmp/heart.svg
grep -q "width='200cm' height='80cm'" tmp/banner.svg
