#!/bin/sh
# Tests the output and exit codes of the built program, $PROGRAM. It runs in an empty folder.
set -eu

# Runs a command, saves what it prints in the files out and err, and checks its exit code.
expect_exit() {
  expected_code=$1
  shift
  code=0
  "$@" > out 2> err || code=$?
  if [ "$code" != "$expected_code" ]; then
    echo "$*: expected exit code $expected_code, but got $code: $(cat err)"
    exit 1
  fi
}

expect_text() {
  grep -qF -- "$2" "$1" || { echo "expected '$2' in $1, but got: $(cat "$1")"; exit 1; }
}

printf 'palette:\n. white\nk black\npixels:\nk.\n.k\n' > cross.txt
expect_exit 0 "$PROGRAM" cross.txt
expect_text out '<svg'

# The sprite is safe under any of its names.
cp cross.txt kept.txt
ln -s cross.txt soft.svg
ln cross.txt hard.svg
ln -s . here
for name in soft.svg hard.svg here/cross.txt "$PWD/cross.txt"; do
  for option in --out --diagram; do
    expect_exit 2 "$PROGRAM" cross.txt "$option" "$name"
    expect_text err "$option would overwrite the sprite"
    expect_exit 2 "$PROGRAM" "$name" "$option" cross.txt
    expect_text err "$option would overwrite the sprite"
  done
done
cmp cross.txt kept.txt

# So are a banner and its sprites, which may be outside its folder, or be links.
mkdir art
ln -s ../cross.txt art/linked.txt
for sprite in ../cross.txt linked.txt "$PWD/cross.txt"; do
  printf 'banner:\nsize 2 1 in\nrows:\n%s, ../hard.svg\n' "$sprite" > art/team.txt
  expect_exit 0 "$PROGRAM" art/team.txt
  expect_text out "width='2in' height='1in'"
  test "$(grep -c 'close call' err)" -eq 1
  for name in soft.svg hard.svg here/cross.txt "$PWD/cross.txt"; do
    expect_exit 2 "$PROGRAM" art/team.txt --format svg --out "$name"
    expect_text err "--out would overwrite the sprite"
  done
done
cmp cross.txt kept.txt

ln -s art/team.txt soft-team.svg
ln art/team.txt hard-team.svg
for name in soft-team.svg hard-team.svg; do
  expect_exit 2 "$PROGRAM" art/team.txt --out "$name"
  expect_text err "--out would overwrite the banner"
done
expect_text art/team.txt banner:

# A file that the run doesn't read is safe too, even through a link.
ln -s kept.txt shortcut
for name in kept.txt shortcut; do
  expect_exit 2 "$PROGRAM" --diagram "$name" cross.txt
  expect_text err "won't overwrite $name"
  test ! -s out
done
cmp cross.txt kept.txt

# Pipes and devices need no picture's name, even a stream that's being added to a file.
expect_exit 0 "$PROGRAM" cross.txt --diagram /dev/null
mkfifo pipe
timeout 20 cat pipe > piped &
expect_exit 0 "$PROGRAM" cross.txt --diagram pipe
wait
expect_text piped '<svg'

echo first > log
"$PROGRAM" cross.txt -o cross.svg --diagram /dev/stdout >> log
"$PROGRAM" cross.txt -o cross.svg --diagram /dev/stderr 2>> log
expect_text log first
test "$(grep -c '<svg' log)" -eq 2

expect_exit 2 "$PROGRAM" missing
expect_text err 'no such file or folder'

expect_exit 0 "$PROGRAM" --help
expect_text out usage
