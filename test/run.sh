#!/bin/sh
# Tests the output and exit codes of the built program, $PROGRAM. It runs in an empty folder.
set -eu

# Runs a command, saves what it prints in the files out and err, and checks its exit code.
expect_exit() {
  expected_code=$1
  shift
  code=0
  "$@" > out 2> err || code=$?
  if [ "$code" != "$expected_code" ]; then
    echo "$*: expected exit code $expected_code, but got $code: $(cat err)"
    exit 1
  fi
}

expect_text() {
  grep -qF -- "$2" "$1" || { echo "expected '$2' in $1, but got: $(cat "$1")"; exit 1; }
}

printf 'milk\neggs\n' > list
expect_exit 0 "$PROGRAM" list -o saved.svg
expect_exit 0 "$PROGRAM" < list
expect_text out eggs
cmp saved.svg out

# However the list is given, and whatever it's called, it's never saved over.
cp list original
ln -s list soft
ln list hard
names="list ./list soft hard"
for given in $names; do
  for operand in "$given" '' - /dev/stdin; do
    for saved in $names; do
      expect_exit 2 "$PROGRAM" $operand -o "$saved" < "$given"
      expect_text err 'would overwrite the list'
      cmp "$saved" original
    done

    cp original twin
    expect_exit 2 "$PROGRAM" $operand -o twin < "$given"
    expect_text err twin
    cmp twin original

    echo '<svg/>' > twin
    expect_exit 0 "$PROGRAM" $operand -o twin < "$given"
    cmp twin saved.svg
  done

  cat list | expect_exit 2 "$PROGRAM" -o "$given"
  expect_text err "$given"
  cmp list original
done

# Standard input isn't the list when a file is named.
expect_exit 0 "$PROGRAM" list -o twin < twin

# A link is judged by what it leads to, even if that's nothing yet.
ln -s target link
expect_exit 0 "$PROGRAM" list -o link
for contents in '' '<svg/>'; do
  printf '%s' "$contents" > target
  expect_exit 0 "$PROGRAM" list -o link
  test -L link
  cmp target saved.svg
done

# Devices and pipes are written without being read.
expect_exit 0 "$PROGRAM" list -o /dev/null
for printed in - /dev/stdout; do
  expect_exit 0 "$PROGRAM" list -o "$printed"
  cmp out saved.svg
  "$PROGRAM" list -o "$printed" | cmp - saved.svg
done

mkfifo pipe
timeout 60 cmp pipe saved.svg &
expect_exit 0 "$PROGRAM" list -o pipe
wait $!

mkdir folder
expect_exit 3 "$PROGRAM" list -o folder

expect_exit 2 "$PROGRAM" missing
expect_text err 'no such file or folder'

expect_exit 0 "$PROGRAM" --help
expect_text out usage
