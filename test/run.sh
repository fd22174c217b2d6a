#!/bin/sh
# Tests the output and exit codes of the built program, $PROGRAM. It runs in an empty folder.
set -eu

# Runs a command, saves what it prints in the files out and err, and checks its exit code.
expect_exit() {
  expected_code=$1
  shift
  code=0
  "$@" > out 2> err || code=$?
  if [ "$code" != "$expected_code" ]; then
    echo "$*: expected exit code $expected_code, but got $code: $(cat err)"
    exit 1
  fi
}

expect_text() {
  grep -qF -- "$2" "$1" || { echo "expected '$2' in $1, but got: $(cat "$1")"; exit 1; }
}

examples=$(dirname "$0")/../examples

expect_exit 0 "$PROGRAM" --table "$examples/five-speed.box"
expect_text out '527/147 (3.585 : 1)'

expect_exit 0 "$PROGRAM" "$examples/dual-clutch.box" -o dual.svg
expect_text dual.svg 'Speed R: ratio -1587/143'

printf 'shaft \377\n' > latin.box
expect_exit 1 "$PROGRAM" latin.box -o dual.svg
expect_text err "isn't UTF-8"
expect_text dual.svg 'Speed R: ratio -1587/143'

# However the description arrives, and whatever name --out has for it, it survives.
cp "$examples/five-speed.box" own.box
ln -s own.box soft.box
ln own.box hard.box
for out in own.box "$PWD/own.box" soft.box hard.box; do
  for run in \
    '"$PROGRAM" own.box -o "$1"' \
    '"$PROGRAM" soft.box --table -o "$1"' \
    '"$PROGRAM" /dev/stdin -o "$1" < own.box' \
    '"$PROGRAM" -o "$1" < own.box' \
    'cat own.box | "$PROGRAM" -o "$1"' \
    'cat own.box | "$PROGRAM" /dev/stdin --table -o "$1"'
  do
    expect_exit 2 sh -c "$run" sh "$out"
    expect_text err "would overwrite the gearbox's description"
    cmp "$out" "$examples/five-speed.box"
  done
done

# Any other file is replaced, even one of the same size, and a named pipe is only written.
tr a b < own.box > other.txt
expect_exit 0 "$PROGRAM" --table -o other.txt < own.box
expect_text other.txt '527/147'

mkfifo pipe
timeout 20 cat pipe > piped.txt &
expect_exit 0 "$PROGRAM" --table -o pipe < own.box
wait
cmp piped.txt other.txt

expect_exit 2 "$PROGRAM" missing
expect_text err 'no such file or folder'

expect_exit 0 "$PROGRAM" --help
expect_text out usage
