#!/bin/sh
# Runs the built program, $PROGRAM, on the example, and compares all that it prints.
set -eu
here=$(dirname "$0")

# Takes the name of a data file in example/, and the exit code that it should give.
compare() {
  code=0
  "$PROGRAM" "$here/../example/grammar" "$here/../example/$1.csv" > out 2> err || code=$?
  cat out err | diff "$here/expected/$1.txt" -
  [ "$code" = "$2" ] || { echo "$1: expected exit code $2, but got $code"; exit 1; }
}

compare closures 0
compare collections 1
