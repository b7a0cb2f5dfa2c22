#!/bin/sh
# Tests the output and exit codes of the built program, $PROGRAM. It runs in an empty folder.
set -eu

# Runs a command, saves what it prints in the files out and err, and checks its exit code.
expect_exit() {
  expected_code=$1
  shift
  code=0
  "$@" > out 2> err || code=$?
  if [ "$code" != "$expected_code" ]; then
    echo "$*: expected exit code $expected_code, but got $code: $(cat err)"
    exit 1
  fi
}

expect_text() {
  grep -qF -- "$2" "$1" || { echo "expected '$2' in $1, but got: $(cat "$1")"; exit 1; }
}

examples=$(dirname "$0")/../examples

echo '<session><event><Position>5</Position></event></session>' > good.xml
expect_exit 0 "$PROGRAM" -d "$examples/shutter.xml" good.xml

echo '<session><event><Position>7</Position></event></session>' > bad.xml
expect_exit 1 "$PROGRAM" -d "$examples/shutter.xml" bad.xml
expect_text out "Position=7 isn't a whole number of steps of 5 from 0"

# README.md's examples print just what it says.
cp -R "$examples" examples
sed -n '/^\$ cat/,/^<\/session>/p' "$examples/../README.md" | sed 1d | diff - examples/refused.xml
expect_exit 1 "$PROGRAM" -d examples/thermostat.xml examples/morning.xml examples/refused.xml
sed -n '/^\$ tmp.*thermostat/,/^Sessions:/p' "$examples/../README.md" | sed 1d | diff - out
expect_exit 1 "$PROGRAM" -d examples/roller.xml examples/turning.xml
sed -n '/^\$ tmp.*roller/,/^Sessions:/p' "$examples/../README.md" | sed 1d | diff - out

expect_exit 2 "$PROGRAM" -d missing good.xml
expect_text err 'no such file or folder'

expect_exit 0 "$PROGRAM" --help
expect_text out usage
