#!/bin/sh
# Tests the output and exit codes of the built program, $PROGRAM. It runs in an empty folder.
set -eu

# Runs a command, saves what it prints in the files out and err, and checks its exit code.
expect_exit() {
  expected_code=$1
  shift
  code=0
  "$@" > out 2> err || code=$?
  if [ "$code" != "$expected_code" ]; then
    echo "$*: expected exit code $expected_code, but got $code: $(cat err)"
    exit 1
  fi
}

expect_text() {
  grep -qF -- "$2" "$1" || { echo "expected '$2' in $1, but got: $(cat "$1")"; exit 1; }
}

sample=$(dirname "$0")/../sample

expect_exit 0 "$PROGRAM" "$sample" to-roj 2026-08-15
expect_text out 'Shahenshahi  Roj Hormazd, Mah Fravardin, 1396'

expect_exit 0 "$PROGRAM" "$sample" check
expect_text out '4 families, 7 departed, 0 awaiting a decision'

# The second run replaces the first one's folder.
expect_exit 0 "$PROGRAM" "$sample" write printed --year 2026
expect_exit 0 "$PROGRAM" "$sample" write printed --year 1396 --calendar Shahenshahi
expect_text printed/cards.html '15 August 2026 to 14 August 2027'

expect_exit 2 "$PROGRAM" missing to-roj 2026-08-15
expect_text err 'no such file or folder'

expect_exit 0 "$PROGRAM" --help
expect_text out usage
