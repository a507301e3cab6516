#!/bin/sh
# Tests the output and exit codes of the built program, $PROGRAM. It runs in an empty folder.
set -eu

# Runs a command, saves what it prints in the files out and err, and checks its exit code.
expect_exit() {
  expected_code=$1
  shift
  code=0
  "$@" > out 2> err || code=$?
  if [ "$code" != "$expected_code" ]; then
    echo "$*: expected exit code $expected_code, but got $code: $(cat err)"
    exit 1
  fi
}

expect_text() {
  grep -qF -- "$2" "$1" || { echo "expected '$2' in $1, but got: $(cat "$1")"; exit 1; }
}

mkdir notes
echo 'What makes ATP? :: Mitochondria' > notes/cells.md
echo 'Outside? :: yes' > outside.md
ln -s ../outside.md notes/link.md
expect_exit 0 "$PROGRAM" update notes --deck notes/deck.json
expect_text out '1 card: 1 new'
expect_text err "link.md: this is a link, so it isn't read"

mv notes/cells.md notes/biology.md
expect_exit 0 "$PROGRAM" update notes --deck notes/deck.json
expect_text out 'moved #1 biology.md:1'

expect_exit 1 "$PROGRAM" update missing --deck deck.json
expect_text err 'no such file or folder'
test ! -e deck.json

expect_exit 2 "$PROGRAM" update notes
expect_exit 0 "$PROGRAM" --help
expect_text out usage
