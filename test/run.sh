#!/bin/sh
# Tests the output and exit codes of the built program, $PROGRAM. It runs in an empty folder.
set -eu

# Runs a command, saves what it prints in the files out and err, and checks its exit code.
expect_exit() {
  expected_code=$1
  shift
  code=0
  "$@" > out 2> err || code=$?
  if [ "$code" != "$expected_code" ]; then
    echo "$*: expected exit code $expected_code, but got $code: $(cat err)"
    exit 1
  fi
}

expect_text() {
  grep -qF -- "$2" "$1" || { echo "expected '$2' in $1, but got: $(cat "$1")"; exit 1; }
}

printf 'pant\ntie\n' > words
printf 'PATIENT\n  PA(TIE)NT  PANT around TIE\n' > expected
expect_exit 0 "$PROGRAM" --words words patient
diff expected out

# A list may be a pipe that's written before the answers are.
mkfifo piped
{ cat words > piped; echo patient; } | expect_exit 0 "$PROGRAM" --words piped
diff expected out

# Output that's lost isn't a success.
if [ -w /dev/full ]; then
  expect_exit 3 sh -c '"$PROGRAM" --words words patient > /dev/full'
  expect_text err 'the output is incomplete'
fi

expect_exit 2 "$PROGRAM" --words missing patient
expect_text err 'no such file or folder'

expect_exit 0 "$PROGRAM" --help
expect_text out usage
