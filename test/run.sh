#!/bin/sh
# Tests the output and exit codes of the built program, $PROGRAM. It runs in an empty folder.
set -eu

# Runs a command, saves what it prints in the files out and err, and checks its exit code.
expect_exit() {
  expected_code=$1
  shift
  code=0
  "$@" > out 2> err || code=$?
  if [ "$code" != "$expected_code" ]; then
    echo "$*: expected exit code $expected_code, but got $code: $(cat err)"
    exit 1
  fi
}

expect_text() {
  grep -qF -- "$2" "$1" || { echo "expected '$2' in $1, but got: $(cat "$1")"; exit 1; }
}

# The old parcel is stuck by the machine's real clock.
cat > mailbox <<'END'
From a@post.example Mon Jan  6 09:00:00 2020
Subject: Parcel 11111111 is in transit

From a@post.example Mon Jan  6 09:00:00 2020
Subject: Parcel 22222222 was delivered

END
expect_exit 0 env TZ=UTC "$PROGRAM" mailbox
expect_text out 'Stuck (1)'
expect_text out '22222222  2020-01-06 09:00'

expect_exit 2 "$PROGRAM" missing
expect_text err 'no such file or folder'

expect_exit 0 "$PROGRAM" --help
expect_text out usage
