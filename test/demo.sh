#!/bin/sh
# Audits the demo helper with the built program, with and without its bug.
set -eu
demo=$(dirname "$0")/../demo
cc -pthread "$demo/helper.c" -o helper

audit() {
  expected_code=$1
  shift
  code=0
  "$PROGRAM" --policy "$demo/policy.json" "$@" > out 2> err || code=$?
  [ "$code" = "$expected_code" ] || { echo "$*: exited with $code"; cat out err; exit 1; }
}

expect_line() {
  grep -q -- "$2" "$1" || { echo "expected '$2' in $1"; cat "$1"; exit 1; }
}

audit 1 ./helper
expect_line out 'violation (running): has too few seccomp filters'
expect_line out 'in thread [0-9]* "logger"$'

audit 0 ./helper --sync
expect_line out '^Verdict: passed$'

audit 2 ./absent
expect_line err 'no such file'
