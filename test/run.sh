#!/bin/sh
# Tests the output and exit codes of the built program, $PROGRAM. It runs in an empty folder.
set -eu

# Runs a command, saves what it prints in the files out and err, and checks its exit code.
expect_exit() {
  expected_code=$1
  shift
  code=0
  "$@" > out 2> err || code=$?
  if [ "$code" != "$expected_code" ]; then
    echo "$*: expected exit code $expected_code, but got $code: $(cat err)"
    exit 1
  fi
}

expect_text() {
  grep -qF -- "$2" "$1" || { echo "expected '$2' in $1, but got: $(cat "$1")"; exit 1; }
}

printf 'It pumps. It beeps. It stops. ' > old
printf 'It beeps. It stops. It pumps. ' > new
expect_exit 0 "$PROGRAM" compare old old
expect_exit 1 "$PROGRAM" compare old new
expect_text out '1. moved: old line 1 (byte 0) new line 1 (byte 20)'

mv out report
expect_exit 0 "$PROGRAM" apply old report
cmp out new
expect_exit 2 "$PROGRAM" apply new report
expect_text err 'a different old text'

# A pipe can't be read twice, or from an offset.
seq 200000 | sed 's/.*/It has & parts./' > long
sed 's/It has 7 /It had 7 /' long > longer
expect_exit 1 "$PROGRAM" compare long longer
mv out report
cat longer | expect_exit 1 "$PROGRAM" compare long /dev/stdin
cmp out report
cat long | expect_exit 0 "$PROGRAM" apply /dev/stdin report
cmp out longer

expect_exit 2 "$PROGRAM" compare old missing
expect_text err 'no such file or folder'

expect_exit 0 "$PROGRAM" --help
expect_text out usage
