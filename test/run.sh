#!/bin/sh
# Tests the output and exit codes of the built program, $PROGRAM. It runs in an empty folder.
set -eu

# Runs the program, saves what it prints in the files out and err, and checks its exit code.
expect_exit() {
  expected_code=$1
  shift
  code=0
  "$PROGRAM" "$@" > out 2> err || code=$?
  if [ "$code" != "$expected_code" ]; then
    echo "$*: expected exit code $expected_code, but got $code: $(cat err)"
    exit 1
  fi
}

expect_text() {
  grep -qF -- "$2" "$1" || { echo "expected '$2' in $1, but got: $(cat "$1")"; exit 1; }
}

echo '1.@' > one.grid
expect_exit 0 one.grid
expect_text out '1:2 →  print number'

echo '>' > forever.grid
expect_exit 0 < forever.grid
expect_text out 'do nothing'

echo '1x' > typo.grid
expect_exit 1 typo.grid
expect_text err "1:2: the legend doesn't define x"

expect_exit 2 missing
expect_text err 'no such file or folder'

expect_exit 0 --help
expect_text out usage

# Whatever is printed, a full disk is reported as lost output.
if [ -w /dev/full ]; then
  for argument in one.grid typo.grid --show-legend --help; do
    code=0
    "$PROGRAM" "$argument" > /dev/full 2> err || code=$?
    [ "$code" = 3 ] || { echo "$argument: expected exit code 3, but got $code"; exit 1; }
    expect_text err 'the output is incomplete'
  done
fi

# Standard error is full. The listing and the map are printed as usual.
expect_exit_without_stderr() {
  expected_code=$1
  shift
  "$PROGRAM" "$@" > usual 2> err || true
  code=0
  "$PROGRAM" "$@" > out 2> /dev/full || code=$?
  [ "$code" = "$expected_code" ] || { echo "$*: expected $expected_code, but got $code"; exit 1; }
  cmp usual out
}

if [ -w /dev/full ]; then
  printf 'remarks ;\n; go ahead\n@ stop\n' > remarks.legend
  echo ';@' > remark.grid
  printf '\t' > tab.grid
  expect_exit_without_stderr 3 typo.grid
  expect_exit_without_stderr 3 remark.grid --legend remarks.legend
  expect_exit_without_stderr 2 tab.grid
  expect_exit_without_stderr 2 --unknown
  expect_exit_without_stderr 0 one.grid
fi
