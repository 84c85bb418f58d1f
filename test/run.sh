#!/bin/sh
# Tests the output and exit codes of the built program, $PROGRAM. It runs in an empty folder.
set -eu

# expect_exit CODE OUT ERR ARGUMENTS...
# Runs the program with its output and its errors sent to those files, and checks its exit code.
expect_exit() {
  expected_code=$1 out_file=$2 err_file=$3
  shift 3
  code=0
  "$PROGRAM" "$@" > "$out_file" 2> "$err_file" || code=$?
  if [ "$code" != "$expected_code" ]; then
    echo "$*: expected exit code $expected_code, but got $code"
    if [ -f "$err_file" ]; then cat "$err_file"; fi
    exit 1
  fi
}

expect_text() {
  grep -qF -- "$2" "$1" || { echo "expected '$2' in $1, but got: $(cat "$1")"; exit 1; }
}

echo '1.@' > one.grid
expect_exit 0 out err one.grid
expect_text out '1:2 →  print number'

echo '>' > forever.grid
expect_exit 0 out err < forever.grid
expect_text out 'do nothing'

echo '1x' > typo.grid
expect_exit 1 out err typo.grid
expect_text err "1:2: the legend doesn't define x"

expect_exit 2 out err missing
expect_text err 'no such file or folder'

expect_exit 0 out err --help
expect_text out usage

# Whatever is printed, a full disk is reported as lost output.
if [ -w /dev/full ]; then
  for argument in one.grid typo.grid --show-legend --help; do
    expect_exit 3 /dev/full err "$argument"
    expect_text err 'the output is incomplete'
  done
fi

# compare_without_stderr USUAL_CODE CODE ARGUMENTS...
# When standard error is full, the exit code is CODE, and the listing and the map are as usual.
compare_without_stderr() {
  usual_code=$1 code_when_full=$2
  shift 2
  expect_exit "$usual_code" usual err "$@"
  expect_exit "$code_when_full" out /dev/full "$@"
  cmp usual out
}

if [ -w /dev/full ]; then
  printf 'remarks ;\n; go ahead\n@ stop\n' > remarks.legend
  echo ';@' > remark.grid
  printf '\t' > tab.grid
  compare_without_stderr 1 3 typo.grid
  compare_without_stderr 0 3 remark.grid --legend remarks.legend
  compare_without_stderr 2 2 tab.grid
  compare_without_stderr 2 2 --unknown
  compare_without_stderr 0 0 one.grid
fi
