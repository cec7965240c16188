#!/bin/sh
# Tests the output and exit codes of the built program, $PROGRAM. It runs in an empty folder.
set -e
set -u

# Runs a command, saves what it prints in the files out and err, and checks its exit code.
expect_exit() {
  expected_code=$1
  shift
  code=0
  "$@" > out 2> err || code=$?
  if [ "$code" != "$expected_code" ]; then
    echo "$*: expected exit code $expected_code, but got $code: $(cat err)"
    exit 1
  fi
}

expect_text() {
  grep -qF -- "$2" "$1" || { echo "expected '$2' in $1, but got: $(cat "$1")"; exit 1; }
}

printf 'chapter,paperback,audio\n1,1,0:00:00\n2,11,0:20:00\nend,30,1:00:00\n' > book.csv
printf 'Welcome.\n[[spoiler paperback 5]]Edda did it.[[/spoiler]]\n' > guide.md

expect_exit 0 "$PROGRAM" show guide.md book.csv --edition audio --at 0:19:59
expect_text out 'Welcome.'
if grep Edda out; then exit 1; fi

expect_exit 0 "$PROGRAM" show guide.md book.csv --edition audio --at 'ch 2'
expect_text out 'Edda did it.'

expect_exit 2 "$PROGRAM" show missing book.csv --edition audio --at end
expect_text err 'no such file or folder'

printf 'name,edition,at\nAnn,paperback,end\nBo,audio,0:19:59\n' > roster.csv
expect_exit 0 "$PROGRAM" meet guide.md book.csv roster.csv
expect_text out 'Not everyone has finished the first chapter.'
if grep Edda out; then exit 1; fi

expect_exit 0 "$PROGRAM" progress book.csv roster.csv
expect_text out 'Bo (audio): no chapter finished'

expect_exit 0 "$PROGRAM" --help
expect_text out usage
expect_text out 'meet GUIDE CHAPTERS ROSTER'
expect_text out 'progress CHAPTERS ROSTER'

expect_exit 0 "$PROGRAM" show --help
expect_text out '--since POSITION'

# A full disk loses the output.
if [ -w /dev/full ]; then
  code=0
  "$PROGRAM" show guide.md book.csv --edition audio --at end > /dev/full 2> err || code=$?
  test "$code" = 3
  expect_text err 'the output is incomplete'
fi
