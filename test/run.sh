#!/bin/sh
# Tests the output and exit codes of the built program, $PROGRAM. It runs in an empty folder.
set -eu

# Runs a command, saves what it prints in the files out and err, and checks its exit code.
expect_exit() {
  expected_code=$1
  shift
  code=0
  "$@" > out 2> err || code=$?
  if [ "$code" != "$expected_code" ]; then
    echo "$*: expected exit code $expected_code, but got $code: $(cat err)"
    exit 1
  fi
}

expect_text() {
  grep -qF -- "$2" "$1" || { echo "expected '$2' in $1, but got: $(cat "$1")"; exit 1; }
}

expect_exit 0 "$PROGRAM" 'F(8)'
expect_text out '52 additions, 4 multiplications'

echo 'transform A = F(2)' > first
echo 'transform B = kron(A, A)' > second
expect_exit 0 "$PROGRAM" B -r first --rules second
expect_text out '16 additions, 0 multiplications'

expect_exit 2 "$PROGRAM" 'F(8)' --rules missing
expect_text err 'no such file or folder'

expect_exit 0 "$PROGRAM" --help
expect_text out usage
