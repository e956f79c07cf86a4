#!/bin/sh
# Tests the output and exit codes of the built program, $PROGRAM. It runs in an empty folder.
set -eu

# Runs a command, saves what it prints in the files out and err, and checks its exit code.
expect_exit() {
  expected_code=$1
  shift
  code=0
  "$@" > out 2> err || code=$?
  if [ "$code" != "$expected_code" ]; then
    echo "$*: expected exit code $expected_code, but got $code: $(cat err)"
    exit 1
  fi
}

expect_text() {
  grep -qF -- "$2" "$1" || { echo "expected '$2' in $1, but got: $(cat "$1")"; exit 1; }
}

# The example in README.md.
project=$(dirname "$0")/..
cp -R "$project/example" .
expect_exit 1 "$PROGRAM" example
sed -n 's/^    \(example\/\|Checked\)/\1/p' "$project/README.md" | diff - out

# Nothing that `go build` passes over changes the report.
mv out alone
for name in _old.go .old.go old_test.go old.txt old.go; do
  for make in mkdir 'ln -s .' 'ln -s missing'; do
    $make "example/$name"
    if [ "$make $name" = 'ln -s missing old.go' ]; then
      expect_exit 2 "$PROGRAM" example  # One of the package's own files is missing.
    else
      expect_exit 1 "$PROGRAM" example
      diff alone out
    fi
    rm -d "example/$name"
  done
done

expect_exit 2 "$PROGRAM" missing
expect_text err 'no such file or folder'

expect_exit 0 "$PROGRAM" --help
expect_text out usage
