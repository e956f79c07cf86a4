#!/bin/sh
# Tests the output and exit codes of the built program, $PROGRAM. It runs in an empty folder.
set -eu

# Runs a command, saves what it prints in the files out and err, and checks its exit code.
expect_exit() {
  expected_code=$1
  shift
  code=0
  "$@" > out 2> err || code=$?
  if [ "$code" != "$expected_code" ]; then
    echo "$*: expected exit code $expected_code, but got $code: $(cat err)"
    exit 1
  fi
}

expect_text() {
  grep -qF -- "$2" "$1" || { echo "expected '$2' in $1, but got: $(cat "$1")"; exit 1; }
}

# The example in README.md.
project=$(dirname "$0")/..
cp -R "$project/example" .
expect_exit 1 "$PROGRAM" example
sed -n 's/^    \(example\/\|Checked\)/\1/p' "$project/README.md" | diff - out

# Nothing that `go build` passes over changes the report.
mv out alone
for name in _old.go .old.go old_test.go old.txt old.go; do
  for make in mkdir 'ln -s .' 'ln -s missing'; do
    $make "example/$name"
    if [ "$make $name" = 'ln -s missing old.go' ]; then
      expect_exit 2 "$PROGRAM" example  # One of the package's own files is missing.
    else
      expect_exit 1 "$PROGRAM" example
      diff alone out
    fi
    rm -d "example/$name"
  done
done

# Files are checked together exactly if they're in one folder, however that's spelled.
mkdir edit sheet edit/inner empty
echo 'package p; type T struct{ L []int }; func (t T) Clone() T { return t }' > edit/a.go
for file in edit/b.go sheet/b.go edit/inner/b.go b.go; do echo 'package p' > "$file"; done
ln -s edit linked
ln -s ../edit/inner sheet/inner
for first in edit ./edit/ linked "$PWD/edit" sheet/inner/.. empty; do
  expect_exit 1 "$PROGRAM" "$first" edit
  expect_text out 'Checked 1 copy method: 1 shared'
done

ln -s ../sheet/b.go edit/far.go
ln -s edit/b.go far.go
for other in edit/b.go ./edit//b.go linked/b.go "$PWD/edit/b.go" sheet/inner/../b.go edit/far.go; do
  expect_exit 1 "$PROGRAM" edit/a.go "$other"
done
for other in sheet sheet/b.go edit/inner edit/inner/b.go b.go far.go; do
  expect_exit 2 "$PROGRAM" edit/a.go "$other"
  expect_text err 'in one folder'
  test ! -s out
done

expect_exit 2 "$PROGRAM" missing
expect_text err 'no such file or folder'

expect_exit 0 "$PROGRAM" --help
expect_text out usage
