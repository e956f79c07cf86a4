#!/bin/sh
# Compares the built program's verdicts on generated copy methods with what those methods do when
# Go runs them. SEEDS lists the seeds to try.
set -eu
oracle=$(dirname "$0")/oracle
export GOCACHE="$PWD/cache"
cp "$oracle/compare.go" .

# Takes a generator, and how closely the report has to agree.
try() {
  for seed in ${SEEDS:-1 2}; do
    echo "$1, $2, with seed $seed"
    go run "$oracle/$1.go" "$seed" "$2" > subjects.go
    code=0
    "$PROGRAM" subjects.go > report || code=$?
    test "$code" = 1

    # Go 1.26's optimizer was seen to drop a write in one of these methods, so it's turned off.
    go run -gcflags="-N -l" compare.go subjects.go "$2" < report
  done
}

try idioms exact
try idioms placed
try scramble safe
