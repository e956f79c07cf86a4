#!/bin/sh
# Compares the built program's verdicts on generated copy methods with what those methods do when
# Go runs them. SEEDS lists the seeds to try.
set -eu
oracle=$(cd "$(dirname "$0")/oracle" && pwd)
export GOCACHE="$PWD/cache" GOGC=400

# Takes a generator, how closely the report has to agree, and a seed.
try_seed() {
  mkdir "$2$3"
  cd "$2$3"
  cp "$oracle/compare.go" "$oracle/paths.go" .
  go run "$oracle/$1.go" "$3" "$2" > subjects.go
  code=0
  "$PROGRAM" subjects.go > report || code=$?
  test "$code" = 1

  # Go 1.26's optimizer was seen to drop a write in one of these methods, so it's turned off.
  go run -gcflags="-N -l" compare.go paths.go subjects.go "$2" < report
}

# Tries all the seeds at once.
try() {
  running= failed=0
  for seed in ${SEEDS:-1 2}; do
    try_seed "$1" "$2" "$seed" > "$2$seed.log" 2>&1 &
    running="$running $!"
  done
  for job in $running; do wait "$job" || failed=1; done
  for seed in ${SEEDS:-1 2}; do
    echo "$1, $2, with seed $seed"
    cat "$2$seed.log"
  done
  return "$failed"
}

try idioms exact
try idioms placed
try scramble safe
