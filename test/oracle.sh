#!/bin/sh
# Compares the built program's verdicts on generated copy methods with what those methods do when
# Go runs them. SEEDS lists the seeds to try.
set -eu
oracle=$(cd "$(dirname "$0")/oracle" && pwd)
export GOCACHE="$PWD/cache" GOGC=400

# Takes a generator, the kind of methods that it's to write, how closely the report has to agree,
# and a seed. "marked" may follow.
try_seed() {
  mkdir "$2$4${5:-}"
  cd "$2$4${5:-}"
  cp "$oracle/compare.go" "$oracle/paths.go" .
  "../$1" "$4" "$2" "${5:-}" > subjects.go
  code=0
  timeout 100 "$PROGRAM" subjects.go > report || code=$?
  test "$code" = 1 || { echo "expected exit code 1, but got $code"; exit 1; }

  # Go 1.26's optimizer was seen to drop a write in one of these methods, so it's turned off.
  go run -gcflags="-N -l" compare.go paths.go subjects.go "$3" < report
}

start() {
  try_seed "$@" > "$2$4${5:-}.log" 2>&1 &
  running="$running $!"
}

for generator in idioms scramble; do go build "$oracle/$generator.go"; done
failed=0
for seed in ${SEEDS:-1}; do
  running=
  start idioms exact exact "$seed"
  start idioms placed placed "$seed"
  start idioms standard exact "$seed"
  start scramble tangled safe "$seed"
  start scramble gathered safe "$seed"
  start scramble mapped safe "$seed"
  start scramble recursive safe "$seed"
  start idioms exact exact "$seed" marked
  start scramble tangled safe "$seed" marked
  start scramble recursive safe "$seed" marked
  start scramble gathered safe "$seed" computed
  start scramble mapped safe "$seed" computed
  for job in $running; do wait "$job" || failed=1; done
done

grep '' ./*.log
exit "$failed"
