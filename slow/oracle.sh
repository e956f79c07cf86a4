#!/bin/sh
# Runs test/oracle.sh with more seeds than there's time for among the tests. It takes the built
# program's path.
set -eu
PROGRAM=$(realpath "$1")
script=$(realpath "$(dirname "$0")/../test/oracle.sh")
scratch=$(mktemp -d)
trap 'rm -rf "$scratch"' EXIT
cd "$scratch"
PROGRAM=$PROGRAM SEEDS=${SEEDS:-3} sh "$script"
