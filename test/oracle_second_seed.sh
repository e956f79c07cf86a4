#!/bin/sh
# Runs oracle.sh with its second seed. One script would take over a minute for both on a slow machine.
SEEDS=2 exec sh "$(dirname "$0")/oracle.sh"
