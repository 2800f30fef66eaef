#!/bin/sh
# Grows a log to 600 MB, a line at a time, and fails if any one of those edits takes over 50 ms.
set -e
work=$(mktemp -d)
trap 'rm -rf "$work"' EXIT

stet build bench/growth.stet -o "$work/growth"

# A busy machine can hold up any edit, but one that's slow by itself is slow in every run.
check() {
  for run in 1 2 3; do
    slowest=$("$work/growth" "$1" 600000000)
    echo "from $1 bytes, run $run: the slowest edit took $slowest ms"
    if [ "$slowest" -le 50 ]; then return; fi
  done
  exit 1
}

check 0
check 3000000
check 8000000
check 60000000
