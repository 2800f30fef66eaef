#!/bin/sh
# Fails if restoring a copy takes much longer than making one. The limit leaves room for a busy
# machine.
set -e
work=$(mktemp -d)
trap 'rm -rf "$work"' EXIT

stet build bench/undoing.stet -o "$work/undoing"
"$work/undoing" >"$work/report"
cat "$work/report"

awk '
      { if ($6 > 2 * $4 + 5000) { print "too slow: " $0; slow = 1 } }
  END { exit slow || NR != 3 }
' "$work/report"
