#!/bin/sh
# Runs the benchmark on 300 MB of each kind of text. It fails by itself if an answer is wrong.
set -e
work=$(mktemp -d)
trap 'rm -rf "$work"' EXIT

stet build bench/main.stet -o "$work/bench"
"$work/bench" 300 >"$work/report"
cat "$work/report"

# The limits leave room for a slow machine. An edit, a jump or a step that scanned the text, or its
# one enormous line, would still be far over. tree.tests checks exactly what one reads and writes.
awk '
  $1 == "index"  { indexed++; if ($2 > 15000) { print "too slow:" $0; slow = 1 } }
  $NF == "each"  { timed++; limit = $2 == "scattered" ? 200 : 20
                   if ($(NF - 2) > limit) { print "too slow:" $0; slow = 1 } }
  END            { exit slow || indexed != 4 || timed != 26 }
' "$work/report"
