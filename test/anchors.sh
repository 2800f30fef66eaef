#!/bin/sh
# Takes a million anchors through a log of 300 MB, spread out and then piled where the typing is.
# The program fails by itself if one is in the wrong place.
set -e
work=$(mktemp -d)
trap 'rm -rf "$work"' EXIT

stet build bench/anchoring.stet -o "$work/anchoring"
"$work/anchoring" >"$work/report"
cat "$work/report"

# The limits are in nanoseconds, and leave room for a slow machine. A call that paid for each anchor
# would still be far over. The two whose names start with "all-" are meant to.
awk '
      { if ($2 > ($1 ~ /^all-/ ? 2000000000 : 100000)) { print "too slow: " $0; slow = 1 } }
  END { exit slow || NR != 18 }
' "$work/report"
