#!/bin/sh
# Runs an editor's long sitting with each text of 300 MB, with real threads and vector instructions.
# The digests are of the answers, and came from an earlier design that shared no tree or scanning
# code with this one.
set -e
work=$(mktemp -d)
trap 'rm -rf "$work"' EXIT

stet build bench/sitting.stet -o "$work/sitting"
check() {
  "$work/sitting" "$1" "$2" 300000000 | tee "$work/report"
  grep -q " digest $3\$" "$work/report"
}

check log 4 437455327874382982
check fields 8 572508890978619562
check prose 4 5336977518480262931
