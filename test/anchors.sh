#!/bin/sh
# Takes a million anchors through a log of 300 MB, spread out and then piled where the typing is.
# The program fails by itself if one is in the wrong place, or a kind of call is too slow.
set -e
work=$(mktemp -d)
trap 'rm -rf "$work"' EXIT

stet build bench/anchoring.stet -o "$work/anchoring"
"$work/anchoring"
