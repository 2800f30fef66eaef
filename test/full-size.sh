#!/bin/sh
# Edits and questions four texts of 300 MB. The program fails by itself if an answer is wrong, or a
# kind of call is too slow.
set -e
work=$(mktemp -d)
trap 'rm -rf "$work"' EXIT

stet build bench/main.stet -o "$work/bench"
"$work/bench" 300
