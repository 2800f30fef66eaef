#!/bin/sh
# Edits and questions four texts of 300 MB. The program fails by itself if an answer is wrong, or a
# kind of call is too slow.
set -e
work=$(mktemp -d)
trap 'rm -rf "$work"' EXIT

stet build bench/full_size.stet -o "$work/full_size"
"$work/full_size" 300
