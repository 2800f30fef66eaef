#!/bin/sh
# Runs indexes of up to 300 MB under memory limits. The program fails by itself if one is stopped.
set -e
work=$(mktemp -d)
trap 'rm -rf "$work"' EXIT

stet build memory/check_bounds.stet -o "$work/check_bounds"
"$work/check_bounds"
