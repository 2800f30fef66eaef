#!/bin/sh
# Runs indexes of up to 300 MB under memory limits. The program fails by itself if one is stopped.
set -e
work=$(mktemp -d)
trap 'rm -rf "$work"' EXIT

stet build bench/memory.stet -o "$work/memory"
"$work/memory"
