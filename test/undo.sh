#!/bin/sh
# Undoes edits in texts of up to 300 MB. The program fails by itself if restoring a copy takes much
# longer than making one.
set -e
work=$(mktemp -d)
trap 'rm -rf "$work"' EXIT

stet build bench/undoing.stet -o "$work/undoing"
"$work/undoing"
