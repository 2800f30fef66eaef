#!/bin/sh
# Runs README.md's example in a new program, and compares what it prints with what's shown there.
# Run it from the top of the project. It keeps every core busy, which could upset the timed scripts
# in test/.
set -e
export TEXTPOS="$PWD"
work=$(mktemp -d)
trap 'rm -rf "$work"' EXIT
cd "$work"

block() { sed -n "/^\`\`\`$1\$/,/^\`\`\`\$/p" "$TEXTPOS/README.md" | grep -v '^```'; }

eval "$(block sh)"
block stet >src/main.stet
block text >"$work/shown"
stet run src/main.stet >"$work/printed"
diff "$work/shown" "$work/printed"
