#!/bin/sh
# Follows "A first update" in README.md, and compares what it prints with what README.md shows.
set -eu

readme=$PWD/README.md
TMPDIR=$(mktemp -d)
export TMPDIR
trap 'rm -rf "$TMPDIR"' EXIT

# first_block LANGUAGE prints README.md's first block of code in that language.
first_block() {
  awk -v fence="\`\`\`$1" 'inside && /^```/ { exit } inside; $0 == fence { inside = 1 }' "$readme"
}

eval "$(first_block sh)"

# Those commands have to leave us in the new program, or the next line would write in the package.
test -d deps
first_block stet >src/main.stet
stet run >printed
first_block text | diff -u - printed
