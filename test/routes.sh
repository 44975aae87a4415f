#!/bin/sh
# The proofs and misuse.sh only cover the calls and fields that they know by name. A new one could
# end a burn as abandoned, confirm an update or hand out a mask, and they'd all still pass. A mask
# can leave as bytes, as a Row or in a field, so this compares all that's public with interface.txt.
# Before you change that file, see that rules 6, 7 and 9 to 12 in NOTES.md still hold, and use
# any new call in proved/steps.stet.
set -eu

for module in $(grep -l '^pub module' ./*.stet); do stet doc "$module" 2>&1; done |
  sed 's| *//.*||' |
  grep -E '^(pub |export |[ }]|[A-Za-z0-9_]+ is )' |
  diff -u test/interface.txt -
