#!/bin/sh
# The proofs and misuse.sh only cover the calls that they know by name. A new one could end a burn
# as abandoned, confirm an update or hand out a mask, and they'd all still pass. So this lists the
# public calls that take or edit a value, or that return an update or a mask. Before you add one,
# see that it keeps rules 6 and 7 in NOTES.md, and use it in proved.stet.
set -eu

expected='Burn.finish
Burn.replan
Update.abandon
Update.plan_burn
Update.record_boot
Update.record_written
Update.start'

found=$(
  for module in $(grep -l '^pub module' ./*.stet); do stet doc "$module" --quiet 2>&1; done |
    grep -E '^pub .*fn .*(take |edit |-> .*(Update|Burn|Plan|U128))' |
    sed 's/^.*fn \([A-Za-z0-9_.]*\)[(<].*/\1/' | LC_ALL=C sort -u
)

if [ "$found" != "$expected" ]; then
  printf 'Expected these calls:\n%s\n\nFound these:\n%s\n' "$expected" "$found"
  exit 1
fi
