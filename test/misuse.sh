#!/bin/sh
# Rules 6, 7 and 11 rest on what the compiler refuses, which no claim or Stet test can show. So this
# adds the package to a new project, as a user would, and checks that each misuse gets its error.
set -eu

package=$PWD
project=$(mktemp -d)
trap 'rm -rf "$project"' EXIT
cd "$project"
cp "$package/package.stet" .
stet add "$package" board/fuses >log 2>&1 || { cat log; exit 1; }
status=0

# expect_error CODE TITLE SOURCE checks a tool with that source, and expects that error alone.
expect_error() {
  cat >tool.stet <<END
import board/fuses
import u128
$3
END
  if stet check tool.stet >log 2>&1; then
    found=none
  else
    found=$(sed -n 's/^.*: error: \([a-z-]*\): .*/\1/p' log | sort -u | paste -sd ' ' -)
  fi

  if [ "$found" != "$1" ]; then
    echo "$2: expected the error '$1', but got '$found'"
    cat log
    status=1
  fi
}

expect_error none "ending an update properly" '
pub fn f(take update: fuses.Update, row: fuses.Row) {
  match update.plan_burn(row) {
    :ready(burn) => {
      read_back = row.after_burning(burn.mask)
      burn.finish(read_back)
    }
    :refused(refused, _) => refused.abandon()
  }
}'

# Rule 7: every started update ends either burned or abandoned.

expect_error not-finished "dropping an update" '
pub fn f(row: fuses.Row) {
  var update = fuses.Update.start(row, 5, running: :a)
  update.record_written()
}'

expect_error not-finished "dropping an update when another call fails" '
pub fn f(take update: fuses.Update, raw: [u8]) {
  _ = fuses.Row.from_le_bytes(raw)
  update.abandon()
}'

expect_error not-finished "dropping a refused update" '
pub fn f(take plan: fuses.Plan) {
  match take plan {
    :ready(burn) => burn.finish(none)
    :refused(_, reason) => fail reason
  }
}'

expect_error not-finished "dropping a burn" '
pub fn f(take burn: fuses.Burn) -> u128.U128 { burn.mask }'

expect_error not-finished "dropping a burn when planning again is refused" '
pub fn f(take burn: fuses.Burn, row: fuses.Row) {
  burn.replan(row)
  burn.finish(row)
}'

expect_error not-yours "ending an update by taking it apart" '
pub fn f(take update: fuses.Update) { fuses.Update { .. } = take update }'

expect_error not-yours "ending a burn by taking it apart" '
pub fn f(take burn: fuses.Burn) { fuses.Burn { .. } = take burn }'

# Rule 7: an abandoned update leaves the fuses alone.

expect_error unknown-member "abandoning a burn" '
pub fn f(take burn: fuses.Burn) { burn.abandon() }'

expect_error use-after-move "planning an update that was abandoned" '
pub fn f(take update: fuses.Update, row: fuses.Row) -> fuses.Plan {
  update.abandon()
  update.plan_burn(row)
}'

expect_error use-after-move "abandoning an update that was planned" '
pub fn f(take update: fuses.Update, row: fuses.Row) -> fuses.Plan {
  plan = update.plan_burn(row)
  update.abandon()
  plan
}'

# Rule 6: there's no mask until the new slot is confirmed.

expect_error not-listed "working out a mask without an update" '
import board/fuses/row
pub fn f(read: fuses.Row) -> u128.U128 { row.missing_fuses(read, 5) }'

expect_error not-listed "working out driver calls without an update" '
import board/fuses/driver
pub fn f() -> List<fuses.DriverCall> { driver.calls_for(u128.max_value) }'

for type in Update PartBurned; do
  expect_error unknown-member "asking an unplanned $type for driver calls" "
pub fn f(unplanned: fuses.$type) -> List<fuses.DriverCall> { unplanned.driver_calls() }"
done

expect_error private-field "making a burn" '
pub fn f(row: fuses.Row) -> fuses.Burn {
  fuses.Burn { mask: u128.zero, target: 0, row, seen: row, spare: :b }
}'

expect_error private-field "making an update" '
pub fn f(row: fuses.Row) -> fuses.Update {
  fuses.Update { spare: :b, target: 5, seen: row, stage: :written }
}'

for change in 'stage = :written' 'spare = :a' 'target = 128' 'seen.bits.low = 0'; do
  expect_error private-field "update.$change" "
pub fn f(edit update: fuses.Update) { update.$change }"
done

for change in 'mask = u128.max_value' 'target = 128' 'row.bits.low = 0' 'seen.bits.low = 0'; do
  expect_error private-field "burn.$change" "
pub fn f(edit burn: fuses.Burn) { burn.$change }"
done

# Rule 11: a part-burned update is never abandoned, and rule 7 holds after resuming.

expect_error not-finished "dropping what was resumed" '
pub fn f(stored: [u8], row: fuses.Row) -> Text {
  resumed = fuses.Update.resume(stored, u128.zero, row)
  resumed.message()
}'

expect_error not-finished "dropping a part-burned update" '
pub fn f(take part: fuses.PartBurned) -> Int { part.target }'

expect_error unknown-member "abandoning a part-burned update" '
pub fn f(take part: fuses.PartBurned) { part.abandon() }'

expect_error unknown-member "abandoning a part-burned update whose plan was refused" '
pub fn f(take part: fuses.PartBurned, row: fuses.Row) {
  match part.plan_burn(row) {
    :ready(burn) => burn.finish(none)
    :refused(refused, _) => refused.abandon()
  }
}'

expect_error not-yours "ending a part-burned update by taking it apart" '
pub fn f(take part: fuses.PartBurned) { fuses.PartBurned { .. } = take part }'

expect_error private-field "saving a part-burned update as an ordinary one" '
pub fn f(part: fuses.PartBurned) -> [u8; 64] { part.update.save(u128.zero) }'

expect_error private-field "finishing an ordinary update as a part-burned one" '
pub fn f(take update: fuses.Update) {
  fuses.PartBurned { spare: :b, target: 5, update }.finish(none)
}'

for change in 'spare = :a' 'target = 128'; do
  expect_error private-field "part.$change" "
pub fn f(edit part: fuses.PartBurned) { part.$change }"
done

for type in Update Burn PartBurned; do
  expect_error not-finished "dropping a saved $type" "
pub fn f(take unfinished: fuses.$type) -> [u8; 64] { unfinished.save(u128.zero) }"

  expect_error not-finished "dropping a $type whose record wasn't stored" "
pub fn f(take unfinished: fuses.$type, store: fn([u8]) fails fuses.WrongSize) {
  match unfinished.pause(u128.zero, store) {
    :paused => {}
    :not_stored(_, reason) => fail reason
  }
}"

  expect_error use-after-move "using a paused $type" "
pub fn f(take unfinished: fuses.$type, store: fn([u8]) fails fuses.WrongSize) -> Int {
  :paused = unfinished.pause(u128.zero, store) else panic(\"not stored\")
  unfinished.target
}"
done

expect_error unknown-member "abandoning a part-burned update whose record wasn't stored" '
pub fn f(take part: fuses.PartBurned, store: fn([u8]) fails fuses.WrongSize) {
  match part.pause(u128.zero, store) {
    :paused => {}
    :not_stored(kept, _) => kept.abandon()
  }
}'

exit $status
