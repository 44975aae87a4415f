import fuses { Row, Slot, Update }
import ./plain { WornRow, at_version, row_of }

test "an update goes to the slot that isn't running" {
  (running, spare) = each((Slot.a, Slot.b), (Slot.b, Slot.a))
  update = Update.start(at_version(3), 5, running)
  seen = (update.spare, update.target)
  update.abandon()
  expect seen == (spare, 5)
}

test "an update may keep the version that the row has" {
  version = each(0, 3, 128)
  start_and_abandon(at_version(version), version)
}

test "an update can't lower the version" {
  target = each(Int.min_value(), -1, 0, 2)
  expect start_and_abandon(at_version(3), target) fails :too_low(target, 3)
}

test "an update can't go past the last fuse" {
  target = each(129, 256, Int.max_value())
  expect start_and_abandon(at_version(3), target) fails :too_high(target)
}

test "an update of a damaged row has to cover its highest burned fuse" {
  expect start_and_abandon(row_of([0, 1, 5]), 5) fails :too_low(5, 6)
  start_and_abandon(row_of([0, 1, 5]), 6)
}

test "an update starts exactly when the plain model can reach its target" (
  worn: WornRow,
  target: u8,
) {
  row = worn.row()
  if plain.reachable_versions(row).has(target) {
    start_and_abandon(row, target)
  } else {
    expect start_and_abandon(row, target) fails (:too_low(_, _) | :too_high(_))
  }
}

fn start_and_abandon(row: Row, target: Int) { Update.start(row, target, :a).abandon() }
