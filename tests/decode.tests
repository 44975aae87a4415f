import fuses { Row }
import u128 { U128 }
import ./plain { WornRow, at_version, row_of, span }

expect Row { bits: u128.zero }.decode() == :intact(0)
expect Row { bits: U128 { low: 0b111 } }.decode() == :intact(3)
expect Row { bits: U128 { high: 1, low: u64.max_value() } }.decode() == :intact(65)
expect Row { bits: u128.max_value }.decode() == :intact(128)

test "each version's pattern reads as that version" {
  version = each(0..=128)
  expect at_version(version).decode() == :intact(version)
}

test "a single gap is found wherever it is" {
  gap = each(0..127)
  expect row_of(span(0, gap) + [gap + 1]).decode() is :damaged(near) and near.lowest_gap == gap
  expect row_of(span(0, gap) + [127]).decode() is :damaged(far) and far.lowest_gap == gap
}

test "the lowest of several gaps is reported" {
  expect row_of([0, 1, 3, 5, 90]).decode() is :damaged(damage) and damage.lowest_gap == 2
}

test "any bits read as they do in the plain model" (row: Row) { expect_plain_reading(row) }

test "a nearly intact row reads as it does in the plain model" (worn: WornRow) {
  expect_plain_reading(worn.row())
}

fn expect_plain_reading(row: Row) {
  match row.decode() {
    :intact(version) => expect row == at_version(version)
    :damaged(damage) => expect plain.lowest_gap(row) == damage.lowest_gap
  }
}
