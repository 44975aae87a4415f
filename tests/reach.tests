import fuses { Damage, Row }
import ./plain { WornRow, at_version, row_of, span }

test "an intact row reaches its own version and those above" {
  version = each(0..=128)
  expect reached_by(at_version(version)) == span(version, 129)
}

test "a damaged row only reaches versions that cover its highest burned fuse" {
  row = row_of([0, 1, 5])
  expect row.decode() == :damaged(Damage { lowest_gap: 2, lowest_reachable: 6 })
  expect reached_by(row) == span(6, 129)
}

test "a stray top fuse leaves only the last version" { expect reached_by(row_of([127])) == [128] }

test "no row reaches a number that isn't a version" {
  expect not at_version(each(0, 128)).can_reach(each(Int.min_value(), -1, 129, Int.max_value()))
}

test "a row reaches what it does in the plain model" (worn: WornRow) {
  row = worn.row()
  expected = plain.reachable_versions(row)
  expect reached_by(row) == expected
  expect row.lowest_reachable() == expected[0]
  if row.decode() is :damaged(damage) { expect damage.lowest_reachable == expected[0] }
}

fn reached_by(row: Row) -> List<Int> { span(-2, 132).filter(version => row.can_reach(version)) }
