// A burn as calls to the fuse driver. A call is written as (first fuse, count).
import fuses { BootReport, Burn, DriverCall, Row, Update }
import ./plain { WornRow, at_version, burned_in, row_of, row_of_bits, span }
import ./tool { confirmed_burn, part_burned, rest_of_burn, serial }

test "asking for the calls changes nothing" {
  burn = confirmed_burn(at_version(3), 5)
  stored = burn.save(serial)
  asked = [pairs(burn), pairs(burn)]
  shown = burn.driver_calls().map(call => "{call}")
  is_unchanged = burn.mask == row_of_bits(0x18).bits and burn.save(serial) == stored
  burn.finish(at_version(5))
  expect asked[0] == [(3, 2)] and asked[1] == [(3, 2)]
  expect shown == ["burn 2 fuses from fuse 3"]
  expect is_unchanged
}

test "the row is intact after each call" {
  burn = confirmed_burn(at_version(30), 70)
  var row = burn.row, readings = List<fuses.Reading>()
  for call in burn.driver_calls() {
    row = after_call(row, call)
    readings.push(row.decode())
  }

  burn.finish(row)
  expect readings == [:intact(32), :intact(64), :intact(70)]
}

test calls_between {
  30, 70   => [(30, 2), (32, 32), (64, 6)]
  0, 128   => [(0, 32), (32, 32), (64, 32), (96, 32)]
  31, 32   => [(31, 1)]
  31, 33   => [(31, 1), (32, 1)]
  127, 128 => [(127, 1)]
  5, 5     => []
  128, 128 => []
}

test "after planning again, the calls are for what's left" {
  var burn = confirmed_burn(at_version(30), 70)
  from_40 = calls_after_replan(edit burn, at_version(40))
  from_70 = calls_after_replan(edit burn, at_version(70))
  burn.finish(at_version(70))
  expect from_40 == [(40, 24), (64, 6)] and from_70 == []
}

test "after a power cut between calls, the calls are for what's left" {
  lost = confirmed_burn(at_version(30), 70)
  stored = lost.save(serial)
  calls = lost.driver_calls()
  lost.finish(none) catch _ {}  // A test can't drop an update as a power cut would.
  row = after_call(after_call(at_version(30), calls[0]), calls[1])
  expect row == at_version(64)

  var part = part_burned(Update.resume(stored, serial, row))
  part.record_boot(BootReport { slot: :b, version: 70, is_healthy: true })
  expect finish_by_calls(rest_of_burn(part, row)) == [(64, 6)]
}

test "the calls for a damaged row pass over no burned fuse" {
  expect finish_by_calls(confirmed_burn(row_of([0, 2, 5]), 8)) == [(1, 1), (3, 2), (6, 2)]
  expect finish_by_calls(confirmed_burn(row_of(span(0, 30) + [40]), 70))
    == [(30, 2), (32, 8), (41, 23), (64, 6)]
}

test "a row with every other fuse burned takes a call for each of the rest" {
  odd = each(0, 1)
  row = row_of(span(0, 128).filter(i => i % 2 != odd))
  expect finish_by_calls(confirmed_burn(row, 128)) == span(0, 64).map(i => (2 * i + odd, 1))
}

test "after a fuse that didn't take, the one call is for that fuse" {
  var burn = confirmed_burn(at_version(30), 70)
  left = calls_after_replan(edit burn, row_of(span(0, 70).filter(i => i != 45)))
  burn.finish(at_version(70))
  expect left == [(45, 1)]
}

test "a refused read leaves no calls, until a good one brings them back" {
  var burn = confirmed_burn(at_version(30), 70)
  refused = calls_after_replan(edit burn, at_version(29))
  good = calls_after_replan(edit burn, at_version(64))
  burn.finish(at_version(70))
  expect refused == [] and good == [(64, 6)]
}

test "a row that passed the target leaves no calls" {
  var burn = confirmed_burn(at_version(30), 70)
  row = row_of(span(0, 30) + [70])
  left = calls_after_replan(edit burn, row)
  expect burn.finish(row) fails :wrong_row(row)
  expect left == []
}

test "from any version to any other, there's one call for each word in between" {
  for from in 0..=128 {
    for to in from..=128 {
      in_words = span(0, 4).map(word => (max(from, 32 * word), min(to, 32 * word + 32)))
      expected =
        in_words.filter(((low, high)) => low < high).map(((low, high)) => (low, high - low))
      expect calls_between(from, to) == expected
    }
  }
}

test "the calls for any row are what the plain model gives" (worn: WornRow, pick: u8) {
  row = worn.row()
  targets = plain.reachable_versions(row)
  target = targets[Int(pick) % targets.size]
  expect finish_by_calls(confirmed_burn(row, target)) == plain_calls(row, target)
}

// Takes the longest call that it can from the lowest missing fuse, until none is missing.
fn plain_calls(row: Row, target: Int) -> List<(Int, Int)> {
  var missing = span(0, target).filter(i => not plain.is_burned(row.bits, i))
  var calls = List<(Int, Int)>()
  while missing.first() is some(first) {
    var count = 1
    while missing.has(first + count) and (first + count) / 32 == first / 32 { count += 1 }
    calls.push((first, count))
    missing = missing.filter(i => i >= first + count)
  }

  calls
}

fn pairs(burn: Burn) -> List<(Int, Int)> {
  burn.driver_calls().map(call => (Int(call.first_fuse), Int(call.count)))
}

fn calls_after_replan(edit burn: Burn, row: Row) -> List<(Int, Int)> {
  burn.replan(row) catch _ {}
  pairs(burn)
}

fn after_call(row: Row, call: DriverCall) -> Row {
  row_of(burned_in(row.bits) + span(call.first_fuse, call.first_fuse + call.count))
}

// Makes each call, finishes with the row that they leave, and returns them.
fn finish_by_calls(take burn: Burn) -> List<(Int, Int)> {
  made = pairs(burn)
  var row = burn.row
  for call in burn.driver_calls() { row = after_call(row, call) }
  burn.finish(row)
  made
}

fn calls_between(from: Int, to: Int) -> List<(Int, Int)> {
  finish_by_calls(confirmed_burn(at_version(from), to))
}
