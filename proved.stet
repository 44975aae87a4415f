// Rules that span several calls, in the terms that a user of the package sees. This module is only
// here for its proofs. This file has the rules about rows, records and driver calls. Those about an
// update's whole life are in proved/updates.stet, and the steps it takes are in proved/steps.stet.
part proved/steps, proved/updates

// A claim says nothing of a call that panics, so each `panic` here is proved unreachable.
must not panic

import crc
import u128 { U128 }
import ./driver { DriverCall, any_burns, burn_exactly, burns }
import ./record { BadRecord, Record, has_good_check, is_blank }
import ./row { Row, Version, covers, has_fuse, is_pattern, is_reachable, missing_fuses }
import ./update { BootReport, Burn, PartBurned, Slot, Update, is_plannable }

// No burn at all, planned or not, gives a version that the row was said not to reach.
pub proof fn nothing_else_is_reachable(row: Row, mask: U128) {
  claim if row.after_burning(mask).decode() is :intact(version) { row.can_reach(version) }
}

// And each version that it was said to reach has a burn that gives it.
pub proof fn reachable_has_a_burn(row: Row, version: Version) {
  require row.can_reach(version)

  claim row.after_burning(missing_fuses(row, version)).decode() == :intact(version)
}

// A record with any one byte changed fails its check, and doesn't pass for blank storage either.
pub proof fn a_changed_byte_is_caught(record: Record, changed: [u8], at: Int, byte: u8) {
  require 0 <= at < 64 and byte != record.encode()[at]
  require changed == record.encode()[..].with_item_at(at, byte)

  claim changed.size == 64 and not has_good_check(changed) and not is_blank(changed)

  if at < 60 { crc.crc32_shows_change(0, record.encode()[..60], at, byte) }
}

// No call burns a fuse that any read showed burned, or one that's past the target.
pub proof fn no_call_burns_a_wrong_fuse(burn: Burn, fuse: Int) {
  require any_burns(burn.driver_calls(), fuse)

  claim 0 <= fuse < burn.target
  claim not has_fuse(burn.row.bits, fuse) and not has_fuse(burn.fuses_seen().bits, fuse)
}

// Unless the latest read was refused, making all the calls leaves exactly the target's pattern.
pub proof fn the_calls_reach_the_target(burn: Burn, after: Row) {
  require is_plannable(burn.fuses_seen(), burn.row, burn.target)
  require is_left_by(after, burn.row, burn.driver_calls())

  claim after.decode() == :intact(burn.target)
}

// If the row was intact, it's still intact wherever a power cut comes between the calls.
pub proof fn a_power_cut_damages_nothing(burn: Burn, made: Int, after: Row) {
  require burn.row.decode() is :intact(_)
  require 0 <= made <= burn.driver_calls().size
  require is_left_by(after, burn.row, burn.driver_calls()[..made])

  claim after.decode() is :intact(_)
}

// No other calls that the driver would take, in any order, burn the same fuses with fewer.
pub proof fn no_fewer_calls_would_do(burn: Burn, others: [DriverCall]) {
  require burn_exactly(others, burn.mask)

  claim burn.driver_calls().size <= others.size

  // Wherever one of our calls starts, one of the others has to.
  pigeonhole(burn.driver_calls(), call => call.first_fuse, others.map(call => call.first_fuse))
}

// The row is what the calls leave of `before`, if all their fuses take.
spec fn is_left_by(row: Row, before: Row, calls: [DriverCall]) -> Bool {
  every i in 0..128 {
    has_fuse(row.bits, i) == (has_fuse(before.bits, i) or any_burns(calls, i))
  }
}
