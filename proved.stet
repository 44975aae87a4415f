// Rules that span several calls, in the terms that a user of the package sees. This file is only
// here for its proofs.
import u128 { U128 }
import ./row { Row, Version, missing_fuses }
import ./update { BootReport, Slot, Update }

// No burn at all, planned or not, gives a version that the row was said not to reach.
pub proof fn nothing_else_is_reachable(row: Row, mask: U128) {
  claim if row.after_burning(mask).decode() is :intact(version) { row.can_reach(version) }
}

// And each version that it was said to reach has a burn that gives it.
pub proof fn reachable_has_a_burn(row: Row, version: Version) {
  require row.can_reach(version)

  claim row.after_burning(missing_fuses(row, version)).decode() == :intact(version)
}

pub type Event = write | boot(BootReport)

// Takes an update through any events, and returns the row that its mask would leave, or none if it
// was refused.
pub fn run_update(first_read: Row, target: Int, running: Slot, events: [Event], row: Row) -> Row? {
  spec good_boot =
    Event.boot(BootReport { slot: running.other(), version: target, is_healthy: true })
  spec is_confirmed = events.has(:write) and events.last() == good_boot

  // The board is never locked out of its old image unless the new one has run.
  claim if succeeds and result is not none { is_confirmed }

  // The board is never left damaged, or open to an image that it used to reject.
  claim if succeeds and result is some(after) {
    after.decode() is :intact(version) and version == target and version <= 128
  }

  claim if succeeds and result is not none and first_read.decode() is :intact(before) {
    before <= target
  }

  claim if succeeds and result is not none and row.decode() is :intact(before) { before <= target }

  // A good update is never refused, and a burn in which every fuse takes never fails.
  claim succeeds
  claim if succeeds and is_confirmed and row == first_read and row.can_reach(target) {
    result is not none
  }

  var update = Update.start(first_read, target, running) catch _ { return none }
  for at, event in events {
    invariant update.is_written() == events[..at].has(:write)
    invariant update.is_confirmed()
      == (events[..at].has(:write) and events[..at].last() == good_boot)

    match event {
      :write => update.record_written()
      :boot(report) => update.record_boot(report)
    }
  }

  match update.plan_burn(row) {
    :ready(burn) => {
      after = row.after_burning(burn.mask)
      burn.finish(after)
      after
    }
    :refused(refused, _) => {
      refused.abandon()
      none
    }
  }
}
