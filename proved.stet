// Rules that span several calls, in the terms that a user of the package sees. This file is only
// here for its proofs.

// A claim says nothing of a call that panics, so each `panic` here is proved unreachable.
must not panic

import crc
import u128 { U128 }
import ./driver { DriverCall, any_burns, burn_exactly, burns }
import ./record { BadRecord, Record, has_good_check, is_blank }
import ./row { Row, Version, covers, has_fuse, is_pattern, is_reachable, missing_fuses }
import ./update { BootReport, Burn, PartBurned, Slot, Update, is_plannable }

// No burn at all, planned or not, gives a version that the row was said not to reach.
pub proof fn nothing_else_is_reachable(row: Row, mask: U128) {
  claim if row.after_burning(mask).decode() is :intact(version) { row.can_reach(version) }
}

// And each version that it was said to reach has a burn that gives it.
pub proof fn reachable_has_a_burn(row: Row, version: Version) {
  require row.can_reach(version)

  claim row.after_burning(missing_fuses(row, version)).decode() == :intact(version)
}

// A record with any one byte changed fails its check, and doesn't pass for blank storage either.
pub proof fn a_changed_byte_is_caught(record: Record, changed: [u8], at: Int, byte: u8) {
  require 0 <= at < 64 and byte != record.encode()[at]
  require changed == record.encode()[..].with_item_at(at, byte)

  claim changed.size == 64 and not has_good_check(changed) and not is_blank(changed)

  if at < 60 { crc.crc32_shows_change(0, record.encode()[..60], at, byte) }
}

// No call burns a fuse that any read showed burned, or one that's past the target.
pub proof fn no_call_burns_a_wrong_fuse(burn: Burn, fuse: Int) {
  require any_burns(burn.driver_calls(), fuse)

  claim 0 <= fuse < burn.target
  claim not has_fuse(burn.row.bits, fuse) and not has_fuse(burn.fuses_seen().bits, fuse)
}

// Unless the latest read was refused, making all the calls leaves exactly the target's pattern.
pub proof fn the_calls_reach_the_target(burn: Burn, after: Row) {
  require is_plannable(burn.fuses_seen(), burn.row, burn.target)
  require is_left_by(after, burn.row, burn.driver_calls())

  claim after.decode() == :intact(burn.target)
}

// If the row was intact, it's still intact wherever a power cut comes between the calls.
pub proof fn a_power_cut_damages_nothing(burn: Burn, made: Int, after: Row) {
  require burn.row.decode() is :intact(_)
  require 0 <= made <= burn.driver_calls().size
  require is_left_by(after, burn.row, burn.driver_calls()[..made])

  claim after.decode() is :intact(_)
}

// No other calls that the driver would take, in any order, burn the same fuses with fewer.
pub proof fn no_fewer_calls_would_do(burn: Burn, others: [DriverCall]) {
  require burn_exactly(others, burn.mask)

  claim burn.driver_calls().size <= others.size

  // Wherever one of our calls starts, one of the others has to.
  pigeonhole(burn.driver_calls(), call => call.first_fuse, others.map(call => call.first_fuse))
}

// The row is what the calls leave of `before`, if all their fuses take.
spec fn is_left_by(row: Row, before: Row, calls: [DriverCall]) -> Bool {
  every i in 0..128 {
    has_fuse(row.bits, i) == (has_fuse(before.bits, i) or any_burns(calls, i))
  }
}

pub type Event = write | boot(BootReport)

// Takes an update through any events, and returns the row that its mask would leave, or none if it
// was refused.
pub fn run_update(first_read: Row, target: Int, running: Slot, events: [Event], row: Row) -> Row? {
  spec good_boot =
    Event.boot(BootReport { slot: running.other(), version: target, is_healthy: true })
  spec is_confirmed = events.has(:write) and events.last() == good_boot

  // The board is never locked out of its old image unless the new one has run.
  claim if succeeds and result is not none { is_confirmed }

  // The board is never left damaged, or open to an image that it used to reject.
  claim if succeeds and result is some(after) {
    after.decode() is :intact(version) and version == target and version <= 128
  }

  claim if succeeds and result is not none and first_read.decode() is :intact(before) {
    before <= target
  }

  claim if succeeds and result is not none and row.decode() is :intact(before) { before <= target }

  // A good update is never refused, and a burn in which every fuse takes never fails.
  claim succeeds
  claim if succeeds and is_confirmed and row == first_read and row.can_reach(target) {
    result is not none
  }

  var update = Update.start(first_read, target, running) catch _ { return none }
  for at, event in events {
    invariant update.is_written() == events[..at].has(:write)
    invariant update.is_confirmed()
      == (events[..at].has(:write) and events[..at].last() == good_boot)

    match event {
      :write => update.record_written()
      :boot(report) => update.record_boot(report)
    }
  }

  match update.plan_burn(row) {
    :ready(burn) => {
      after = row.after_burning(burn.mask)
      burn.finish(after)
      after
    }
    :refused(refused, _) => {
      refused.abandon()
      none
    }
  }
}

pub type Progress = waiting(Update) | burning(Burn) | part_burned(PartBurned)

pub data Outcome {
  mask: U128 = u128.zero,    // What the tool is left holding, which is zero if it never got one.
  is_success: Bool = false,  // Whether `finish` succeeded.
}

// Confirms an update, and plans it from each read in turn, whatever is refused on the way: by
// `plan_burn` until there's a mask, and then by `replan`. If it got one, it finishes with
// `read_back`.
pub fn outcome_of_reads(first_read: Row, target: Int, reads: [Row], read_back: Row) -> Outcome {
  spec is_last_good = reads.last() is some(last)
    and is_reachable(last.bits, target)
    and covers(last, first_read)
    and every row in reads { covers(last, row) }

  // No fuse is burned twice.
  claim shares_no_fuse(result.mask, first_read)
  claim every row in reads { shares_no_fuse(result.mask, row) }

  // Burning the mask never leaves the board, as it last read, at anything but the target.
  claim if result.mask != u128.zero {
    reads.last() is some(row) and is_pattern(row.after_burning(result.mask).bits, target)
  }

  // A read that has every fuse seen so far, and can reach the target, always gets its whole mask.
  claim if is_last_good {
    reads.last() is some(row) and is_pattern(row.after_burning(result.mask).bits, target)
  }

  // The tool never reports success for a board that was seen with a fuse that it shouldn't have.
  claim if result.is_success {
    is_pattern(read_back.bits, target)
      and covers(read_back, first_read)
      and every row in reads { covers(read_back, row) }
  }

  // Nor does it report failure for one that reached the target, and never showed a wrong fuse.
  claim if is_last_good and is_pattern(read_back.bits, target) { result.is_success }

  var update = Update.start(first_read, target, running: :a) catch _ { return Outcome {} }
  update.record_written()
  update.record_boot(BootReport { slot: update.spare, version: target, is_healthy: true })

  var progress = Progress.waiting(take update)
  for at, row in reads {
    invariant covers(progress.fuses_seen(), first_read)
    invariant every earlier in reads[..at] { covers(progress.fuses_seen(), earlier) }
    invariant if is_last_good {
      reads.last() is some(last) and covers(last, progress.fuses_seen())
    }

    invariant match progress {
      :waiting(waiting) => waiting.target == target
        and waiting.is_confirmed()
        and (at == 0 or not is_plannable(waiting.fuses_seen(), reads[at - 1], target))
      :burning(burn) => burn.target == target and at > 0 and burn.row == reads[at - 1]
      :part_burned(_) => false
    }

    progress = plan_from(take progress, row)
  }

  match take progress {
    :waiting(waiting) => {
      waiting.abandon()
      Outcome {}
    }
    :burning(burn) => {
      mask = burn.mask
      burn.finish(read_back) catch _ { return Outcome { mask } }
      Outcome { mask, is_success: true }
    }
    :part_burned(_) => panic("only resuming makes an update part-burned")
  }
}

// A restart pauses the update, and resumes it with that read.
pub type Step = write | boot(BootReport) | read(Row) | restart(Row)

// Takes any unfinished update through any steps.
pub fn after_steps(take first: Progress, serial: U128, steps: [Step]) -> Progress {
  // No fuse is forgotten.
  claim covers(result.fuses_seen(), (old first).fuses_seen())
  claim every step in steps { knows_fuses(result.fuses_seen(), step) }

  // Only a waiting update can be abandoned, and no other ever becomes one.
  claim if result is :waiting(_) { old first is :waiting(_) }

  // There's no mask without a good boot, of the same slot and target.
  claim result.good_boot() == (old first).good_boot()
  claim if result.is_confirmed() {
    (old first).is_confirmed() or steps.has(:boot((old first).good_boot()))
  }

  var progress = take first
  for at, step in steps {
    invariant covers(progress.fuses_seen(), (old first).fuses_seen())
    invariant every earlier in steps[..at] { knows_fuses(progress.fuses_seen(), earlier) }

    match step {
      :write => match edit progress {
        :waiting(update) => update.record_written()
        :part_burned(part) => part.record_written()
        :burning(_) => {}
      }
      :boot(report) => match edit progress {
        :waiting(update) => update.record_boot(report)
        :part_burned(part) => part.record_boot(report)
        :burning(_) => {}
      }
      :read(row) => { progress = plan_from(take progress, row) }
      :restart(row) => { progress = restart(take progress, serial, row) }
    }
  }

  progress
}

// Resumes from any bytes at all, forged or not, and then takes any steps.
pub fn after_resuming(stored: [u8], serial: U128, row: Row, steps: [Step]) -> Progress? {
  claim if result is some(:burning(burn)) {
    steps.has(:boot(BootReport { slot: burn.spare_slot(), version: burn.target, is_healthy: true }))
  }

  after_steps(try resume(stored, serial, row), serial, steps)
}

// An update's own record always resumes, whatever the row reads as.
pub fn restart(take progress: Progress, serial: U128, row: Row) -> Progress {
  claim result.good_boot() == (old progress).good_boot()
  claim result.is_written() == (old progress).is_written()
  claim result.fuses_seen() == (old progress).fuses_seen().after_burning(row.bits)
  claim not result.is_confirmed()
  claim (result is :waiting(_))
    == (old progress is :waiting(_) and covers((old progress).fuses_seen(), row))

  var storage = Storage { bytes: [], is_full: false }
  none = pause(take progress, serial, edit storage) else panic("the storage has room")
  resume(storage.bytes, serial, row) else panic("an update's own record resumes")
}

pub data Storage { bytes: List<u8>, is_full: Bool }

type StoreError = full

fn Storage.store(edit self, record: [u8]) {
  if @is_full { fail StoreError.full }
  @bytes = copy record
}

// Returns the update if the tool still has it.
pub fn pause(take progress: Progress, serial: U128, edit storage: Storage) -> Progress? {
  claim if old storage.is_full {
    result is some(kept) and identical(kept, old progress)
  } else {
    result is none and storage.bytes == (old progress).save(serial)[..]
  }

  match take progress {
    :waiting(update) => match update.pause(serial, record => storage.store(record)) {
      :paused => none
      :not_stored(kept, _) => :waiting(kept)
    }
    :burning(burn) => match burn.pause(serial, record => storage.store(record)) {
      :paused => none
      :not_stored(kept, _) => :burning(kept)
    }
    :part_burned(part) => match part.pause(serial, record => storage.store(record)) {
      :paused => none
      :not_stored(kept, _) => :part_burned(kept)
    }
  }
}

fn Progress.save(self, serial: U128) -> [u8; 64] {
  match self {
    :waiting(update) => update.save(serial)
    :burning(burn) => burn.save(serial)
    :part_burned(part) => part.save(serial)
  }
}

fn resume(stored: [u8], serial: U128, row: Row) -> Progress? {
  resumed = Update.resume(stored, serial, row) catch _ { return none }
  match take resumed {
    :nothing_saved => none
    :update(update) => :waiting(update)
    :part_burned(part) => :part_burned(part)
  }
}

fn plan_from(take progress: Progress, row: Row) -> Progress {
  match take progress {
    :waiting(update) => match update.plan_burn(row) {
      :ready(burn) => :burning(burn)
      :refused(refused, _) => :waiting(refused)
    }
    :burning(planned) => {
      var burn = take planned
      burn.replan(row) catch _ {}
      :burning(burn)
    }
    :part_burned(part) => match part.plan_burn(row) {
      :ready(burn) => :burning(burn)
      :refused(refused, _) => :part_burned(refused)
    }
  }
}

spec fn Progress.fuses_seen(self) -> Row {
  match self {
    :waiting(update) => update.fuses_seen()
    :burning(burn) => burn.fuses_seen()
    :part_burned(part) => part.fuses_seen()
  }
}

spec fn Progress.is_written(self) -> Bool {
  match self {
    :waiting(update) => update.is_written()
    :burning(_) => true
    :part_burned(part) => part.is_written()
  }
}

// It has a mask, or its slot is confirmed.
spec fn Progress.is_confirmed(self) -> Bool {
  match self {
    :waiting(update) => update.is_confirmed()
    :burning(_) => true
    :part_burned(part) => part.is_confirmed()
  }
}

// A healthy boot of the update's spare slot, at its target.
spec fn Progress.good_boot(self) -> BootReport {
  match self {
    :waiting(update) => BootReport { slot: update.spare, version: update.target, is_healthy: true }
    :burning(burn) => BootReport { slot: burn.spare_slot(), version: burn.target, is_healthy: true }
    :part_burned(part) => BootReport { slot: part.spare, version: part.target, is_healthy: true }
  }
}

spec fn knows_fuses(seen: Row, step: Step) -> Bool {
  match step {
    :read(row) | :restart(row) => covers(seen, row)
    :write | :boot(_) => true
  }
}

spec fn shares_no_fuse(mask: U128, row: Row) -> Bool {
  every i in 0..128 { not (has_fuse(mask, i) and has_fuse(row.bits, i)) }
}
