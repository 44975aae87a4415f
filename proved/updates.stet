// The rules that hold over the whole life of an update. `take_step` is the one way to move it on.
// The fewer kinds of step that a function here allows, the more exactly it can say what they give:
// - `after_writes_and_boots` says when an update is confirmed, and what its first mask leaves.
//   That's rules 4 to 6 in NOTES.md.
// - `after_reads` goes on from a confirmed update, and says which mask its reads leave and when
//   `finish` succeeds. That's rules 3, 4 and 8.
// - `after_steps` and `after_resuming` allow any step, restarts included. They say that no fuse is
//   forgotten, no mask comes without a good boot, and no burn can be abandoned, as in
//   rules 9 to 11.
part of proved

// Starts an update, takes any writes and boots, and plans it from `row`. Returns the row that its
// mask would leave, or none if it was refused.
pub fn after_writes_and_boots(
  first_read: Row,
  target: Int,
  running: Slot,
  steps: [Step],
  row: Row,
) -> Row? {
  require every step in steps { step is (:write | :boot(_)) }

  spec good_boot =
    Step.boot(BootReport { slot: running.other(), version: target, is_healthy: true })
  spec is_confirmed = steps.has(:write) and steps.last() == good_boot

  // The board is never locked out of its old image unless the new one has run.
  claim if succeeds and result is not none { is_confirmed }

  // The board is never left damaged, or open to an image that it used to reject.
  claim if succeeds and result is some(after) {
    after.decode() is :intact(version) and version == target and version <= 128
  }

  claim if succeeds and result is not none and first_read.decode() is :intact(before) {
    before <= target
  }

  claim if succeeds and result is not none and row.decode() is :intact(before) { before <= target }

  // A good update is never refused, and a burn in which every fuse takes never fails.
  claim succeeds
  claim if succeeds and is_confirmed and row == first_read and row.can_reach(target) {
    result is not none
  }

  update = Update.start(first_read, target, running) catch _ { return none }
  var progress = Progress.waiting(take update)
  for at, step in steps {
    invariant progress is :waiting(_) and progress.fuses_seen() == first_read
    invariant Step.boot(progress.good_boot()) == good_boot
    invariant progress.is_written() == steps[..at].has(:write)
    invariant progress.is_confirmed()
      == (steps[..at].has(:write) and steps[..at].last() == good_boot)

    progress = take_step(take progress, step)
  }

  match take_step(take progress, :read(row)) {
    :waiting(refused) => {
      refused.abandon()
      none
    }
    :burning(burn) => {
      after = row.after_burning(burn.mask)
      burn.finish(after)
      after
    }
    :part_burned(_) => panic("only resuming makes an update part-burned")
  }
}

pub data Outcome {
  mask: U128 = u128.zero,    // What the tool is left holding, which is zero if it never got one.
  is_success: Bool = false,  // Whether `finish` succeeded.
}

// Confirms an update, and plans it from each read in turn, whatever is refused on the way: by
// `plan_burn` until there's a mask, and then by `replan`. If it got one, it finishes with
// `read_back`.
pub fn after_reads(first_read: Row, target: Int, reads: [Row], read_back: Row) -> Outcome {
  spec is_last_good = reads.last() is some(last)
    and is_reachable(last.bits, target)
    and covers(last, first_read)
    and every row in reads { covers(last, row) }

  // No fuse is burned twice.
  claim shares_no_fuse(result.mask, first_read)
  claim every row in reads { shares_no_fuse(result.mask, row) }

  // Burning the mask never leaves the board, as it last read, at anything but the target.
  claim if result.mask != u128.zero {
    reads.last() is some(row) and is_pattern(row.after_burning(result.mask).bits, target)
  }

  // A read that has every fuse seen so far, and can reach the target, always gets its whole mask.
  claim if is_last_good {
    reads.last() is some(row) and is_pattern(row.after_burning(result.mask).bits, target)
  }

  // The tool never reports success for a board that was seen with a fuse that it shouldn't have.
  claim if result.is_success {
    is_pattern(read_back.bits, target)
      and covers(read_back, first_read)
      and every row in reads { covers(read_back, row) }
  }

  // Nor does it report failure for one that reached the target, and never showed a wrong fuse.
  claim if is_last_good and is_pattern(read_back.bits, target) { result.is_success }

  var update = Update.start(first_read, target, running: :a) catch _ { return Outcome {} }
  update.record_written()
  update.record_boot(BootReport { slot: update.spare, version: target, is_healthy: true })

  var progress = Progress.waiting(take update)
  for at, row in reads {
    invariant covers(progress.fuses_seen(), first_read)
    invariant every earlier in reads[..at] { covers(progress.fuses_seen(), earlier) }
    invariant if is_last_good {
      reads.last() is some(last) and covers(last, progress.fuses_seen())
    }

    invariant match progress {
      :waiting(waiting) => waiting.target == target
        and waiting.is_confirmed()
        and (at == 0 or not is_plannable(waiting.fuses_seen(), reads[at - 1], target))
      :burning(burn) => burn.target == target and at > 0 and burn.row == reads[at - 1]
      :part_burned(_) => false
    }

    progress = take_step(take progress, :read(row))
  }

  match take progress {
    :waiting(waiting) => {
      waiting.abandon()
      Outcome {}
    }
    :burning(burn) => {
      mask = burn.mask
      burn.finish(read_back) catch _ { return Outcome { mask } }
      Outcome { mask, is_success: true }
    }
    :part_burned(_) => panic("only resuming makes an update part-burned")
  }
}

// Takes any unfinished update through any steps.
pub fn after_steps(take first: Progress, serial: U128, steps: [Step]) -> Progress {
  // No fuse is forgotten.
  claim covers(result.fuses_seen(), (old first).fuses_seen())
  claim every step in steps { knows_fuses(result.fuses_seen(), step) }

  // Only a waiting update can be abandoned, and no other ever becomes one.
  claim if result is :waiting(_) { old first is :waiting(_) }

  // There's no mask without a good boot, of the same slot and target.
  claim result.good_boot() == (old first).good_boot()
  claim if result.is_confirmed() {
    (old first).is_confirmed() or steps.has(:boot((old first).good_boot()))
  }

  var progress = take first
  for at, step in steps {
    invariant covers(progress.fuses_seen(), (old first).fuses_seen())
    invariant every earlier in steps[..at] { knows_fuses(progress.fuses_seen(), earlier) }

    progress = take_step(take progress, step, serial)
  }

  progress
}

// Resumes from any bytes at all, forged or not, and then takes any steps.
pub fn after_resuming(stored: [u8], serial: U128, row: Row, steps: [Step]) -> Progress? {
  claim if result is some(:burning(burn)) {
    steps.has(:boot(BootReport { slot: burn.spare_slot(), version: burn.target, is_healthy: true }))
  }

  after_steps(try resume(stored, serial, row), serial, steps)
}

spec fn knows_fuses(seen: Row, step: Step) -> Bool {
  match step {
    :read(row) | :restart(row) => covers(seen, row)
    :write | :boot(_) => true
  }
}

spec fn shares_no_fuse(mask: U128, row: Row) -> Bool {
  every i in 0..128 { not (has_fuse(mask, i) and has_fuse(row.bits, i)) }
}
