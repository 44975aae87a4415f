// A resumed update that may already have burned fuses.
part of update

// Like a Burn, it can't be abandoned. Like an Update, it has no mask until it's confirmed.
pub unique type PartBurned {
  pub readonly spare: Slot,
  pub readonly target: Version,

  // Never lend or return this. A tool could then abandon it, or save it as an ordinary update.
  update: Update,
} must finish
  claim @spare == @update.spare and @target == @update.target

  // It had a mask, which needs an image, or else a read showed a new fuse.
  claim @update.is_written() or @update.seen.bits != u128.zero
  claim every method {
    @spare == old @spare and @target == old @target and @update.seen == old @update.seen
  }

// A refusal gives the update back, still part-burned, to be tried again or finished.
pub type PartBurnedPlan = ready(Burn) | refused(PartBurned, Refusal)

// Records a new write of the image, as `Update.record_written` does.
pub fn PartBurned.record_written(edit self) {
  claim @update.stage is :written

  @update.record_written()
}

// Records a boot, as `Update.record_boot` does.
pub fn PartBurned.record_boot(edit self, report: BootReport) {
  claim @update.stage == if old @update.stage is :started { :started } else { :booted(report) }

  @update.record_boot(report)
}

// Returns none once the new slot is confirmed again.
pub fn PartBurned.why_unconfirmed(self) -> Refusal? {
  claim (result is none) == @update.is_confirmed()
  claim if result is some(reason) { @update.is_unconfirmed_for(reason) }

  @update.why_unconfirmed()
}

// Plans the burn of the fuses that are still missing, as `Update.plan_burn` does.
pub fn PartBurned.plan_burn(take self, row: Row) -> PartBurnedPlan {
  claim (result is :ready(_))
    == ((old self).update.is_confirmed() and is_plannable(old @update.seen, row, old @target))
  claim match result {
    :ready(burn) => burn.target == old @target
      and burn.spare == old @spare
      and burn.row == row
      and burn.seen == row
      and is_pattern(row.after_burning(burn.mask).bits, burn.target)
    :refused(part, reason) => part.update.seen == (old @update.seen).after_burning(row.bits)
      and part.spare == old @spare
      and part.target == old @target
      and part.update.stage == old @update.stage
      and reason
        == ((old self).why_unconfirmed() else row_fault(old @update.seen, row, old @target))
  }

  PartBurned { spare, target, update } = take self
  match update.plan_burn(row) {
    :ready(burn) => :ready(burn)
    :refused(refused, reason) => :refused(PartBurned { spare, target, update: refused }, reason)
  }
}

// Ends the update as burned, just as `Burn.finish` does. It needs no mask or confirmation, since
// the fuses may all have taken before the power failed.
pub fn PartBurned.finish(take self, read_back: Row?) fails Misburn {
  claim succeeds == is_good_burn(old @target, old @update.seen, read_back)
  claim if fails Misburn(reason) { is_misburn(reason, old @target, old @update.seen, read_back) }

  PartBurned { update, .. } = take self
  Update { target, seen, .. } = take update
  check_burn(target, seen, read_back)
}

pub spec fn PartBurned.fuses_seen(self) -> Row { @update.seen }

pub spec fn PartBurned.is_written(self) -> Bool { @update.is_written() }

pub spec fn PartBurned.is_confirmed(self) -> Bool { @update.is_confirmed() }
