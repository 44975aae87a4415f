// A firmware update, from its start until it's burned or abandoned.
import ./row { Row, Version, fuse_count, is_reachable }

pub type Slot = a | b

pub fn Slot.other(self) -> Slot {
  claim result != self

  if self is :a { :b } else { :a }
}

// What the board said after a boot. `version` is the security version of the image that's running.
pub data BootReport { slot: Slot, version: Int, is_healthy: Bool }

// Why an update can't start, or isn't confirmed.
pub type Refusal =
  | too_high(Int)          // This holds the target.
  | too_low(Int, Version)  // This holds the target, and the lowest version that the row can reach.
  | not_written
  | not_booted
  | wrong_slot        // The board fell back to the old slot.
  | wrong_image(Int)  // This holds the version that booted.
  | unhealthy

Refusal is Shown {
  fn text(self) -> Text {
    match self {
      :too_high(target) => "version {target} needs more than the row's {fuse_count} fuses"
      :too_low(target, lowest) =>
        "version {target} is below {lowest}, the lowest that the row can reach"
      :not_written => "the new image hasn't been written"
      :not_booted => "the new image hasn't booted since it was written"
      :wrong_slot => "the board booted the old slot"
      :wrong_image(version) => "the new slot booted version {version}, which isn't the target"
      :unhealthy => "the new image reported that it isn't healthy"
    }
  }
}

type Stage = started | written | booted(BootReport)

// An update that has no mask yet, and so can still be abandoned.
pub unique type Update {
  pub readonly spare: Slot,
  pub readonly target: Version,
  row_at_start: Row,
  stage: Stage,
} must finish
  claim every method {
    @spare == old @spare and @target == old @target and @row_at_start == old @row_at_start
  }

// Starts an update to an image whose security version is `target`. A target that the fuses can't
// reach is refused here, before the tool overwrites the spare slot.
pub fn Update.start(row: Row, target: Int, running: Slot) -> Update fails Refusal {
  claim succeeds == is_reachable(row.bits, target)
  claim if succeeds {
    result.target == target and result.spare != running and result.row_at_start == row
  }

  claim if succeeds { result.stage is :started }

  if target > fuse_count { fail :too_high(target) }
  if not row.can_reach(target) { fail :too_low(target, row.lowest_reachable()) }
  Update { spare: running.other(), target, row_at_start: row, stage: :started }
}

// Records that the new image is in the spare slot. Any earlier boot was of what the slot held
// before, so it no longer counts.
pub fn Update.record_written(edit self) {
  claim @stage is :written

  @stage = :written
}

// Records a boot, in place of any earlier one. A boot before the image was written doesn't count.
pub fn Update.record_boot(edit self, report: BootReport) {
  claim @stage == if old @stage is :started { :started } else { :booted(report) }

  if @stage is not :started { @stage = :booted(report) }
}

// Returns none once the new slot is confirmed.
pub fn Update.why_unconfirmed(self) -> Refusal? {
  claim (result is none) == @is_confirmed()

  match @stage {
    :started => :not_written
    :written => :not_booted
    :booted(report) if report.slot != @spare => :wrong_slot
    :booted(report) if report.version != @target => :wrong_image(report.version)
    :booted(report) if not report.is_healthy => :unhealthy
    :booted(_) => none
  }
}

// Ends the update without a mask.
pub fn Update.abandon(take self) { Update { .. } = take self }

// The latest boot since the image was written was of that image, in the spare slot, and healthy.
pub spec fn Update.is_confirmed(self) -> Bool {
  @stage == :booted(BootReport { slot: @spare, version: @target, is_healthy: true })
}
