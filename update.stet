// A firmware update, from its start until it's burned or abandoned.
part saving, part_burned

import u128 { U128 }
import ./driver { DriverCall, are_calls_for, calls_for }
import ./record { BadRecord, Record, has_good_check, holds, is_blank, is_first_fault, is_possible }
import ./row {
  Position, Row, Version, covers, fuse_count, has_fuse, is_pattern, is_reachable, missing_fuses,
}

pub type Slot = a | b

pub fn Slot.other(self) -> Slot {
  claim result != self

  if self is :a { :b } else { :a }
}

// What the board said after a boot. `version` is the security version of the image that's running.
pub data BootReport { slot: Slot, version: Int, is_healthy: Bool }

// Why an update can't start, or can't have a mask.
pub type Refusal =
  | too_high(Int)          // This holds the target.
  | too_low(Int, Version)  // This holds the target, and the lowest version that the row can reach.
  | not_written
  | not_booted
  | wrong_slot        // The board fell back to the old slot.
  | wrong_image(Int)  // This holds the version that booted.
  | unhealthy
  // A fuse that was burned reads as unburned, so a read was bad or the board changed.
  | fuse_cleared

Refusal is Shown {
  fn text(self) -> Text {
    match self {
      :too_high(target) => "version {target} needs more than the row's {fuse_count} fuses"
      :too_low(target, lowest) =>
        "version {target} is below {lowest}, the lowest that the row can reach"
      :not_written => "the new image hasn't been written"
      :not_booted => "the new image hasn't booted since it was written"
      :wrong_slot => "the board booted the old slot"
      :wrong_image(version) => "the new slot booted version {version}, which isn't the target"
      :unhealthy => "the new image reported that it isn't healthy"
      :fuse_cleared => "a fuse that was burned now reads as unburned"
    }
  }
}

type Stage = started | written | booted(BootReport)

// An update that has no mask yet, and so can still be abandoned.
pub unique type Update {
  pub readonly spare: Slot,
  pub readonly target: Version,
  seen: Row,  // Every fuse that any read has shown burned.
  stage: Stage,
} must finish
  claim every method {
    @spare == old @spare and @target == old @target and @seen == old @seen
  }

// An update whose mask has been handed out. Fuses may have been burned, so it can't be abandoned.
pub unique type Burn {
  pub readonly mask: U128,
  pub readonly target: Version,
  pub readonly row: Row,  // The latest read, which the mask is for.
  seen: Row,              // Every fuse that any read has shown burned.
  spare: Slot,            // A resumed update has to see this slot boot again.
} must finish
  // The mask has no fuse that's already burned, whichever read showed it.
  claim every i in 0..128 { not (has_fuse(@mask, i) and has_fuse(@row.bits, i)) }
  claim every i in 0..128 { not (has_fuse(@mask, i) and has_fuse(@seen.bits, i)) }

  // Burning it leaves exactly the target's pattern. If the latest read was refused, it's empty.
  claim if is_plannable(@seen, @row, @target) {
    is_pattern(@row.after_burning(@mask).bits, @target)
  } else {
    @mask == u128.zero
  }

// A refusal gives the update back, to be tried again or abandoned.
pub type Plan = ready(Burn) | refused(Update, Refusal)

// Why a burn can't be shown to have worked.
pub type Misburn =
  | not_read_back
  | wrong_row(Row)
  // The row read back as the target, but an earlier read had more. This holds the highest of them.
  | stray_fuse(Position)

Misburn is Shown {
  fn text(self) -> Text {
    match self {
      :not_read_back => "the fuses weren't read back after the burn"
      :wrong_row(row) => "the burn left the fuses at 0x{row.bits.hex(32)}, which isn't the target"
      :stray_fuse(position) =>
        "fuse {position} isn't part of the target, but an earlier read showed it burned"
    }
  }
}

// Starts an update to an image whose security version is `target`. A target that the fuses can't
// reach is refused here, before the tool overwrites the spare slot.
pub fn Update.start(row: Row, target: Int, running: Slot) -> Update fails Refusal {
  claim succeeds == is_reachable(row.bits, target)
  claim if succeeds {
    result.target == target and result.spare != running and result.seen == row
  }

  claim if succeeds { result.stage is :started }
  claim if fails Refusal(reason) {
    reason
      == if target > 128 { :too_high(target) } else { :too_low(target, row.lowest_reachable()) }
  }

  if target > fuse_count { fail :too_high(target) }
  if not row.can_reach(target) { fail :too_low(target, row.lowest_reachable()) }
  Update { spare: running.other(), target, seen: row, stage: :started }
}

// Records that the new image is in the spare slot. Any earlier boot was of what the slot held
// before, so it no longer counts.
pub fn Update.record_written(edit self) {
  claim @stage is :written

  @stage = :written
}

// Records a boot, in place of any earlier one. A boot before the image was written doesn't count.
pub fn Update.record_boot(edit self, report: BootReport) {
  claim @stage == if old @stage is :started { :started } else { :booted(report) }

  if @stage is not :started { @stage = :booted(report) }
}

// Returns none once the new slot is confirmed.
pub fn Update.why_unconfirmed(self) -> Refusal? {
  claim (result is none) == @is_confirmed()
  claim if result is some(reason) { @is_unconfirmed_for(reason) }

  match @stage {
    :started => :not_written
    :written => :not_booted
    :booted(report) if report.slot != @spare => :wrong_slot
    :booted(report) if report.version != @target => :wrong_image(report.version)
    :booted(report) if not report.is_healthy => :unhealthy
    :booted(_) => none
  }
}

// Ends the update without a mask.
pub fn Update.abandon(take self) { Update { .. } = take self }

// Plans the burn, if the new slot is confirmed. The board has rebooted since the update started, so
// `row` should be a fresh read. Its burned fuses are remembered even if the plan is refused.
pub fn Update.plan_burn(take self, row: Row) -> Plan {
  claim (result is :ready(_))
    == ((old self).is_confirmed() and is_plannable(old @seen, row, old @target))
  claim match result {
    :ready(burn) => burn.target == old @target
      and burn.spare == old @spare
      and burn.row == row
      and burn.seen == row
      and is_pattern(row.after_burning(burn.mask).bits, burn.target)
    :refused(update, _) => update.seen == (old @seen).after_burning(row.bits)
      and update.spare == old @spare
      and update.target == old @target
      and update.stage == old @stage
  }

  // What's wrong with the slot comes before what's wrong with the row.
  claim if result is :refused(_, reason) {
    if (old self).is_confirmed() {
      reason == row_fault(old @seen, row, old @target)
    } else {
      (old self).is_unconfirmed_for(reason)
    }
  }

  if (@why_unconfirmed() else row_refusal(@seen, row, @target)) is some(refusal) {
    @seen = @seen.after_burning(row.bits)
    return :refused(take self, refusal)
  }

  Update { spare, target, .. } = take self
  :ready(Burn { mask: missing_fuses(row, target), target, row, seen: row, spare })
}

fn row_refusal(earlier: Row, row: Row, target: Version) -> Refusal? {
  claim (result is none) == is_plannable(earlier, row, target)
  claim if result is some(reason) { reason == row_fault(earlier, row, target) }

  if row.after_burning(earlier.bits) != row { return :fuse_cleared }
  if not row.can_reach(target) { return :too_low(target, row.lowest_reachable()) }
  none
}

// Returns the calls to the fuse driver that burn the mask, lowest first. Make the first, and then
// `replan` and ask again, since the rest would damage the row if one of its fuses didn't take.
pub fn Burn.driver_calls(self) -> List<DriverCall> {
  claim are_calls_for(result, @mask)

  // The first call starts at the lowest fuse that the latest read shows unburned.
  claim if result.size > 0 { result[0].first_fuse == @row.bits.bit_not().trailing_zeros() }

  calls_for(@mask)
}

// Plans again from a fresh read, after a burn that left some fuses unburned. The new mask has just
// those, and is zero if there are none. A refusal also makes it zero, since the old mask may have
// fuses that this read shows burned.
pub fn Burn.replan(edit self, row: Row) fails Refusal {
  claim succeeds == is_plannable(old @seen, row, old @target)
  claim if fails Refusal(reason) { reason == row_fault(old @seen, row, old @target) }
  claim @row == row and @seen == (old @seen).after_burning(row.bits) and @target == old @target
  claim @spare == old @spare
  claim if succeeds {
    is_pattern(row.after_burning(@mask).bits, @target)
  } else {
    @mask == u128.zero
  }

  refusal = row_refusal(@seen, row, @target)
  @row = row
  @seen = @seen.after_burning(row.bits)
  @mask = if refusal is none { missing_fuses(row, @target) } else { u128.zero }
  if refusal is some(reason) { fail reason }
}

// Ends the update as burned, even if it fails. `read_back` is the row as it was read after the
// burn, or none if it couldn't be read. A fuse that any read showed burned counts as burned.
pub fn Burn.finish(take self, read_back: Row?) fails Misburn {
  claim succeeds == is_good_burn(old @target, old @seen, read_back)
  claim if fails Misburn(reason) { is_misburn(reason, old @target, old @seen, read_back) }

  Burn { target, seen, .. } = take self
  check_burn(target, seen, read_back)
}

fn check_burn(target: Version, seen: Row, read_back: Row?) fails Misburn {
  row = read_back else fail :not_read_back
  if row.decode() != :intact(target) { fail :wrong_row(row) }
  if not seen.can_reach(target) { fail :stray_fuse(seen.lowest_reachable() - 1) }
}

pub spec fn Update.fuses_seen(self) -> Row { @seen }

pub spec fn Burn.fuses_seen(self) -> Row { @seen }

pub spec fn Burn.spare_slot(self) -> Slot { @spare }

pub spec fn Update.is_written(self) -> Bool { @stage is not :started }

// The latest boot since the image was written was of that image, in the spare slot, and healthy.
pub spec fn Update.is_confirmed(self) -> Bool {
  @stage == :booted(BootReport { slot: @spare, version: @target, is_healthy: true })
}

// The reason is true, and none applies that comes before it. A version or a health report means
// nothing if it's from the wrong slot, and nor does the health of the wrong image.
spec fn Update.is_unconfirmed_for(self, reason: Refusal) -> Bool {
  match reason {
    :not_written => @stage is :started
    :not_booted => @stage is :written
    :wrong_slot => @stage is :booted(report) and report.slot != @spare
    :wrong_image(version) => @stage is :booted(report)
      and report.slot == @spare
      and report.version == version
      and version != @target
    :unhealthy =>
      @stage == :booted(BootReport { slot: @spare, version: @target, is_healthy: false })
    :too_high(_) | :too_low(_, _) | :fuse_cleared => false
  }
}

// Why a row isn't plannable. A read that lost a fuse can't be trusted to say what's reachable.
spec fn row_fault(earlier: Row, row: Row, target: Int) -> Refusal {
  if covers(row, earlier) { :too_low(target, row.lowest_reachable()) } else { :fuse_cleared }
}

// The row still has every fuse that the earlier reads showed, and can still reach the target.
pub spec fn is_plannable(earlier: Row, row: Row, target: Int) -> Bool {
  is_reachable(row.bits, target) and covers(row, earlier)
}

spec fn reads_as(target: Int, read_back: Row?) -> Bool {
  read_back is some(row) and is_pattern(row.bits, target)
}

// The row read back as the target, and no earlier read had a fuse past it.
spec fn is_good_burn(target: Int, seen: Row, read_back: Row?) -> Bool {
  reads_as(target, read_back) and is_reachable(seen.bits, target)
}

// The reason is true, and none applies that comes before it.
spec fn is_misburn(reason: Misburn, target: Int, seen: Row, read_back: Row?) -> Bool {
  match reason {
    :not_read_back => read_back is none
    :wrong_row(reported) => read_back == reported and not reads_as(target, read_back)
    :stray_fuse(position) => reads_as(target, read_back)
      and position >= target
      and has_fuse(seen.bits, position)
      and is_reachable(seen.bits, position + 1)
  }
}
