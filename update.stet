// A firmware update, from its start until it's burned or abandoned.
import ./row { Row, Version, fuse_count, is_reachable }

pub type Slot = a | b

pub fn Slot.other(self) -> Slot {
  claim result != self

  if self is :a { :b } else { :a }
}

// Why an update can't start.
pub type Refusal =
  | too_high(Int)          // This holds the target.
  | too_low(Int, Version)  // This holds the target, and the lowest version that the row can reach.

Refusal is Shown {
  fn text(self) -> Text {
    match self {
      :too_high(target) => "version {target} needs more than the row's {fuse_count} fuses"
      :too_low(target, lowest) =>
        "version {target} is below {lowest}, the lowest that the row can reach"
    }
  }
}

// An update that has no mask yet, and so can still be abandoned.
pub unique type Update {
  pub readonly spare: Slot,
  pub readonly target: Version,
  row_at_start: Row,
} must finish

// Starts an update to an image whose security version is `target`. A target that the fuses can't
// reach is refused here, before the tool overwrites the spare slot.
pub fn Update.start(row: Row, target: Int, running: Slot) -> Update fails Refusal {
  claim succeeds == is_reachable(row.bits, target)
  claim if succeeds {
    result.target == target and result.spare != running and result.row_at_start == row
  }

  if target > fuse_count { fail :too_high(target) }
  if not row.can_reach(target) { fail :too_low(target, row.lowest_reachable()) }
  Update { spare: running.other(), target, row_at_start: row }
}

// Ends the update without a mask.
pub fn Update.abandon(take self) { Update { .. } = take self }
