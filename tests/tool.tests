// What a tool does with an update, for the tests to share. Unless a helper is told otherwise, the
// update is of board 7, from version 3 in slot a to version 5 in slot b.
import fuses { BootReport, Burn, PartBurned, Plan, Refusal, Resumed, Row, Slot, Update }
import u128 { U128 }
import ./plain { row_of_bits }

pub const serial = U128 { low: 7 }
pub const version_3 = Row { bits: U128 { low: 0x07 } }
pub const good_boot = BootReport { slot: :b, version: 5, is_healthy: true }

pub fn started(row: Row = version_3, target: Int = 5, running: Slot = :a) -> Update {
  Update.start(row, target, running) catch e { panic("{e}") }
}

pub fn written() -> Update {
  var update = started()
  update.record_written()
  update
}

// Records a write, and a healthy boot of the update's own slot and target.
pub fn confirmed(take update: Update) -> Update {
  update.record_written()
  update.record_boot(BootReport { slot: update.spare, version: update.target, is_healthy: true })
  update
}

// If the plan was refused, this abandons the update and fails with the reason.
pub fn burn_of(take plan: Plan) -> Burn {
  match take plan {
    :ready(burn) => burn
    :refused(update, reason) => {
      update.abandon()
      fail reason
    }
  }
}

// Takes an update as far as its first mask, with a row that reads the same throughout.
pub fn confirmed_burn(row: Row = version_3, target: Int = 5, running: Slot = :a) -> Burn {
  var update = started(row, target, running)
  update.record_written()
  update.record_boot(BootReport { slot: running.other(), version: target, is_healthy: true })
  burn_of(update.plan_burn(row)) catch e { panic("the plan was refused: {e}") }
}

// Gets the mask 0x18, and plans again from each read, whether or not that's refused.
pub fn burn_after(reads: [Row]) -> Burn {
  var burn = confirmed_burn()
  for row in reads {
    burn.replan(row) catch _ {}
  }

  burn
}

pub fn rest_of_burn(take part: PartBurned, row: Row) -> Burn {
  :ready(burn) = part.plan_burn(row) else panic("the plan was refused")
  burn
}

// Asks for a plan, and then ends the update.
pub fn refusal_of(take update: Update, bits: u64) -> Refusal? {
  match update.plan_burn(row_of_bits(bits)) {
    :ready(burn) => {
      burn.finish(none) catch _ {}
      none
    }
    :refused(refused, reason) => {
      refused.abandon()
      reason
    }
  }
}

pub fn record_of(take update: Update) -> [u8; 64] {
  stored = update.save(serial)
  update.abandon()
  stored
}

pub fn resume(stored: [u8], bits: u64) -> Resumed {
  Update.resume(stored, serial, row_of_bits(bits))
}

pub fn ordinary(take resumed: Resumed) -> Update {
  :update(update) = take resumed else panic("the update isn't an ordinary one")
  update
}

pub fn part_burned(take resumed: Resumed) -> PartBurned {
  :part_burned(part) = take resumed else panic("the update isn't part-burned")
  part
}

// Ends whatever was resumed, since a test can't just drop it.
pub fn discard(take resumed: Resumed) {
  match take resumed {
    :nothing_saved => {}
    :update(update) => update.abandon()
    :part_burned(part) => part.finish(none) catch _ {}
  }
}
