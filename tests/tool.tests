// What a tool does with the update that the tests of saving share. It's on board 7, from version 3
// in slot a to version 5 in slot b.
import fuses { BootReport, Burn, PartBurned, Plan, Refusal, Resumed, Row, Update }
import u128 { U128 }
import ./plain { row_of_bits }

pub const serial = U128 { low: 7 }
pub const good_boot = BootReport { slot: :b, version: 5, is_healthy: true }

pub fn started() -> Update {
  Update.start(row_of_bits(0x07), 5, running: :a) catch e { panic("{e}") }
}

pub fn written() -> Update {
  var update = started()
  update.record_written()
  update
}

pub fn confirmed() -> Update {
  var update = written()
  update.record_boot(good_boot)
  update
}

pub fn burning() -> Burn { burn_of(confirmed().plan_burn(row_of_bits(0x07))) }

pub fn burn_of(take plan: Plan) -> Burn {
  match take plan {
    :ready(burn) => burn
    :refused(update, reason) => {
      update.abandon()
      panic("the plan was refused: {reason}")
    }
  }
}

// Asks for a plan, and then ends the update.
pub fn refusal_of(take update: Update, bits: u64) -> Refusal? {
  match update.plan_burn(row_of_bits(bits)) {
    :ready(burn) => {
      burn.finish(none) catch _ {}
      none
    }
    :refused(refused, reason) => {
      refused.abandon()
      reason
    }
  }
}

pub fn record_of(take update: Update) -> [u8; 64] {
  stored = update.save(serial)
  update.abandon()
  stored
}

pub fn resume(stored: [u8], bits: u64) -> Resumed {
  Update.resume(stored, serial, row_of_bits(bits))
}

pub fn ordinary(take resumed: Resumed) -> Update {
  :update(update) = take resumed else panic("the update isn't an ordinary one")
  update
}

pub fn part_burned(take resumed: Resumed) -> PartBurned {
  :part_burned(part) = take resumed else panic("the update isn't part-burned")
  part
}

pub fn end(take resumed: Resumed) {
  match take resumed {
    :nothing_saved => {}
    :update(update) => update.abandon()
    :part_burned(part) => part.finish(none) catch _ {}
  }
}
