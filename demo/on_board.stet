// A tool that runs on the board, and so has to carry its update across reboots and power cuts.
// Start yours from `write_and_pause`, `carry_on` and `give_up`.
import fuses { BootReport, Burn, Misburn, PartBurned, Refusal, Resumed, Row, Slot, Update }
import u128
import ./board { Board, Image, StorageFull }
import ./common { abandon, no_abandoned_slot_is, start_and_write }

// Writes the image, and lets go of the update so that the tool can exit and the board can reboot.
pub fn write_and_pause(edit board: Board, image: Image, start_anyway: Bool = false) {
  claim no_abandoned_slot_is(board.default_slot)
  claim if not ((old board).is_running_healthy or start_anyway) {
    fails and identical(board, old board)
  }

  update = start_and_write(edit board, image, start_anyway)
  serial = board.serial
  match update.pause(serial, record => board.store(record)) {
    :paused => board.print("  paused")
    :not_stored(kept, reason) => {
      abandon(edit board, kept)
      fail reason
    }
  }
}

// Runs after every boot.
pub fn carry_on(edit board: Board, report: BootReport) {
  claim no_abandoned_slot_is(board.default_slot)
  claim board.running == report.slot and board.is_running_healthy == report.is_healthy
  claim if succeeds {
    any Update.resume returned resumed { is_good_boot(report, resumed) }
  }

  board.running = report.slot
  board.is_running_healthy = report.is_healthy
  resumed = Update.resume(board.stored, board.serial, board.read_fuses()) catch e {
    // A record in an unknown format may be a newer firmware's, so only a person gives that up.
    if e is not :unknown_format(_) { board.erase_record() }
    fail e
  }

  board.print("  booted slot {report.slot.name}: {resumed.message()}")
  match take resumed {
    :nothing_saved => {}
    :update(saved) => {
      var update = take saved
      update.record_boot(report)
      match update.plan_burn(board.read_fuses()) {
        :ready(burn) => burn_and_finish(edit board, burn, report.slot)
        :refused(refused, reason) => {
          abandon(edit board, refused)
          board.erase_record()
          fail reason
        }
      }
    }
    :part_burned(saved) => {
      // The fresh read may be all that shows it to be part-burned, so save that at once.
      var part = take saved
      board.store(part.save(board.serial)) catch e { board.print("  not saved: {e}") }
      part.record_boot(report)
      row = board.read_fuses()
      match part.plan_burn(row) {
        :ready(burn) => burn_and_finish(edit board, burn, report.slot)
        :refused(refused, reason) => {
          board.print("  no mask: {reason}")
          if is_settled(row, refused.target) {
            refused.finish(row) catch e {
              board.erase_record()
              fail e
            }

            board.erase_record()
          } else {
            keep_for_next_boot(edit board, refused)
          }

          // A bad boot is a failure, even if every fuse took.
          fail reason
        }
      }
    }
  }
}

// Only runs when a person asks for it. It always erases what's stored, and then fails if it
// finished a burn that had gone wrong.
pub fn give_up(edit board: Board) {
  claim no_abandoned_slot_is(board.default_slot)

  resumed = Update.resume(board.stored, board.serial, board.read_fuses()) catch e {
    board.erase_record()
    return board.print("  erased what couldn't be resumed: {e}")
  }

  outcome = match take resumed {
    :nothing_saved => "no update is saved"
    :update(update) => {
      abandon(edit board, update)
      "abandoned the update"
    }
    :part_burned(part) => {
      part.finish(board.read_fuses()) catch e {
        board.erase_record()
        fail e
      }

      "finished the update, whose fuses had all taken"
    }
  }

  board.erase_record()
  board.print("  {outcome}")
}

fn burn_and_finish(edit board: Board, take burn: Burn, new_slot: Slot) {
  // Switch slots first, since the boot loader may reject the old image once a fuse is burned.
  board.default_slot = new_slot
  var refusal: Refusal? = none
  for tries in 0..=3 {
    // Save after each read, and burn nothing until the record says that the mask is out.
    board.store(burn.save(board.serial)) catch e {
      if not is_settled(burn.row, burn.target) {
        let_go(burn)
        fail e
      }

      board.print("  not saved: {e}")
      break
    }

    if burn.mask == u128.zero or tries == 3 { break }
    board.print("  burning 0x{burn.mask.hex(1)}")
    board.burn(burn.mask)
    burn.replan(board.read_fuses()) catch e { refusal = e }  // The mask is then zero.
  }

  // Decide and finish from the same read, since a second one might differ.
  row = burn.row
  if not is_settled(row, burn.target) {
    let_go(burn)
    if refusal is some(reason) { fail reason }
    fail Misburn.wrong_row(row)
  }

  burn.finish(row) catch e {
    board.erase_record()
    fail e
  }

  board.erase_record()
}

fn keep_for_next_boot(edit board: Board, take part: PartBurned) {
  serial = board.serial
  match part.pause(serial, record => board.store(record)) {
    :paused => {}
    :not_stored(kept, reason) => {
      board.print("  not saved: {reason}")

      // The next boot resumes from the record that's already there.
      :paused = kept.pause<StorageFull>(serial, _ => {}) else panic("nothing can fail to be stored")
    }
  }
}

// Stores nothing, so the next boot resumes from the record that's already there. Only call this
// once you've tried to save the latest read.
fn let_go(take burn: Burn) {
  :paused = burn.pause<StorageFull>(u128.zero, _ => {}) else panic("nothing can fail to be stored")
}

// No later boot could do better, since the row reads as the target or can't reach it. Until then,
// only a person may end an update that has started to burn.
fn is_settled(row: Row, target: Int) -> Bool {
  row.decode() == :intact(target) or not row.can_reach(target)
}

// If an update is saved, the boot was of its image, and was healthy.
spec fn is_good_boot(report: BootReport, resumed: Resumed) -> Bool {
  match resumed {
    :nothing_saved => true
    :update(update) => report
      == BootReport { slot: update.spare, version: update.target, is_healthy: true }
    :part_burned(part) => report
      == BootReport { slot: part.spare, version: part.target, is_healthy: true }
  }
}
