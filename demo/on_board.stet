// A tool that runs on the board, and so has to carry its update across reboots and power cuts.
// Start yours from `write_and_pause`, `carry_on` and `give_up`.
import fuses { BootReport, Burn, Misburn, PartBurned, Refusal, Resumed, Row, Slot, Update }
import u128
import ./board { Board, Image }
import ./common { abandon, max_tries, no_abandoned_slot_is, start_and_write }

// An update that may have burned fuses, and so can only be finished or paused.
type Burning = planned(Burn) | part_burned(PartBurned)

// Writes the image, and lets go of the update so that the tool can exit and the board can reboot.
pub fn write_and_pause(edit board: Board, image: Image, start_anyway: Bool = false) {
  claim no_abandoned_slot_is(board.default_slot)
  claim if not ((old board).is_running_healthy or start_anyway) {
    fails and identical(board, old board)
  }

  update = start_and_write(edit board, image, start_anyway)
  serial = board.serial
  match update.pause(serial, record => board.store(record)) {
    :paused => board.print("  paused")
    :not_stored(kept, reason) => {
      abandon(edit board, kept)
      fail reason
    }
  }
}

// Runs after every boot.
pub fn carry_on(edit board: Board, report: BootReport) {
  claim no_abandoned_slot_is(board.default_slot)
  claim board.running == report.slot and board.is_running_healthy == report.is_healthy
  claim if succeeds {
    any Update.resume returned resumed { is_good_boot(report, resumed) }
  }

  board.running = report.slot
  board.is_running_healthy = report.is_healthy
  resumed = Update.resume(board.stored, board.serial, board.read_fuses()) catch e {
    // A record in an unknown format may be a newer firmware's, so only a person gives that up.
    if e is not :unknown_format(_) { board.erase_record() }
    fail e
  }

  board.print("  booted slot {report.slot.name}: {resumed.message()}")
  match take resumed {
    :nothing_saved => {}
    :update(update) => carry_on_ordinary(edit board, update, report)
    :part_burned(part) => carry_on_part_burned(edit board, part, report)
  }
}

// Only runs when a person asks for it. It always erases what's stored, and then fails if it
// finished a burn that had gone wrong.
pub fn give_up(edit board: Board) {
  claim no_abandoned_slot_is(board.default_slot)

  resumed = Update.resume(board.stored, board.serial, board.read_fuses()) catch e {
    board.erase_record()
    return board.print("  erased what couldn't be resumed: {e}")
  }

  match take resumed {
    :nothing_saved => {
      board.erase_record()
      board.print("  no update is saved")
    }
    :update(update) => {
      abandon_and_erase(edit board, update)
      board.print("  abandoned the update")
    }
    :part_burned(part) => {
      finish_and_erase(edit board, :part_burned(part), board.read_fuses())
      board.print("  finished the update, whose fuses had all taken")
    }
  }
}

fn carry_on_ordinary(edit board: Board, take update: Update, report: BootReport) {
  update.record_boot(report)
  match update.plan_burn(board.read_fuses()) {
    :ready(burn) => burn_and_finish(edit board, burn, report.slot)
    :refused(refused, reason) => {
      abandon_and_erase(edit board, refused)
      fail reason
    }
  }
}

fn carry_on_part_burned(edit board: Board, take part: PartBurned, report: BootReport) {
  // The fresh read may be all that shows it to be part-burned, so save that at once.
  try_to_save(edit board, part)
  part.record_boot(report)
  row = board.read_fuses()
  match part.plan_burn(row) {
    :ready(burn) => burn_and_finish(edit board, burn, report.slot)
    :refused(refused, reason) => {
      board.print("  no mask: {reason}")
      finish_or_keep(edit board, refused, row)
      fail reason  // A bad boot is a failure, even if every fuse took.
    }
  }
}

fn finish_or_keep(edit board: Board, take part: PartBurned, row: Row) {
  if is_settled(row, part.target) {
    finish_and_erase(edit board, :part_burned(part), row)
  } else {
    try_to_save(edit board, part)
    let_go(:part_burned(part))
  }
}

fn burn_and_finish(edit board: Board, take burn: Burn, new_slot: Slot) {
  // Switch slots first, since the boot loader may reject the old image once a fuse is burned.
  board.default_slot = new_slot
  burn_until_settled(edit board, edit burn) catch e {
    let_go(:planned(burn))
    fail e
  }

  // Finish from the read that was settled, since a second one might differ.
  row = burn.row
  finish_and_erase(edit board, :planned(burn), row)
}

// If this fails, the update has to be kept for the next boot.
fn burn_until_settled(edit board: Board, edit burn: Burn) {
  // Burn nothing until the record says that the mask is out, and save again after each read.
  save_burn(edit board, burn)
  var refusal: Refusal? = none
  for _ in 0..max_tries {
    if burn.mask == u128.zero { break }
    board.print("  burning 0x{burn.mask.hex(1)}")
    board.burn(burn.mask)
    burn.replan(board.read_fuses()) catch e { refusal = e }  // The mask is then zero.
    save_burn(edit board, burn)
  }

  if is_settled(burn.row, burn.target) { return }
  if refusal is some(reason) { fail reason }
  fail Misburn.wrong_row(burn.row)
}

// A settled burn has nothing left to burn, so it can go on to its end without a new record.
fn save_burn(edit board: Board, burn: Burn) {
  board.store(burn.save(board.serial)) catch e {
    if not is_settled(burn.row, burn.target) { fail e }
    board.print("  not saved: {e}")
  }
}

fn try_to_save(edit board: Board, part: PartBurned) {
  board.store(part.save(board.serial)) catch e { board.print("  not saved: {e}") }
}

// No later boot could do better, since the row reads as the target or can't reach it. Until then,
// only a person may end an update that has started to burn.
fn is_settled(row: Row, target: Int) -> Bool {
  row.decode() == :intact(target) or not row.can_reach(target)
}

fn abandon_and_erase(edit board: Board, take update: Update) {
  abandon(edit board, update)
  board.erase_record()
}

// The update ends even if `finish` fails, so its record is erased either way.
fn finish_and_erase(edit board: Board, take update: Burning, row: Row) {
  var misburn: Misburn? = none
  match take update {
    :planned(burn) => burn.finish(row) catch e { misburn = e }
    :part_burned(part) => part.finish(row) catch e { misburn = e }
  }

  board.erase_record()
  if misburn is some(reason) { fail reason }
}

// Pauses without storing anything, so the next boot resumes from the record that's already there.
// Only call this once you've tried to save the latest read.
fn let_go(take update: Burning) {
  match take update {
    :planned(burn) => { :paused = burn.pause(u128.zero, store_nothing) else never }
    :part_burned(part) => { :paused = part.pause(u128.zero, store_nothing) else never }
  }
}

// This can't fail, but `pause` only takes a function that names a failure type.
fn store_nothing(_record: [u8]) fails NeverFails {}

type NeverFails {}

// If an update is saved, the boot was of its image, and was healthy.
spec fn is_good_boot(report: BootReport, resumed: Resumed) -> Bool {
  match resumed {
    :nothing_saved => true
    :update(update) => report
      == BootReport { slot: update.spare, version: update.target, is_healthy: true }
    :part_burned(part) => report
      == BootReport { slot: part.spare, version: part.target, is_healthy: true }
  }
}
