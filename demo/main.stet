// Update tools for a simulated board. To write one that runs on another machine, start from
// `install`, or from `install_by_calls` to use the fuse driver. For one that runs on the board,
// start from `write_and_pause`, `carry_on` and `give_up`. Only pass `start_anyway` when a person
// asks for it, since that update may overwrite the only healthy image.
import fuses { BootReport, Burn, Misburn, PartBurned, Refusal, Resumed, Row, Slot, Update }
import u128 { U128 }

data Image { version: Int, is_healthy: Bool = true }

type Board {
  row: Row,
  running: Slot = :a,  // The slot that the latest boot ran.
  is_running_healthy: Bool = true,  // What that boot reported. It's no part of the record.
  default_slot: Slot = :a,  // The boot loader tries this first, but may fall back to the other.
  weak_fuses: U128 = u128.zero,  // These only take the second time that they're burned.
  dead_fuses: U128 = u128.zero,  // These never take.
  misread_fuses: U128 = u128.zero,  // These read as unburned, even if they're burned.
  images: Map<Slot, Image> = Map(),
  serial: U128 = U128 { low: 7 },
  stored: List<u8> = [],  // This survives a reboot or a power cut.
  is_storage_full: Bool = false,
  loses_power_in_burn: Bool = false,
}

type StorageFull {}

StorageFull is Shown {
  fn text(self) -> Text { "there's no room to store the record" }
}

type AlreadySaved {}

AlreadySaved is Shown {
  fn text(self) -> Text {
    "an update is already saved, and has to end or be given up first"
  }
}

type RunningUnhealthy {}

RunningUnhealthy is Shown {
  fn text(self) -> Text {
    "the running image isn't healthy, so boot the other slot, or start anyway"
  }
}

fn Board.read_fuses(self) -> Row { Row { bits: @row.bits.bit_and(@misread_fuses.bit_not()) } }

fn Board.write_image(edit self, slot: Slot, image: Image, start_anyway: Bool) {
  proved require slot != @running

  // The other slot may then hold the only healthy image, which only a person may put at risk.
  proved require @is_running_healthy or start_anyway

  @images[slot] = image
}

// Boots the slot that isn't running. If its image isn't healthy, the board then falls back.
fn Board.try_spare(edit self) -> BootReport {
  slot = @running.other()
  image = @images.get(slot) else panic("the spare slot is written before it's booted")
  if image.is_healthy {
    @running = slot
    @is_running_healthy = true
  }

  BootReport { slot, version: image.version, is_healthy: image.is_healthy }
}

fn Board.burn(edit self, mask: U128) {
  @row = @row.after_burning(mask.bit_and(@weak_fuses.bit_or(@dead_fuses).bit_not()))
  @weak_fuses = @weak_fuses.bit_and(mask.bit_not())
}

// The fuse driver, which takes no mask.
fn Board.burn_fuses(edit self, first_fuse: Int, count: Int) {
  require first_fuse >= 0 and 1 <= count <= 32 - first_fuse % 32

  // Burning above a fuse that hasn't taken could damage the row for good.
  proved require @read_fuses().bits.bit_not().trailing_zeros() >= first_fuse

  @burn(u128.max_value.shr(128 - count).shl(first_fuse))
}

// A real board has to replace the old record in one step, or a power cut could damage both.
fn Board.store(edit self, record: [u8]) {
  if @is_storage_full { fail StorageFull {} }
  @stored = copy record
}

fn Board.erase_record(edit self) { @stored.clear() }

fn Board.has_record(self) -> Bool {
  @stored.any(byte => byte != 0x00) and @stored.any(byte => byte != 0xff)
}

// Even a tool that never saves has to look for a record, since its image and its burn would replace
// that update's.
fn start_and_write(edit board: Board, image: Image, start_anyway: Bool) -> Update {
  if board.has_record() { fail AlreadySaved {} }
  if not (board.is_running_healthy or start_anyway) { fail RunningUnhealthy {} }

  var update = Update.start(board.read_fuses(), image.version, board.running)

  // After a fallback the spare slot is still the default, and an untried image mustn't be.
  board.default_slot = board.running
  board.write_image(update.spare, image, start_anyway)
  update.record_written()
  update
}

// The update's slot may be the default by now, if it booted healthy once. Call this before erasing
// the record, or a power cut could leave it so.
fn abandon(edit board: Board, take update: Update) {
  board.default_slot = update.spare.other()
  update.abandon()
}

// Writes the image, boots it, and makes its slot the default if it's healthy.
fn switch_and_plan(edit board: Board, image: Image, start_anyway: Bool) -> Burn {
  var update = start_and_write(edit board, image, start_anyway)
  update.record_boot(board.try_spare())

  new_slot = update.spare
  burn = match update.plan_burn(board.read_fuses()) {
    :ready(planned) => planned
    :refused(refused, reason) => {
      abandon(edit board, refused)
      fail reason
    }
  }

  // Switch slots first, since the boot loader may reject the old image once a fuse is burned.
  board.default_slot = new_slot
  burn
}

fn install(edit board: Board, image: Image, start_anyway: Bool = false) {
  claim no_abandoned_slot_is(board.default_slot)
  claim if not ((old board).is_running_healthy or start_anyway) {
    fails and identical(board, old board)
  }

  var burn = switch_and_plan(edit board, image, start_anyway)
  for _ in 0..3 {
    if burn.mask == u128.zero { break }
    Console.print("  burning 0x{burn.mask.hex(1)}")
    board.burn(burn.mask)
    burn.replan(board.read_fuses()) catch _ { break }  // `finish` reports a row that went wrong.
  }

  burn.finish(board.read_fuses())
}

// Makes only the first call of each plan, since the later ones assume that all of its fuses took.
fn install_by_calls(edit board: Board, image: Image, start_anyway: Bool = false) {
  claim no_abandoned_slot_is(board.default_slot)
  claim if not ((old board).is_running_healthy or start_anyway) {
    fails and identical(board, old board)
  }

  var burn = switch_and_plan(edit board, image, start_anyway)
  var fruitless_calls = 0
  while fruitless_calls < 3 {
    calls = burn.driver_calls()
    call = calls.first() else break
    Console.print("  {call}")
    board.burn_fuses(call.first_fuse, call.count)

    before = burn.row
    burn.replan(board.read_fuses()) catch _ { break }  // `finish` reports a row that went wrong.
    fruitless_calls = if burn.row == before { fruitless_calls + 1 } else { 0 }
  }

  burn.finish(board.read_fuses())
}

// Writes the image, and lets go of the update so that the tool can exit and the board can reboot.
fn write_and_pause(edit board: Board, image: Image, start_anyway: Bool = false) {
  claim no_abandoned_slot_is(board.default_slot)
  claim if not ((old board).is_running_healthy or start_anyway) {
    fails and identical(board, old board)
  }

  update = start_and_write(edit board, image, start_anyway)
  serial = board.serial
  match update.pause(serial, record => board.store(record)) {
    :paused => Console.print("  paused")
    :not_stored(kept, reason) => {
      abandon(edit board, kept)
      fail reason
    }
  }
}

// Runs after every boot.
fn carry_on(edit board: Board, report: BootReport) {
  claim no_abandoned_slot_is(board.default_slot)
  claim board.running == report.slot and board.is_running_healthy == report.is_healthy
  claim if succeeds {
    any Update.resume returned resumed { is_good_boot(report, resumed) }
  }

  board.running = report.slot
  board.is_running_healthy = report.is_healthy
  resumed = Update.resume(board.stored, board.serial, board.read_fuses()) catch e {
    // A record in an unknown format may be a newer firmware's, so only a person gives that up.
    if e is not :unknown_format(_) { board.erase_record() }
    fail e
  }

  Console.print("  booted slot {report.slot.name}: {resumed.message()}")
  match take resumed {
    :nothing_saved => {}
    :update(saved) => {
      var update = take saved
      update.record_boot(report)
      match update.plan_burn(board.read_fuses()) {
        :ready(burn) => burn_and_finish(edit board, burn, report.slot)
        :refused(refused, reason) => {
          abandon(edit board, refused)
          board.erase_record()
          fail reason
        }
      }
    }
    :part_burned(saved) => {
      // The fresh read may be all that shows it to be part-burned, so save that at once.
      var part = take saved
      board.store(part.save(board.serial)) catch e { Console.print("  not saved: {e}") }
      part.record_boot(report)
      row = board.read_fuses()
      match part.plan_burn(row) {
        :ready(burn) => burn_and_finish(edit board, burn, report.slot)
        :refused(refused, reason) => {
          Console.print("  no mask: {reason}")
          if is_settled(row, refused.target) {
            refused.finish(row) catch e {
              board.erase_record()
              fail e
            }

            board.erase_record()
          } else {
            keep_for_next_boot(edit board, refused)
          }

          // A bad boot is a failure, even if every fuse took.
          fail reason
        }
      }
    }
  }
}

// If an update is saved, the boot was of its image, and was healthy.
spec fn is_good_boot(report: BootReport, resumed: Resumed) -> Bool {
  match resumed {
    :nothing_saved => true
    :update(update) => report
      == BootReport { slot: update.spare, version: update.target, is_healthy: true }
    :part_burned(part) => report
      == BootReport { slot: part.spare, version: part.target, is_healthy: true }
  }
}

// No update that this call abandoned was written to the slot.
spec fn no_abandoned_slot_is(slot: Slot) -> Bool {
  every Update.abandon(update) returned _ { update.spare != slot }
}

// No later boot could do better, since the row reads as the target or can't reach it. Until then,
// only a person may end an update that has started to burn.
fn is_settled(row: Row, target: Int) -> Bool {
  row.decode() == :intact(target) or not row.can_reach(target)
}

fn keep_for_next_boot(edit board: Board, take part: PartBurned) {
  serial = board.serial
  match part.pause(serial, record => board.store(record)) {
    :paused => {}
    :not_stored(kept, reason) => {
      Console.print("  not saved: {reason}")

      // The next boot resumes from the record that's already there.
      :paused = kept.pause<StorageFull>(serial, _ => {}) else panic("nothing can fail to be stored")
    }
  }
}

fn burn_and_finish(edit board: Board, take burn: Burn, new_slot: Slot) {
  // Switch slots first, since the boot loader may reject the old image once a fuse is burned.
  board.default_slot = new_slot
  var refusal: Refusal? = none
  for tries in 0..=3 {
    // Save after each read, and burn nothing until the record says that the mask is out.
    board.store(burn.save(board.serial)) catch e {
      if not is_settled(burn.row, burn.target) {
        let_go(burn)
        fail e
      }

      Console.print("  not saved: {e}")
      break
    }

    if burn.mask == u128.zero or tries == 3 { break }
    Console.print("  burning 0x{burn.mask.hex(1)}")
    board.burn(burn.mask)
    if board.loses_power_in_burn { return cut_power(burn) }
    burn.replan(board.read_fuses()) catch e { refusal = e }  // The mask is then zero.
  }

  // Decide and finish from the same read, since a second one might differ.
  row = burn.row
  if not is_settled(row, burn.target) {
    let_go(burn)
    if refusal is some(reason) { fail reason }
    fail Misburn.wrong_row(row)
  }

  burn.finish(row) catch e {
    board.erase_record()
    fail e
  }

  board.erase_record()
}

// Stores nothing, so the next boot resumes from the record that's already there. Only call this
// once you've tried to save the latest read.
fn let_go(take burn: Burn) {
  :paused = burn.pause<StorageFull>(u128.zero, _ => {}) else panic("nothing can fail to be stored")
}

// Only runs when a person asks for it. It always erases what's stored, and then fails if it
// finished a burn that had gone wrong.
fn give_up(edit board: Board) {
  claim no_abandoned_slot_is(board.default_slot)

  resumed = Update.resume(board.stored, board.serial, board.read_fuses()) catch e {
    board.erase_record()
    return Console.print("  erased what couldn't be resumed: {e}")
  }

  outcome = match take resumed {
    :nothing_saved => "no update is saved"
    :update(update) => {
      abandon(edit board, update)
      "abandoned the update"
    }
    :part_burned(part) => {
      part.finish(board.read_fuses()) catch e {
        board.erase_record()
        fail e
      }

      "finished the update, whose fuses had all taken"
    }
  }

  board.erase_record()
  Console.print("  {outcome}")
}

// This is the simulation's, and not for a real tool. It loses the update and stores nothing.
fn cut_power(take burn: Burn) {
  let_go(burn)
  Console.print("  the power fails")
}

fn describe(row: Row) -> Text {
  match row.decode() {
    :intact(version) => "version {version}"
    :damaged(damage) =>
      "damaged at fuse {damage.lowest_gap}, can reach {damage.lowest_reachable} to 128"
  }
}

fn show_install(title: Str, edit board: Board, image: Image) {
  Console.print("{title}, from {describe(board.row)}")
  install(edit board, image) catch e { Console.print("  failed: {e}") }
  Console.print("  now {describe(board.row)}, running slot {board.running.name}")
}

fn show_calls(title: Str, take board: Board, image: Image) {
  Console.print("{title}, from {describe(board.row)}")
  install_by_calls(edit board, image) catch e { Console.print("  failed: {e}") }
  Console.print("  now {describe(board.row)}, running slot {board.running.name}")
}

// Updates the board to version 5, and boots the new slot twice.
fn show_on_board(title: Str, take board: Board) {
  Console.print("{title}, from {describe(board.row)}")
  write_and_pause(edit board, Image { version: 5 }) catch e {
    return Console.print("  failed: {e}")
  }

  report = board.try_spare()
  for _ in 0..2 {
    carry_on(edit board, report) catch e { Console.print("  failed: {e}") }
    Console.print("  now {describe(board.row)}, running slot {board.running.name}")
    board.loses_power_in_burn = false
  }
}

fn main() {
  version_3 = Row { bits: U128 { low: 0b111 } }
  var board = Board { row: version_3, weak_fuses: U128 { low: 1 << 6 } }
  show_install("A good update", edit board, Image { version: 5 })
  show_install("An unhealthy image", edit board, Image { version: 6, is_healthy: false })
  show_install("A rollback", edit board, Image { version: 4 })
  show_install("A weak fuse", edit board, Image { version: 8 })

  var damaged = Board { row: Row { bits: U128 { low: 0b10_0011 } } }
  show_install("A repair", edit damaged, Image { version: 6 })

  show_on_board("A reboot", Board { row: version_3 })

  // Fuse 3 hasn't taken yet when the power fails.
  show_on_board("A power cut", Board {
    row: version_3,
    weak_fuses: U128 { low: 1 << 3 },
    loses_power_in_burn: true,
  })

  version_30 = Row { bits: U128 { low: (1 << 30) - 1 } }
  show_calls("An update across words", Board { row: version_30 }, Image { version: 70 })
}
