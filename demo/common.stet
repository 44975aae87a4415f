// What the tools share, such as how an update starts. Copy this file along with remote.stet or
// on_board.stet. Only pass `start_anyway` when a person asks for it, since that update may
// overwrite the only healthy image.
import fuses { Slot, Update }
import ./board { Board, Image }

// Some fuses never take. So a tool stops after this many masks, or after this many driver calls in
// a row that burn nothing new.
pub const max_tries = 3

pub data AlreadySaved {}

AlreadySaved is Shown {
  fn text(self) -> Text {
    "an update is already saved, and has to end or be given up first"
  }
}

pub data RunningUnhealthy {}

RunningUnhealthy is Shown {
  fn text(self) -> Text {
    "the running image isn't healthy, so boot the other slot, or start anyway"
  }
}

// Even a tool that never saves has to look for a record, since its image and its burn would replace
// that update's.
pub fn start_and_write(edit board: Board, image: Image, start_anyway: Bool) -> Update {
  if not is_blank(board.stored) { fail AlreadySaved {} }
  if not (board.is_running_healthy or start_anyway) { fail RunningUnhealthy {} }

  var update = Update.start(board.read_fuses(), image.version, board.running)

  // After a fallback the spare slot is still the default, and an untried image mustn't be.
  board.default_slot = board.running
  board.write_image(update.spare, image, start_anyway)
  update.record_written()
  update
}

// This repeats the package's rule for when `Update.resume` finds nothing saved. Asking `resume`
// itself would give back an update that had to be ended or paused.
fn is_blank(stored: [u8]) -> Bool {
  stored.all(byte => byte == 0x00) or stored.all(byte => byte == 0xff)
}

// The update's slot may be the default by now, if it booted healthy once. Call this before erasing
// the record, or a power cut could leave it so.
pub fn abandon(edit board: Board, take update: Update) {
  board.default_slot = update.spare.other()
  update.abandon()
}

// No update that this call abandoned was written to the slot.
pub spec fn no_abandoned_slot_is(slot: Slot) -> Bool {
  every Update.abandon(update) returned _ { update.spare != slot }
}
