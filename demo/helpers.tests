// What the demo's tests share: boots, boards partway through an update, and ways to run a tool.
import fuses { BootReport, Slot, Update }
import u128 { U128 }
import /tests/plain { forged, row_of_bits }
import /tests/tool { discard, good_boot, version_3 }
import ./board { Board, Image, StorageFull }
import ./on_board { carry_on, write_and_pause }
import ./remote { install, install_by_calls }

pub const bad_boot = BootReport { ..good_boot, is_healthy: false }
pub const old_boot = BootReport { slot: :a, version: 3, is_healthy: true }

// A healthy version 3 is in slot a, which is running and is the default.
pub fn healthy_board() -> Board {
  var board = Board { row: version_3 }
  board.images[:a] = Image { version: 3 }
  board
}

pub fn paused_board() -> Board {
  var board = healthy_board()
  write_and_pause(edit board, Image { version: 5 })
  board
}

// The burn from version 3 to version 5 stopped with the row at `bits`.
pub fn after_power_cut(bits: u64 = 0x17) -> Board {
  var board = paused_board()
  board.troubles.weak_fuses = U128 { low: 0x1f & ~bits }
  board.with_power_cut(powered => carry_on(edit powered, good_boot))
  expect board.row == row_of_bits(bits) and board.default_slot == :b
  board
}

// Version 5 booted healthy in slot b, but there was no room to save its mask.
pub fn after_full_storage() -> Board {
  var board = paused_board()
  board.troubles.is_storage_full = true
  expect carry_on(edit board, good_boot) fails StorageFull {}
  board.troubles.is_storage_full = false
  board
}

pub type Tool = on_board | by_mask | by_calls

pub fn start_with(tool: Tool, edit board: Board, image: Image, start_anyway: Bool = false) {
  match tool {
    :on_board => write_and_pause(edit board, image, start_anyway)
    :by_mask => install(edit board, image, start_anyway)
    :by_calls => install_by_calls(edit board, image, start_anyway)
  }
}

pub fn printed_by(action: fn()) -> List<Text> {
  earlier = Console.print.calls.size
  action()
  calls = Console.print.calls
  calls[earlier..].map(call => call.args.t)
}

// Returns the masks that the action burns.
pub fn burns_of(action: fn()) -> List<Text> {
  printed = printed_by(action)
  printed.filter_map(line => line.strip_prefix("  burning "))
}

// Returns the masks that a good boot burns. It has to reach the version, erase the record and leave
// its slot as the default.
pub fn burns_of_good_boot(
  take board: Board,
  version: fuses.Version = 5,
  slot: Slot = :b,
) -> List<Text> {
  burns = burns_of(() => carry_on(edit board, BootReport { ..good_boot, slot, version }))
  expect board.row.decode() == :intact(version) and board.stored.is_empty()
  expect board.default_slot == slot
  burns
}

pub type Saved = nothing | ordinary(Int) | part_burned(Int) | unreadable(fuses.BadRecord)

// What the record would resume as, with its target.
pub fn saved_on(board: Board) -> Saved {
  resumed = Update.resume(board.stored, board.serial, board.read_fuses()) catch e {
    return :unreadable(e)
  }

  saved: Saved = match resumed {
    :nothing_saved => :nothing
    :update(update) => :ordinary(update.target)
    :part_burned(part) => :part_burned(part.target)
  }

  discard(resumed)
  saved
}

// Where REFERENCE.md puts the record's fields.
const format_at = 0
pub const spare_at = 1
pub const target_at = 2
const fuses_at = 21

pub fn forge_newer_format(edit board: Board) {
  board.stored = forged(board.stored, [(format_at, 2)])
}

// Makes the record say that an earlier read showed fuse 9.
pub fn forge_read_of_fuse_9(edit board: Board) {
  board.stored = forged(board.stored, [(fuses_at + 1, 0x02)])
}
