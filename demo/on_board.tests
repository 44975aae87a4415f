import system { FakeStdout }
import u128 { U128 }
import /tests/plain { row_of_bits }
import /tests/tool { confirmed_burn, good_boot, version_3 }
import ./board { StorageFull, Troubles }
import ./common { AlreadySaved }
import ./helpers {
  Tool, after_power_cut, bad_boot, burns_of, burns_of_good_boot, forge_newer_format,
  forge_read_of_fuse_9, healthy_board, old_boot, paused_board, printed_by, saved_on, start_with,
}

with Console = FakeStdout.new()

// An ordinary update.

test "the tool on the board doesn't pause without storing" {
  var board = Board { row: version_3, troubles: Troubles { is_storage_full: true } }
  expect write_and_pause(edit board, Image { version: 5 }) fails StorageFull {}
}

test "the tool on the board burns nothing that it can't save first" {
  var board = paused_board()
  board.troubles.is_storage_full = true
  record = board.stored
  expect carry_on(edit board, good_boot) fails StorageFull {}
  expect board.row == version_3 and board.stored == record

  board.troubles.is_storage_full = false
  expect burns_of_good_boot(board) == ["0x18"]
}

test "after a bad boot, it abandons the update and erases it" {
  var board = paused_board()
  expect carry_on(edit board, bad_boot) fails :unhealthy
  expect board.row == version_3 and board.default_slot == :a and board.stored.is_empty()
}

// Trouble in mid-burn.

test "a fuse that never takes gets three burns at each boot" {
  var board = paused_board()
  board.troubles.dead_fuses = U128 { low: 1 << 3 }
  for first_mask in ["0x18", "0x8"] {
    burns = burns_of(() => {
      expect carry_on(edit board, good_boot) fails :wrong_row(row_of_bits(0x17))
    })

    expect burns == [first_mask, "0x8", "0x8"] and saved_on(board) == :part_burned(5)
  }
}

test "a bad read in mid-burn leaves the update saved" {
  var board = paused_board()
  board.troubles.misread_fuses = U128 { low: 0x01 }
  expect burn_and_finish(edit board, confirmed_burn(), :b) fails :fuse_cleared
  expect saved_on(board) == :part_burned(5)

  board.troubles.misread_fuses = u128.zero
  expect burns_of_good_boot(board).is_empty()
}

test "a fuse past the target in mid-burn ends the update" {
  var board = paused_board()
  board.row = row_of_bits(0x207)
  expect burn_and_finish(edit board, confirmed_burn(), :b) fails :wrong_row(row_of_bits(0x21f))
  expect board.stored.is_empty()
}

// A part-burned update.

test "a half-burned update outlasts a bad boot, full storage and a bad read" {
  var board = after_power_cut()
  expect carry_on(edit board, bad_boot) fails :unhealthy
  expect board.row == row_of_bits(0x17) and saved_on(board) == :part_burned(5)

  board.troubles.is_storage_full = true
  expect carry_on(edit board, good_boot) fails StorageFull {}
  expect board.row == row_of_bits(0x17) and saved_on(board) == :part_burned(5)

  board.troubles.is_storage_full = false
  board.troubles.misread_fuses = U128 { low: 0x01 }
  expect carry_on(edit board, good_boot) fails :fuse_cleared
  expect board.row == row_of_bits(0x17) and saved_on(board) == :part_burned(5)

  board.troubles.misread_fuses = u128.zero
  expect burns_of_good_boot(board) == ["0x8"]
}

test "a bad boot with full storage fails as a bad boot" {
  var board = after_power_cut()
  board.troubles.is_storage_full = true
  expect carry_on(edit board, bad_boot) fails :unhealthy
  expect saved_on(board) == :part_burned(5)
}

test "a fuse that never takes leaves the update saved" {
  var board = after_power_cut()
  board.troubles.dead_fuses = U128 { low: 1 << 3 }
  expect carry_on(edit board, good_boot) fails :wrong_row(row_of_bits(0x17))
  expect saved_on(board) == :part_burned(5)
}

test "a stray fuse that only an earlier read showed is left to a person" {
  var board = after_power_cut()
  forge_read_of_fuse_9(edit board)
  expect carry_on(edit board, good_boot) fails :fuse_cleared
  expect board.row == row_of_bits(0x17) and saved_on(board) == :part_burned(5)
}

test "a row that can't reach the target ends the update" {
  var board = after_power_cut()
  overshot = row_of_bits(0x217)
  board.row = overshot
  board.troubles.is_storage_full = each(false, true)
  expect carry_on(edit board, each(good_boot, bad_boot, old_boot)) fails :wrong_row(overshot)
  expect board.row == overshot and board.stored.is_empty()
}

test "if every fuse took before the power cut, any boot finishes, but a bad one fails" {
  var board = after_power_cut(0x1f)
  board.troubles.is_storage_full = each(false, true)
  expect burns_of_good_boot(board).is_empty()
  if each(true, false) {
    expect carry_on(edit board, bad_boot) fails :unhealthy
  } else {
    expect carry_on(edit board, old_boot) fails :wrong_slot
  }

  expect board.row == row_of_bits(0x1f) and board.stored.is_empty()
}

test "a failure to finish comes before a bad boot" {
  var board = after_power_cut(0x1f)
  forge_read_of_fuse_9(edit board)
  expect carry_on(edit board, each(good_boot, bad_boot, old_boot)) fails :stray_fuse(9)
  expect board.stored.is_empty()
}

// A record that can't be resumed.

test "a damaged record is reported once" {
  var board = after_power_cut()
  board.stored[each(0..64)] ^= 0x40
  expect carry_on(edit board, good_boot) fails :damaged(:failed_check)
  expect_nothing_saved_at_next_boot(board)
}

test "another board's record is reported once" {
  var board = after_power_cut()
  board.serial = U128 { low: 8 }
  expect carry_on(edit board, good_boot) fails :other_board(U128 { high: 0, low: 7 })
  expect_nothing_saved_at_next_boot(board)
}

test "a record in an unknown format stays until a person gives it up" {
  var board = after_power_cut()
  forge_newer_format(edit board)
  before = board
  for _ in 0..2 {
    expect carry_on(edit board, good_boot) fails :unknown_format(2)
  }

  expect write_and_pause(edit board, Image { version: 6 }) fails AlreadySaved {}
  expect board == before

  give_up(edit board)
  expect write_and_pause(edit board, Image { version: 6 }) succeeds
}

test "a mix of 0x00 and 0xff that passes the check is kept, as an unknown format" {
  var board = healthy_board()
  board.stored = List.filled(4, u8(0xff)) + List.filled(56, u8(0x00)) + List.filled(4, u8(0xff))
  before = board
  for _ in 0..2 {
    expect carry_on(edit board, old_boot) fails :unknown_format(255)
  }

  tool = each(Tool.all)
  expect start_with(tool, edit board, Image { version: 5 }) fails AlreadySaved {}
  expect board == before

  give_up(edit board)
  expect start_with(tool, edit board, Image { version: 5 }) succeeds
}

test "erasing a record that can't be resumed leaves the default alone" {
  var board = after_power_cut()
  board.stored.truncate(10)
  if each(true, false) {
    expect carry_on(edit board, good_boot) fails :damaged(:wrong_size(10))
  } else {
    expect give_up(edit board) succeeds
  }

  expect board.stored.is_empty() and board.row == row_of_bits(0x17) and board.default_slot == :b
}

// Giving up.

test "giving up erases whatever is stored, and says how that went" {
  expect printed_by_giving_up(Board { row: version_3 }) == "no update is saved"
  expect printed_by_giving_up(paused_board()) == "abandoned the update"
  expect printed_by_giving_up(after_power_cut(0x1f))
    == "finished the update, whose fuses had all taken"

  var newer = after_power_cut()
  forge_newer_format(edit newer)
  expect printed_by_giving_up(newer)
    == "erased what couldn't be resumed: the record has the unknown format 2"
}

test "giving up a half-burned update fails with the row that it leaves" {
  var board = after_power_cut()
  expect give_up(edit board) fails :wrong_row(row_of_bits(0x17))
  expect board.row == row_of_bits(0x17) and board.stored.is_empty()
}

fn expect_nothing_saved_at_next_boot(take board: Board) {
  expect printed_by(() => carry_on(edit board, good_boot))
    == ["  booted slot b: no update is saved"]
}

fn printed_by_giving_up(take board: Board) -> Text {
  row = board.row
  printed = printed_by(() => give_up(edit board))
  expect board.row == row and board.stored.is_empty()
  printed.join("\n").trim()
}
