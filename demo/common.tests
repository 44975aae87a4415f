// What all three tools do alike.
import fuses { BootReport }
import system { FakeStdout }
import u128 { U128 }
import /tests/plain { at_version, row_of_bits }
import /tests/tool { good_boot, version_3 }
import ./board { Troubles }
import ./helpers {
  Tool, after_full_storage, after_power_cut, bad_boot, burns_of_good_boot, forge_newer_format,
  healthy_board, old_boot, paused_board, printed_by, saved_on, start_with,
}
import ./on_board { carry_on, give_up, write_and_pause }
import ./remote { install, install_by_calls }

with Console = FakeStdout.new()

type StoredByte = u8 where it <= 0x01 or it == 0xff
type RecordFault = cut_short | other_board | newer_format
type Abandoning = by_bad_boot | by_fallback | by_a_person

// A whole update.

test "each tool burns nothing for an image of the same version" {
  var board = healthy_board()
  tool = each(Tool.all)
  printed = printed_by(() => {
    start_with(tool, edit board, Image { version: 3 })
    if tool is :on_board { carry_on(edit board, BootReport { ..good_boot, version: 3 }) }
  })

  expect not printed.any(line => line.starts_with("  burn"))
  expect board.images.get(:b) == Image { version: 3 } and board.default_slot == :b
  expect board.row == version_3 and board.stored.is_empty()
}

test "each tool burns a whole row of weak fuses" {
  var board = Board { row: at_version(0), troubles: Troubles { weak_fuses: u128.max_value } }
  start_with(each(Tool.all), edit board, Image { version: 128 })
  carry_on(edit board, BootReport { ..good_boot, version: 128 })
  expect board.row == at_version(128) and board.stored.is_empty()
}

// Starting while something is saved.

test "no tool starts an update over a half-burned one" {
  before = after_power_cut()
  var board = copy before
  expect start_with(each(Tool.all), edit board, Image { version: 6 }) fails AlreadySaved {}
  expect board == before
}

test "blank storage doesn't stop an update" {
  var board = Board { row: version_3, stored: List.filled(each(1, 64), each(u8(0x00), 0xff)) }
  expect start_with(each(Tool.all), edit board, Image { version: 5 }) succeeds
}

test "storage counts as blank exactly when it resumes as nothing saved" (bytes: List<StoredByte>) {
  board = Board { row: version_3, stored: bytes.map(byte => u8(byte)) }
  expect is_blank(board.stored) == (saved_on(board) is :nothing)
}

// Starting while the running image is unhealthy.

test "after a bad update, no tool overwrites the healthy image" {
  before = after_bad_update()
  var board = copy before
  expect start_with(each(Tool.all), edit board, Image { version: 6 }) fails RunningUnhealthy(reason)
    and "{reason}" == "the running image isn't healthy, so boot the other slot, or start anyway"
  expect board.images.get(:a) == Image { version: 3 } and board.default_slot == :a
  expect board.row == version_3 and board.stored.is_empty() and board == before
}

test "a healthy boot of either slot lifts the refusal" {
  var board = after_bad_update()
  (boot, spare) = each((old_boot, Slot.b), (good_boot, Slot.a))
  carry_on(edit board, boot)
  write_and_pause(edit board, Image { version: 6 })
  expect board.images.get(spare) == Image { version: 6 }
  expect board.images.get(boot.slot) == Image { version: boot.version }
  expect burns_of_good_boot(board, 6, spare) == ["0x38"]
}

test "a person can start anyway, for that one update" {
  var board = after_bad_update()
  write_and_pause(edit board, Image { version: 6 }, start_anyway: true)
  expect board.images.get(:a) == Image { version: 6 } and board.default_slot == :b
  expect burns_of_good_boot(board, 6, :a) == ["0x38"]

  expect carry_on(edit board, BootReport {
    slot: :a,
    version: 6,
    is_healthy: false,
  }) fails :unhealthy

  expect board.row == version_3 and board.stored.is_empty() and board.default_slot == :b
  expect_refused_as_unhealthy(board, 7)
}

test "an unhealthy boot with nothing saved stops the next update" {
  var board = paused_board()
  carry_on(edit board, good_boot)
  printed = printed_by(() => {
    carry_on(edit board, bad_boot)
    expect_refused_as_unhealthy(board, 6)
    install_by_calls(edit board, Image { version: 6 }, start_anyway: true)
  })

  expect printed == ["  booted slot b: no update is saved", "  burn 1 fuse from fuse 5"]
  expect board.images.get(:a) == Image { version: 6 }

  start_with(each(Tool.all), edit board, Image { version: 7 })
  expect board.images.get(:b) == Image { version: 7 }
}

test "an unhealthy boot counts even if the record can't be resumed" {
  var board = paused_board()
  match each(RecordFault.all) {
    :cut_short => board.stored.truncate(10)
    :other_board => board.serial = U128 { low: 8 }
    :newer_format => forge_newer_format(edit board)
  }

  expect carry_on(edit board, bad_boot) fails fuses.BadRecord(_)
  give_up(edit board)
  expect_refused_as_unhealthy(board, 6)
}

test "a boot of an unexpected version abandons the update, and its health still counts" {
  var board = paused_board()
  boot = BootReport { slot: :b, version: 6, is_healthy: each(false, true) }
  expect carry_on(edit board, boot) fails :wrong_image(6)
  expect board.stored.is_empty() and board.default_slot == :a

  if boot.is_healthy {
    write_and_pause(edit board, Image { version: 7 })
    expect board.images.get(:a) == Image { version: 7 }
  } else {
    expect_refused_as_unhealthy(board, 7)
  }
}

test "falling back to a healthy image causes no refusal" {
  var board = healthy_board()
  tool = each(Tool.by_mask, Tool.by_calls)
  expect start_with(tool, edit board, Image { version: 5, is_healthy: false }) fails :unhealthy
  expect board.running == :a

  expect printed_by(() => install(edit board, Image { version: 6 })) == ["  burning 0x38"]
  expect board.images.get(:b) == Image { version: 6 }
}

test "falling back to an unhealthy image leaves the refusal" {
  var board = after_bad_update()
  tool = each(Tool.by_mask, Tool.by_calls)
  expect start_with(
    tool,
    edit board,
    Image { version: 6, is_healthy: false },
    true,
  ) fails :unhealthy
  expect_refused_as_unhealthy(board, 7)
}

test "a saved update is reported first, then an unhealthy image, then a bad target" {
  var board = after_power_cut()
  expect carry_on(edit board, bad_boot) fails :unhealthy
  tool = each(Tool.all)
  expect start_with(tool, edit board, Image { version: 6 }, each(false, true)) fails AlreadySaved {}

  expect give_up(edit board) fails :wrong_row(row_of_bits(0x17))
  expect board.default_slot == :b
  for version in [2, 6, 129] { expect_refused_as_unhealthy(board, version) }

  before = board
  expect start_with(tool, edit board, Image { version: 2 }, true) fails :too_low(2, 5)
  expect start_with(tool, edit board, Image { version: 129 }, true) fails :too_high(129)
  expect board == before
}

// Which slot is written, and which is the default.

test "after a fallback, the next update goes in the slot that didn't boot" {
  var board = after_power_cut()
  expect carry_on(edit board, old_boot) fails :wrong_slot
  expect saved_on(board) == :part_burned(5)

  before = board
  expect write_and_pause(edit board, Image { version: 6 }) fails AlreadySaved {}
  expect board == before

  expect give_up(edit board) fails :wrong_row(row_of_bits(0x17))
  expect board.stored.is_empty()

  write_and_pause(edit board, Image { version: 6 })
  expect board.images.get(:a) == Image { version: 3 }
  expect board.images.get(:b) == Image { version: 6 } and board.default_slot == :a
  expect burns_of_good_boot(board, 6) == ["0x28"]
}

test "an update that's abandoned after a healthy boot doesn't stay the default" {
  var board = after_full_storage()
  expect burns_of_good_boot(board) == ["0x18"]

  match each(Abandoning.all) {
    :by_bad_boot => expect carry_on(edit board, bad_boot) fails :unhealthy
    :by_fallback => expect carry_on(edit board, old_boot) fails :wrong_slot
    :by_a_person => give_up(edit board)
  }

  expect board.row == version_3 and board.stored.is_empty() and board.default_slot == :a
}

test "an update goes to the slot that isn't running, even just after another was abandoned" {
  var board = after_full_storage()
  give_up(edit board)
  expect board.default_slot == :a

  has_booted_again = each(false, true)
  if has_booted_again { carry_on(edit board, old_boot) }
  write_and_pause(edit board, Image { version: 6 })
  spare: Slot = if has_booted_again { :b } else { :a }
  expect board.images.get(spare) == Image { version: 6 } and board.default_slot == spare.other()
}

// Version 5 booted unhealthy in slot b, and was abandoned.
fn after_bad_update() -> Board {
  var board = paused_board()
  expect carry_on(edit board, bad_boot) fails :unhealthy
  board
}

fn expect_refused_as_unhealthy(before: Board, version: Int) {
  var board = copy before
  for tool in Tool.all {
    expect start_with(tool, edit board, Image { version }) fails RunningUnhealthy {}
    expect board == before
  }
}
