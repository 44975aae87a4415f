// Shows the update tools at work on a simulated board. The tools to copy are in remote.stet and
// on_board.stet, with what they share in common.stet. This file and board.stet are only for show.
import fuses { BootReport, Row }
import u128 { U128 }
import ./board { Board, Image, Troubles }
import ./on_board { carry_on, write_and_pause }
import ./remote { install, install_by_calls }

fn main() {
  version_3 = Row { bits: U128 { low: 0b111 } }
  var board = Board { row: version_3, troubles: Troubles { weak_fuses: U128 { low: 1 << 6 } } }
  show_remote("A good update", edit board, Image { version: 5 })
  show_remote("An unhealthy image", edit board, Image { version: 6, is_healthy: false })
  show_remote("A rollback", edit board, Image { version: 4 })
  show_remote("A weak fuse", edit board, Image { version: 8 })

  var damaged = Board { row: Row { bits: U128 { low: 0b10_0011 } } }
  show_remote("A repair", edit damaged, Image { version: 6 })

  show_on_board("A reboot", Board { row: version_3 })

  // Fuse 3 hasn't taken yet when the power fails.
  weak_fuse_3 = Troubles { weak_fuses: U128 { low: 1 << 3 } }
  show_on_board("A power cut", Board { row: version_3, troubles: weak_fuse_3 }, loses_power: true)

  var at_version_30 = Board { row: Row { bits: U128 { low: (1 << 30) - 1 } } }
  show_remote("An update across words", edit at_version_30, Image { version: 70 }, by_calls: true)
}

fn show_remote(title: Str, edit board: Board, image: Image, by_calls: Bool = false) {
  Console.print("{title}, from {describe(board.row)}")
  {
    if by_calls { install_by_calls(edit board, image) } else { install(edit board, image) }
  } catch e {
    Console.print("  failed: {e}")
  }

  show_state(board)
}

// Updates the board to version 5, and boots the new slot twice.
fn show_on_board(title: Str, take board: Board, loses_power: Bool = false) {
  Console.print("{title}, from {describe(board.row)}")
  write_and_pause(edit board, Image { version: 5 }) catch e {
    return Console.print("  failed: {e}")
  }

  report = board.try_spare()
  for has_power_cut in [loses_power, false] {
    boot(edit board, report, has_power_cut) catch e { Console.print("  failed: {e}") }
    show_state(board)
  }
}

fn boot(edit board: Board, report: BootReport, has_power_cut: Bool) {
  if has_power_cut {
    board.with_power_cut(powered => carry_on(edit powered, report))
  } else {
    carry_on(edit board, report)
  }
}

fn show_state(board: Board) {
  Console.print("  now {describe(board.row)}, running slot {board.running.name}")
}

fn describe(row: Row) -> Text {
  match row.decode() {
    :intact(version) => "version {version}"
    :damaged(damage) =>
      "damaged at fuse {damage.lowest_gap}, can reach {damage.lowest_reachable} to 128"
  }
}
