// An update tool for a simulated board. To write your own, start from `install`.
import fuses { BootReport, Row, Slot, Update }
import u128 { U128 }

data Image { version: Int, is_healthy: Bool = true }

// A weak fuse only takes the second time that it's burned.
type Board {
  row: Row,
  running: Slot = :a,
  weak_fuses: U128 = u128.zero,
  spare_image: Image? = none,
}

fn Board.read_fuses(self) -> Row { @row }

fn Board.write_spare(edit self, image: Image) { @spare_image = image }

fn Board.try_spare(self) -> BootReport {
  image = @spare_image else panic("the spare slot is written before it's booted")
  BootReport { slot: @running.other(), version: image.version, is_healthy: image.is_healthy }
}

fn Board.burn(edit self, mask: U128) {
  @row = @row.after_burning(mask.bit_and(@weak_fuses.bit_not()))
  @weak_fuses = @weak_fuses.bit_and(mask.bit_not())
}

fn install(edit board: Board, image: Image) {
  var update = Update.start(board.read_fuses(), image.version, board.running)
  board.write_spare(image)
  update.record_written()
  update.record_boot(board.try_spare())

  new_slot = update.spare
  var burn = match update.plan_burn(board.read_fuses()) {
    :ready(planned) => planned
    :refused(refused, reason) => {
      refused.abandon()
      fail reason
    }
  }

  // Switch slots first, since the boot loader may reject the old image once a fuse is burned.
  board.running = new_slot
  for _ in 0..3 {
    if burn.mask == u128.zero { break }
    Console.print("  burning 0x{burn.mask.hex(1)}")
    board.burn(burn.mask)
    burn.replan(board.read_fuses()) catch _ { break }  // `finish` reports a row that went wrong.
  }

  burn.finish(board.read_fuses())
}

fn describe(row: Row) -> Text {
  match row.decode() {
    :intact(version) => "version {version}"
    :damaged(damage) =>
      "damaged at fuse {damage.lowest_gap}, can reach {damage.lowest_reachable} to 128"
  }
}

fn show_install(title: Str, edit board: Board, image: Image) {
  Console.print("{title}, from {describe(board.row)}")
  install(edit board, image) catch e { Console.print("  failed: {e}") }
  Console.print("  now {describe(board.row)}, running slot {board.running.name}")
}

fn main() {
  var board = Board { row: Row { bits: U128 { low: 0b111 } }, weak_fuses: U128 { low: 1 << 6 } }
  show_install("A good update", edit board, Image { version: 5 })
  show_install("An unhealthy image", edit board, Image { version: 6, is_healthy: false })
  show_install("A rollback", edit board, Image { version: 4 })
  show_install("A weak fuse", edit board, Image { version: 8 })

  var damaged = Board { row: Row { bits: U128 { low: 0b10_0011 } } }
  show_install("A repair", edit damaged, Image { version: 6 })
}
