// Two tools that run on another machine, and never save. Start yours from `install`, which burns
// masks, or from `install_by_calls`, which uses the fuse driver.
import fuses { Burn }
import u128
import ./board { Board, Image }
import ./common { abandon, max_tries, no_abandoned_slot_is, start_and_write }

pub fn install(edit board: Board, image: Image, start_anyway: Bool = false) {
  claim no_abandoned_slot_is(board.default_slot)
  claim if not ((old board).is_running_healthy or start_anyway) {
    fails and identical(board, old board)
  }

  var burn = switch_and_plan(edit board, image, start_anyway)
  for _ in 0..max_tries {
    if burn.mask == u128.zero { break }
    Console.print("  burning 0x{burn.mask.hex(1)}")
    board.burn(burn.mask)
    burn.replan(board.read_fuses()) catch _ { break }  // `finish` reports a row that went wrong.
  }

  burn.finish(board.read_fuses())
}

// Makes only the first call of each plan, since the later ones assume that all of its fuses took.
pub fn install_by_calls(edit board: Board, image: Image, start_anyway: Bool = false) {
  claim no_abandoned_slot_is(board.default_slot)
  claim if not ((old board).is_running_healthy or start_anyway) {
    fails and identical(board, old board)
  }

  var burn = switch_and_plan(edit board, image, start_anyway)
  var fruitless_calls = 0
  while fruitless_calls < max_tries {
    calls = burn.driver_calls()
    call = calls.first() else break
    Console.print("  {call}")
    board.burn_fuses(call.first_fuse, call.count)

    before = burn.row
    burn.replan(board.read_fuses()) catch _ { break }  // `finish` reports a row that went wrong.
    fruitless_calls = if burn.row == before { fruitless_calls + 1 } else { 0 }
  }

  burn.finish(board.read_fuses())
}

// Writes the image, boots it, and makes its slot the default if it's healthy.
fn switch_and_plan(edit board: Board, image: Image, start_anyway: Bool) -> Burn {
  var update = start_and_write(edit board, image, start_anyway)
  update.record_boot(board.try_spare())

  new_slot = update.spare
  burn = match update.plan_burn(board.read_fuses()) {
    :ready(planned) => planned
    :refused(refused, reason) => {
      abandon(edit board, refused)
      fail reason
    }
  }

  // Switch slots first, since the boot loader may reject the old image once a fuse is burned.
  board.default_slot = new_slot
  burn
}
