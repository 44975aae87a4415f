import system { FakeStdout }
import u128 { U128 }
import /tests/plain { at_version, row_of_bits }
import /tests/tool { version_3 }
import ./board { Troubles }
import ./helpers { burns_of, healthy_board, printed_by }

with Console = FakeStdout.new()

test "the tool that burns masks stops after three burns, if a fuse never takes" {
  var board = healthy_board()
  board.troubles.dead_fuses = U128 { low: 1 << 3 }
  burns = burns_of(() => {
    expect install(edit board, Image { version: 5 }) fails :wrong_row(row_of_bits(0x17))
  })

  expect burns == ["0x18", "0x8", "0x8"]
  expect board.stored.is_empty() and board.running == :b and board.default_slot == :b
}

test "the tool that uses the driver burns just the weak fuses again" {
  var board = Board {
    row: version_3,
    troubles: Troubles { weak_fuses: U128 { low: (1 << 28) | (1 << 30) } },
  }

  expect printed_by(() => install_by_calls(edit board, Image { version: 33 })) == [
    "  burn 29 fuses from fuse 3",
    "  burn 1 fuse from fuse 28",
    "  burn 1 fuse from fuse 30",
    "  burn 1 fuse from fuse 32",
  ]
  expect board.row.decode() == :intact(33) and board.default_slot == :b
}

test "the tool that uses the driver doesn't go on past fuses that never take" {
  var board = Board {
    row: at_version(30),
    troubles: Troubles { dead_fuses: U128 { low: 0xff_ffff << 40 } },
  }

  printed = printed_by(() => {
    expect install_by_calls(edit board, Image { version: 70 }) fails :wrong_row(at_version(40))
  })

  expect printed == [
    "  burn 2 fuses from fuse 30",
    "  burn 32 fuses from fuse 32",
    "  burn 24 fuses from fuse 40",
    "  burn 24 fuses from fuse 40",
    "  burn 24 fuses from fuse 40",
  ]
  expect board.row.decode() == :intact(40)
}

test "driver calls get as far as the first dead fuse, and into no later word" (
  ends: (fuses.Version, fuses.Version),
  weak: List<fuses.Position>,
  dead: List<fuses.Position>,
) {
  from = min(ends.0, ends.1)
  target = max(ends.0, ends.1)
  var board = Board {
    row: at_version(from),
    troubles: Troubles { weak_fuses: plain.row_of(weak).bits, dead_fuses: plain.row_of(dead).bits },
  }

  if dead.filter(fuse => from <= fuse < target).min() is some(stop) {
    expect install_by_calls(edit board, Image { version: target }) fails :wrong_row(_)
    expect (plain.lowest_gap(board.row) else board.row.lowest_reachable()) == stop
    expect plain.burned_in(board.row.bits).all(fuse => fuse / 32 <= stop / 32)
  } else {
    install_by_calls(edit board, Image { version: target })
    expect board.row == at_version(target)
  }
}
