import system { FakeStdout }
import /tests/plain { row_of_bits }
import /tests/tool { version_3 }
import ./helpers { printed_by }

with Console = FakeStdout.new()

test "nothing that a tool does after the power fails has any effect" {
  var board = Board { row: version_3 }
  printed = printed_by(() => board.with_power_cut(powered => {
    powered.store([1])
    powered.burn(U128 { low: 0x08 })
    powered.burn(U128 { low: 0x10 })
    powered.store([2])
    powered.erase_record()
    powered.print("still running")
    fail StorageFull {}
  }))

  expect printed == ["  the power fails"]
  expect board == Board { row: row_of_bits(0x0f), stored: [1] }
}

test "a tool that burns nothing keeps its power, and its failure" {
  var board = Board { row: version_3, troubles: Troubles { is_storage_full: true } }
  expect board.with_power_cut(powered => powered.store([1])) fails StorageFull {}
  expect board.troubles.power is :on
}
