import system { FakeLog, FakeStdout }

test "the demo burns for the good images, and for no others" {
  var stdout = FakeStdout.new()
  with Console = edit stdout, Log = FakeLog.new() { main() }
  expect stdout.out.utf8_lossy().lines() == [
    "A good update, from version 3",
    "  burning 0x18",
    "  now version 5, running slot b",
    "An unhealthy image, from version 5",
    "  failed: the new image reported that it isn't healthy",
    "  now version 5, running slot b",
    "A rollback, from version 5",
    "  failed: version 4 is below 5, the lowest that the row can reach",
    "  now version 5, running slot b",
    "A weak fuse, from version 5",
    "  burning 0xe0",
    "  burning 0x40",
    "  now version 8, running slot a",
    "A repair, from damaged at fuse 2, can reach 6 to 128",
    "  burning 0x1c",
    "  now version 6, running slot b",
  ]
}
