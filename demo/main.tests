import system { FakeLog, FakeStdout }
import ./helpers { printed_by }

with Console = FakeStdout.new(), Log = FakeLog.new()

test "the demo burns for the good images, and for no others" {
  expect printed_by(main) == [
    "A good update, from version 3",
    "  burning 0x18",
    "  now version 5, running slot b",
    "An unhealthy image, from version 5",
    "  failed: the new image reported that it isn't healthy",
    "  now version 5, running slot b",
    "A rollback, from version 5",
    "  failed: version 4 is below 5, the lowest that the row can reach",
    "  now version 5, running slot b",
    "A weak fuse, from version 5",
    "  burning 0xe0",
    "  burning 0x40",
    "  now version 8, running slot a",
    "A repair, from damaged at fuse 2, can reach 6 to 128",
    "  burning 0x1c",
    "  now version 6, running slot b",
    "A reboot, from version 3",
    "  paused",
    "  booted slot b: resumed the update of slot b to version 5",
    "  burning 0x18",
    "  now version 5, running slot b",
    "  booted slot b: no update is saved",
    "  now version 5, running slot b",
    "A power cut, from version 3",
    "  paused",
    "  booted slot b: resumed the update of slot b to version 5",
    "  burning 0x18",
    "  the power fails",
    "  now damaged at fuse 3, can reach 5 to 128, running slot b",
    "  booted slot b: resumed the part-burned update of slot b to version 5",
    "  burning 0x8",
    "  now version 5, running slot b",
    "An update across words, from version 30",
    "  burn 2 fuses from fuse 30",
    "  burn 32 fuses from fuse 32",
    "  burn 6 fuses from fuse 64",
    "  now version 70, running slot b",
  ]
}
