# fuses
A package for update tools whose board keeps its firmware's security version in a row of 128 one-time
fuses. Version n means that the lowest n fuses are burned. The package decodes a row, follows an
update, and hands back the burn mask once the new slot has booted and reported healthy. Your tool does
all the talking to the board.

Add it with `stet add DIR board/fuses`, where DIR is this folder.

```stet
import board/fuses { BootReport, Row, Update }
import u128 { U128 }

// This stands in for your board. Yours reads 16 bytes, and passes them to `Row.from_le_bytes`.
type Board { row: Row }

fn Board.read_fuses(self) -> Row { @row }

fn Board.burn(edit self, mask: U128) { @row = @row.after_burning(mask) }

fn main() {
  var board = Board { row: Row { bits: U128 { low: 0b111 } } }
  Console.print("{board.read_fuses().decode()}")  // intact(3)

  var update = Update.start(board.read_fuses(), 5, running: :a)

  // Write the new image to update.spare, boot it, and pass on what the board says.
  update.record_written()
  update.record_boot(BootReport { slot: :b, version: 5, is_healthy: true })

  // Give each call a fresh read. A row that's kept or worked out would hide a bad burn.
  match update.plan_burn(board.read_fuses()) {
    :ready(burn) => {
      // Make the new slot the default first, since the old image may not boot after this.
      Console.print("0x{burn.mask.hex(1)}")  // 0x18
      board.burn(burn.mask)
      burn.finish(board.read_fuses())
    }
    :refused(refused, reason) => {
      refused.abandon()
      fail reason
    }
  }
}
```

demo/main.stet is a whole tool for a simulated board, with a rollback, a weak fuse and a repair.
`stet build demo/main.stet -o tmp/demo` builds it.

| Call | What it does |
|-|-|
| `Row.from_le_bytes(bytes)`, `Row.from_be_bytes(bytes)` | Read exactly 16 bytes. `Row { bits }` takes a `U128`, whose bit i is fuse i. |
| `row.decode()` | Returns `:intact(version)`, or `:damaged(damage)` with its `lowest_gap` and `lowest_reachable`. |
| `row.lowest_reachable()`, `row.can_reach(version)` | Say which versions burning can give: all from the lowest to 128. |
| `row.after_burning(mask)` | Returns the row that a perfect burn would leave. |
| `Update.start(row, target, running)` | Starts an update of the slot that isn't running. It fails if the row can't reach the target. |
| `update.record_written()`, `update.record_boot(report)` | Record what happened. |
| `update.why_unconfirmed()` | Says what stands in the way, or returns none once the slot is confirmed. |
| `update.plan_burn(row)` | Returns `:ready(burn)`, or `:refused(update, reason)` to try again or abandon. |
| `update.abandon()` | Ends the update with no mask. |
| `burn.mask`, `burn.replan(row)` | Give the fuses to burn, and narrow them to those that didn't take. If `replan` fails, there's no plan, and the mask is zero until one succeeds. |
| `burn.finish(read_back)` | Ends the update as burned. It fails unless the row read back as the target, and no earlier read showed a fuse past it. Pass none if it couldn't be read. |

## The record
A record has 64 bytes. Each number in it has its lowest byte first.

| Bytes | What they hold |
|-|-|
| 0 | The format number, which is 1. |
| 1 | The spare slot: 0x61 for a, or 0x62 for b. |
| 2 | The target, from 0 to 128. |
| 3 | 1 if the image was written, or else 0. |
| 4 | 1 if the update is part-burned or its mask has been handed out, or else 0. |
| 5 to 20 | The board's serial number. |
| 21 to 36 | Every fuse that any read showed burned. Fuse i is bit i % 8 of byte 21 + i / 8, where bit 0 is the lowest. |
| 37 to 59 | Zeros. |
| 60 to 63 | The check, which is the CRC-32 of bytes 0 to 59. |

The CRC-32 is the one in zlib and Ethernet. Start a 32-bit register at 0xffffffff. Xor each byte into its
low end, and then eight times shift it right by one bit, and xor it with 0xedb88320 if the bit that fell
off was 1. At the end, flip all its bits. The nine ASCII bytes `123456789` give 0xcbf43926.

This is the record of board 7, with row 0x07, after an image of version 5 was written to slot b:

    01 62 05 01 00 07 00 00 00 00 00 00 00 00 00 00
    00 00 00 00 00 07 00 00 00 00 00 00 00 00 00 00
    00 00 00 00 00 00 00 00 00 00 00 00 00 00 00 00
    00 00 00 00 00 00 00 00 00 00 00 00 0f 45 a2 af

A record is impossible if a byte has a value that the table doesn't allow, or if it's part-burned with
neither a written image nor a burned fuse. It may have fuses past its target, since a read may have shown
them. A later format has to keep the size, byte 0 and the check, so that this one can tell it from damage.

## What's proved
These hold for every row and every target.
- A row reads as version n exactly when its lowest n fuses are burned and no others. Any other row
  reads as damaged, with its lowest gap.
- The versions that a row is said to reach are exactly those that some burn gives.
- `burn.mask` has no fuse that was burned in any row given to that update's `start`, `plan_burn` or
  `replan`, even a row that was refused.
- Burning it on the latest of those rows leaves exactly the target's pattern. If that row was refused,
  the mask is zero instead.
- No plan lowers the version, or goes above 128.
- There's a mask only if the image was recorded as written, and the latest boot since then was of the
  spare slot, at the target version, and healthy. Such an update does get its mask from any row that can
  reach the target and has every fuse that the earlier rows had.
- `finish` succeeds exactly when the row that it's given is the target's pattern, and no earlier row of
  that update had a fuse outside that pattern.
- A raw row is accepted exactly when it has 16 bytes, and converts back to the same bytes.
- Each refusal or failure gives a reason that's true, with the right numbers. If several apply, it gives
  the first in the order that NOTES.md lists.
- No call panics.

## What the compiler checks
It rejects a program that drops an update without burning or abandoning it, abandons one whose mask is
out, makes or alters an `Update` or a `Burn` itself, or calls the function that works out masks. That
comes from the package's types and from what it keeps private, so no claim covers it, and two scripts
test it. test/misuse.sh tries each misuse in a project of its own. test/routes.sh fails on any change to
the public calls, types and fields, so that someone has to look at it.

## What's only tested
- The words of each message.
- The demo.

tests/ also compares rows, masks and whole updates with plain models.

## Where the proofs stop
- The package has to trust the rows and the boot reports that you give it. It can't know of a fuse that
  no read has shown, or of a read that went to another update.
- It only knows of the writes that you record, so a confirmation outlasts any other change to the spare
  slot. Run one update at a time on each board, and abandon one whose write fails partway.
- It can't see what your tool burns. A mask is just a number, so a copy from before a `replan` is out of
  date. Read `burn.mask` again each time.
- A panic in your tool or a power cut can still lose an update, since it's only in memory. Start a new
  one from the row as it then reads.
