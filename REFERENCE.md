# Reference
This page lists the package's calls, and the bytes of its record. README.md says how to use them safely.

## The calls
| Call | What it does |
|-|-|
| `Row.from_le_bytes(bytes)`, `Row.from_be_bytes(bytes)` | Read exactly 16 bytes. `Row { bits }` takes a `U128`, whose bit i is fuse i. |
| `row.decode()` | Returns `:intact(version)`, or `:damaged(damage)` with its `lowest_gap` and `lowest_reachable`. |
| `row.lowest_reachable()`, `row.can_reach(version)` | Say which versions burning can give: all from the lowest to 128. |
| `row.after_burning(mask)` | Returns the row that a perfect burn would leave. |
| `Update.start(row, target, running)` | Starts an update of the slot that isn't running. It fails if the row can't reach the target. |
| `update.record_written()`, `update.record_boot(report)` | Record what happened. |
| `update.why_unconfirmed()` | Says what stands in the way, or returns none once the slot is confirmed. |
| `update.plan_burn(row)` | Returns `:ready(burn)`, or `:refused(update, reason)` to try again or abandon. |
| `update.abandon()` | Ends the update with no mask. |
| `burn.mask`, `burn.replan(row)` | Give the fuses to burn, and narrow them to those that didn't take. If `replan` fails, there's no plan, and the mask is zero until one succeeds. |
| `burn.driver_calls()` | Returns the mask as a list of calls to the fuse driver. Asking changes nothing. |
| `burn.finish(read_back)` | Ends the update as burned. It fails unless the row read back as the target, and no earlier read showed a fuse past it. Pass none if it couldn't be read. |

An unfinished update is an `Update`, a `Burn` or a `PartBurned`, and each has `save` and `pause`. The
board's serial number is a `U128`.

| Call | What it does |
|-|-|
| `update.save(serial)` | Returns the 64-byte record for you to store. The update goes on. |
| `update.pause(serial, record => store(record))` | Calls your function to store the record, and returns `:paused`, so that you can exit. If your function fails, it returns `:not_stored(update, failure)`, with the update as it was. |
| `Update.resume(stored, serial, row)` | Returns `:nothing_saved`, `:update(update)` or `:part_burned(part)`, each with a `message()`. It fails with `:damaged(why)`, `:unknown_format(number)` or `:other_board(serial)`. Give it a fresh read, which never stops it. |
| `part.record_written()`, `part.record_boot(report)`, `part.why_unconfirmed()`, `part.plan_burn(row)` | Work as an `Update`'s do. A refusal gives back the `PartBurned`. Read "Start the update" in README.md before you write the image again. |
| `part.finish(read_back)` | Works as `burn.finish` does, at any time, with no mask or confirmation. |

## Driver calls
A `DriverCall` burns `count` neighboring fuses, from `first_fuse` upward. The row is four words of 32 fuses,
which start at fuses 0, 32, 64 and 96. A call stays in one word, so its count is from 1 to 32. It never passes
over a fuse that's already burned, so a damaged row may need several calls in one word.

| The row as it last read | Target | The calls, as (first fuse, count) |
|-|-|-|
| Version 3 | 5 | (3, 2) |
| Version 30 | 70 | (30, 2), (32, 32), (64, 6) |
| Version 5 | 5 | None |
| Damaged, with fuses 0, 2 and 5 burned | 8 | (1, 1), (3, 2), (6, 2) |

## The record
A record has 64 bytes. Each number in it has its lowest byte first.

| Bytes | What they hold |
|-|-|
| 0 | The format number, which is 1. |
| 1 | The spare slot: 0x61 for a, or 0x62 for b. |
| 2 | The target, from 0 to 128. |
| 3 | 1 if the image was written, or else 0. |
| 4 | 1 if the update is part-burned or its mask has been handed out, or else 0. |
| 5 to 20 | The board's serial number. |
| 21 to 36 | Every fuse that any read showed burned. Fuse i is bit i % 8 of byte 21 + i / 8, where bit 0 is the lowest. |
| 37 to 59 | Zeros. |
| 60 to 63 | The check, which is the CRC-32 of bytes 0 to 59. |

The CRC-32 is the one in zlib and Ethernet. Start a 32-bit register at 0xffffffff. Xor each byte into its
low end, and then eight times shift it right by one bit, and xor it with 0xedb88320 if the bit that fell
off was 1. At the end, flip all its bits. The nine ASCII bytes `123456789` give 0xcbf43926.

This is the record of board 7, with row 0x07, after an image of version 5 was written to slot b:

    01 62 05 01 00 07 00 00 00 00 00 00 00 00 00 00
    00 00 00 00 00 07 00 00 00 00 00 00 00 00 00 00
    00 00 00 00 00 00 00 00 00 00 00 00 00 00 00 00
    00 00 00 00 00 00 00 00 00 00 00 00 0f 45 a2 af

A record is impossible if a byte has a value that the table doesn't allow, or if it's part-burned with
neither a written image nor a burned fuse. It may have fuses past its target, since a read may have shown
them.
