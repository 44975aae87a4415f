# fuses
A package for update tools whose board keeps its firmware's security version in a row of 128 one-time
fuses, numbered from 0. Version n means that the lowest n fuses are burned. The package decodes a row, follows an
update, and hands back the burn, as a mask or as calls to the fuse driver, once the new slot has booted and
reported healthy. An update can be saved, and resumed after a reboot or a power cut. Your tool does all the
talking to the board.

Add it with `stet add DIR board/fuses`, where DIR is this folder.

```stet
import board/fuses { BootReport, Row, Update }
import u128 { U128 }

// This stands in for your board. Yours reads 16 bytes, and passes them to `Row.from_le_bytes`.
type Board { row: Row }

fn Board.read_fuses(self) -> Row { @row }

fn Board.burn(edit self, mask: U128) { @row = @row.after_burning(mask) }

fn main() {
  var board = Board { row: Row { bits: U128 { low: 0b111 } } }
  Console.print("{board.read_fuses().decode()}")  // intact(3)

  // `running` is the slot that the latest boot ran, which may not be the default one.
  // If that boot was unhealthy, don't start unless a person says to.
  var update = Update.start(board.read_fuses(), 5, running: :a)

  // Write the new image to update.spare, boot it, and pass on what the board says.
  update.record_written()
  update.record_boot(BootReport { slot: :b, version: 5, is_healthy: true })

  // Give each call a fresh read. A row that's kept or worked out would hide a bad burn.
  match update.plan_burn(board.read_fuses()) {
    :ready(burn) => {
      // Make the new slot the default first, since the old image may not boot after this.
      Console.print("0x{burn.mask.hex(1)}")  // 0x18
      board.burn(burn.mask)
      burn.finish(board.read_fuses())
    }
    :refused(refused, reason) => {
      // Make the old slot the default, if it no longer is.
      refused.abandon()
      fail reason
    }
  }
}
```

That tool never saves. demo/main.stet has a whole one like it for a simulated board, with a rollback, a
weak fuse and a repair, and another that runs on the board, through a reboot and a power cut in mid-burn.
A third uses the fuse driver, for an update that crosses words.
`stet build demo/main.stet -o tmp/demo` builds it.

| Call | What it does |
|-|-|
| `Row.from_le_bytes(bytes)`, `Row.from_be_bytes(bytes)` | Read exactly 16 bytes. `Row { bits }` takes a `U128`, whose bit i is fuse i. |
| `row.decode()` | Returns `:intact(version)`, or `:damaged(damage)` with its `lowest_gap` and `lowest_reachable`. |
| `row.lowest_reachable()`, `row.can_reach(version)` | Say which versions burning can give: all from the lowest to 128. |
| `row.after_burning(mask)` | Returns the row that a perfect burn would leave. |
| `Update.start(row, target, running)` | Starts an update of the slot that isn't running. It fails if the row can't reach the target. |
| `update.record_written()`, `update.record_boot(report)` | Record what happened. |
| `update.why_unconfirmed()` | Says what stands in the way, or returns none once the slot is confirmed. |
| `update.plan_burn(row)` | Returns `:ready(burn)`, or `:refused(update, reason)` to try again or abandon. |
| `update.abandon()` | Ends the update with no mask. |
| `burn.mask`, `burn.replan(row)` | Give the fuses to burn, and narrow them to those that didn't take. If `replan` fails, there's no plan, and the mask is zero until one succeeds. |
| `burn.driver_calls()` | Returns the mask as a list of calls to the fuse driver. Asking changes nothing. |
| `burn.finish(read_back)` | Ends the update as burned. It fails unless the row read back as the target, and no earlier read showed a fuse past it. Pass none if it couldn't be read. |

## Calls to the fuse driver
The board's driver burns `count` neighboring fuses, from `first_fuse` upward, and each `DriverCall` has
those two numbers. The row is four words of 32 fuses: 0 to 31, 32 to 63, 64 to 95 and 96 to 127. A call
stays in one word, so its count is from 1 to 32. In place of burning the mask, **make only the first
call, read the row, and plan again.** Going on above a fuse that didn't take could damage the row for good.
Finish when no call is left, or after three in a row that burn nothing new:

```stet
var fruitless_calls = 0
while fruitless_calls < 3 {
  calls = burn.driver_calls()
  call = calls.first() else break
  Console.print("{call}")  // burn 2 fuses from fuse 3
  board.burn_fuses(call.first_fuse, call.count)

  before = burn.row
  burn.replan(board.read_fuses()) catch _ { break }  // `finish` reports a row that went wrong.
  fruitless_calls = if burn.row == before { fruitless_calls + 1 } else { 0 }
}

burn.finish(board.read_fuses())
```

There `burn` is a `var`. A tool that saves also has to follow "When to save" and "When to end an update".

A list of calls burns just the mask's fuses, lowest first, in as few calls as can do that.

| The row as it last read | Target | The calls, as (first fuse, count) |
|-|-|-|
| Version 3 | 5 | (3, 2) |
| Version 30 | 70 | (30, 2), (32, 32), (64, 6) |
| Version 5 | 5 | None |
| Damaged, with fuses 0, 2 and 5 burned | 8 | (1, 1), (3, 2), (6, 2) |

- An intact row is still intact after each call whose fuses all take, so a power cut between two calls
  doesn't damage it. Save before the first call, as you would before burning a mask.
- **One call can still leave a gap of its own,** if one of its fuses doesn't take and a higher one does.
  So can a mask that's burned all at once. If that fuse never takes, the row stays damaged.
- No call passes over a fuse that's already burned, so a damaged row may need several in one word.
- After a `replan`, ask again, for the calls that are left. If it was refused, there are none, so an empty
  list doesn't mean that the burn worked. `finish` tells you that.

## Saving and resuming
An unfinished update is an `Update`, a `Burn` or a `PartBurned`, and each has `save` and `pause`. The
board's serial number is a `U128`.

| Call | What it does |
|-|-|
| `update.save(serial)` | Returns the 64-byte record for you to store. The update goes on. |
| `update.pause(serial, record => store(record))` | Calls your function to store the record, and returns `:paused`, so that you can exit. If your function fails, it returns `:not_stored(update, failure)`, with the update as it was. |
| `Update.resume(stored, serial, row)` | Returns `:nothing_saved`, `:update(update)` or `:part_burned(part)`, each with a `message()`. It fails with `:damaged(why)`, `:unknown_format(number)` or `:other_board(serial)`. Give it a fresh read, which never stops it. |
| `part.record_written()`, `part.record_boot(report)`, `part.why_unconfirmed()`, `part.plan_burn(row)` | Work as an `Update`'s do. A refusal gives back the `PartBurned`. Read "Which slot to write" before you write the image again. |
| `part.finish(read_back)` | Works as `burn.finish` does, at any time, with no mask or confirmation. |

A resumed update has its target and spare slot, knows whether the image was written, and knows every fuse
that was read as burned. It has no boot report, so it needs a new healthy one before any mask. It's
part-burned if its mask had ever been handed out when it was saved, even a mask of zero, or if the fresh read
has a burned fuse that the record doesn't. It then stays part-burned, and can't be abandoned.

### Which slot to write
**Never write an image to the slot that's running.** It may hold the only image that boots.
- Give `Update.start` the slot that the latest boot ran. After a fallback, that isn't the default slot.
  An update always goes to the other one, even just after another update was abandoned.
- A resumed update's `spare` is the slot that was spare when it started. Once the new image has booted,
  **`spare` is the running slot.** So before you write the image again, check that `spare` isn't running.

### When to refuse to start
`Update.start` only checks the target, so your tool has to check the rest. Give the first of these reasons
that applies, and change nothing:
1. **Anything is saved.** That has to end or be given up first, even if your own tool never saves.
2. **The running image's latest boot was unhealthy,** so the other slot may hold the only healthy image.
   Give both ways out: boot the other slot, or start anyway.
3. The target is too low or too high.

Keep the running image's health apart from the record, since it counts whatever was stored at that boot,
and giving up doesn't change it. A later healthy boot of either slot does. If a tool on another machine tries
an unhealthy image, the board falls back, and the running image is as healthy or unhealthy as it was.

A board may have no healthy image that it can still boot. So let a person start one update anyway, as
`start_anyway` does in each of the demo's tools. It gets past the second reason alone, and writes to the slot
that isn't running. **Starting anyway may overwrite the only healthy image.**

### When to save
A power cut loses whatever happened since the last record that you stored. So save:
- After you record the write, and before you reboot. `pause` does that.
- Once you have a mask, and **before you burn any of it.** If you can't store that record, don't burn.
- After any other read that might show a new fuse: a refused plan, each `replan`, and a `resume` that
  comes back part-burned.

Replace the old record in one step, as by writing a new file and renaming it, and don't report success
until the new one would survive a power cut. A half-written record is damaged, and its update is lost.

### When to end an update
An ordinary update whose plan is refused has burned nothing, so you can abandon it. But once you have a
mask, or the update is part-burned, **only finish it if the row reads as the target, or can't reach it.**
Otherwise fail with the reason, keep the record, and try again at the next boot. A bad boot, full storage or
a bad read may pass, and a half-burned row stays damaged if its update is gone.

`finish` only judges the row. If every fuse took before the power failed, and the next boot is unhealthy or
of the old slot, finish the update and erase the record, but then **fail with what was wrong with the boot.**
If `finish` itself fails, report that first.

If you can't store a new record, leave the old one there, and let go by a `pause` whose function stores
nothing. That loses what a power cut would. If the old record is from before the mask, you've burned nothing,
and the update comes back as an ordinary one.

So that no board is stuck for good, let a person give up, as the demo's `give_up` does. It abandons an
ordinary update or finishes a part-burned one, reports how that went, and erases whatever is stored. It fails
if `finish` does. A new update can then repair the row.

**Whenever an update is abandoned, by a tool or by a person, make the slot that it wasn't written to the
default,** before you erase the record. Its own slot may have become the default at an earlier boot that was
healthy but had full storage. A part-burned update is never abandoned, so finishing one or giving it up
doesn't put the default back. The old image may no longer boot.

### When to erase
Erase the record **after** `finish` or `abandon`, even if `finish` failed, and before you start another
update. To erase it, leave no bytes, or only 0x00, or only 0xFF. If you erase it first, a power cut can
lose a part-burned update. Resume at each boot.

If `resume` fails, there's no update to end. A record in an unknown format may be a newer firmware's, so
report it at each boot, and keep it until a person gives it up. Report a damaged record or another board's
once, and erase it. Erasing a record that can't be resumed leaves the default alone.
A new update from the row as it reads can then repair a half-burned row, but knows none
of the old reads.

### If an ended update's record is left behind
Nothing in a record says that its update ended, so it resumes as it was when it was saved, and has to be
ended again. It still needs a new healthy boot before any mask, and still can't lower the version.
- **One that was burned** comes back part-burned. Finishing it again succeeds if the row is the target and
  the record has no fuse past it. It doesn't know of the row that the first `finish` was given, so it can
  succeed where that one failed.
- **One that was abandoned** comes back as an ordinary update, and can be abandoned again. But it gets its
  mask after all, if the record has the image as written and the spare slot boots healthy at its target.
- **If a later update has burned more fuses,** either kind comes back part-burned. If those are past its
  target, it gets no mask, and `finish` fails, though the board is fine.

If an update had nothing to burn, and was last saved before its mask, it comes back as an ordinary one.

## The record
A record has 64 bytes. Each number in it has its lowest byte first.

| Bytes | What they hold |
|-|-|
| 0 | The format number, which is 1. |
| 1 | The spare slot: 0x61 for a, or 0x62 for b. |
| 2 | The target, from 0 to 128. |
| 3 | 1 if the image was written, or else 0. |
| 4 | 1 if the update is part-burned or its mask has been handed out, or else 0. |
| 5 to 20 | The board's serial number. |
| 21 to 36 | Every fuse that any read showed burned. Fuse i is bit i % 8 of byte 21 + i / 8, where bit 0 is the lowest. |
| 37 to 59 | Zeros. |
| 60 to 63 | The check, which is the CRC-32 of bytes 0 to 59. |

The CRC-32 is the one in zlib and Ethernet. Start a 32-bit register at 0xffffffff. Xor each byte into its
low end, and then eight times shift it right by one bit, and xor it with 0xedb88320 if the bit that fell
off was 1. At the end, flip all its bits. The nine ASCII bytes `123456789` give 0xcbf43926.

This is the record of board 7, with row 0x07, after an image of version 5 was written to slot b:

    01 62 05 01 00 07 00 00 00 00 00 00 00 00 00 00
    00 00 00 00 00 07 00 00 00 00 00 00 00 00 00 00
    00 00 00 00 00 00 00 00 00 00 00 00 00 00 00 00
    00 00 00 00 00 00 00 00 00 00 00 00 0f 45 a2 af

A record is impossible if a byte has a value that the table doesn't allow, or if it's part-burned with
neither a written image nor a burned fuse. It may have fuses past its target, since a read may have shown
them. A later format has to keep the size, byte 0 and the check, so that this one can tell it from damage.

## What's proved
These hold for every row, target and serial number. An update's *reads* are all the rows given to its
`start`, `plan_burn`, `replan` and `resume`, even those that were refused.

The rules about an update carry across a restart only if it resumes from a record of its latest state, as
`pause` stores. From an older or a forged record, it knows just what that record and the fresh read show.

**Rows**
- A raw row is accepted exactly when it has 16 bytes, and converts back to the same bytes.
- A row reads as version n exactly when its lowest n fuses are burned and no others. Any other row
  reads as damaged, with its lowest gap.
- The versions that a row is said to reach are exactly those that some burn gives.

**Masks**
- `plan_burn` gives a mask only to a confirmed update: the image was recorded as written, and the latest
  boot since then was of the spare slot, at the target version, and healthy. `replan` doesn't ask again.
- A confirmed update always gets its mask, if the row can reach the target and has every fuse that the
  earlier reads showed burned.
- A mask has no fuse that any of the reads showed burned.
- Burning the mask on the latest read leaves exactly the target version. If that read was refused, the
  mask is zero instead.
- No plan lowers the version, or goes above 128.
- `finish` succeeds exactly when the row that it's given reads as the target, and no earlier read showed a
  fuse past it. For a part-burned update, that doesn't mean that the image was written or is healthy.

**Driver calls**
- They burn exactly the mask's fuses, each once, lowest first, so the rules for masks hold for them too.
- The first call starts at the lowest fuse that the latest read shows unburned.
- No call is empty or crosses into the next word, and no shorter list of such calls burns exactly the
  same fuses.
- If the latest read was intact, the row is still intact after each call, so long as the calls are made
  in order and every fuse so far has taken.

**Saving and resuming**
- A record has the layout above. With any one byte changed, it's damaged.
- Stored bytes resume as `:nothing_saved` exactly when they're empty, all 0x00 or all 0xFF.
- An update's own record always resumes on its board, whatever the row reads as. It keeps its target, its
  spare slot, whether the image was written, and every fuse that a read showed burned.
- It resumes as part-burned exactly when it already was, its mask had been handed out, or the fresh read
  has a burned fuse that the record doesn't. No later write, boot, plan, pause or resume makes it one that
  can be abandoned.
- No record, even a forged one, gives a mask until a healthy boot is reported after resuming. That boot
  has to be of the slot and the target that the record names.
- `pause` stores the bytes that `save` gives, and lets go only if that succeeded. Otherwise it gives back
  the same update. That's proved for one sample storing function, which may succeed or fail.

**Every call**
- Each refusal or failure gives a reason that's true, with the right numbers. If several apply, it gives
  the first in the order that NOTES.md lists.
- No call panics, unless the function that you pass to `pause` does.

**The demo's tools,** on its simulated board
- No image is written to the slot that the board has as running.
- While the board has its running image as unhealthy, each of the three tools fails and changes nothing,
  unless it's told to start anyway.
- `carry_on` always sets the running slot and its health from its boot report. That they're right after the
  other tools' trial boots, and after giving up, is only tested.
- When a tool or `give_up` abandons an update, it ends with the other slot as the default. Erasing a record
  that can't be resumed doesn't count as abandoning.
- No driver call is made while a lower fuse reads as unburned.
- If an update resumes, `carry_on` only succeeds after a healthy boot of that update's slot and target.

## What the compiler checks
It rejects a program that drops an update without burning, abandoning or pausing it, abandons one that's
part-burned or whose mask is out, makes or alters an `Update`, a `Burn` or a `PartBurned` other than by
the calls above, or calls the functions that work out masks and driver calls. That comes from the package's
types and from what it keeps private, so no claim covers it, and two scripts test it. test/misuse.sh tries
each misuse in a project of its own. test/routes.sh fails on any change to the public calls, types and
fields, so that someone has to look at it.

## What's only tested
- The words of each message, and how a driver call is shown.
- That the check is the same CRC-32 as zlib's, and as the one described above.
- The rest of the demo, such as when its tools keep a record or erase it, when an update does start, which
  reason a refusal gives, and that only a person gives up a burn that can still reach its target. Its tests
  draw boots, unhealthy images, bad fuses, bad reads, full storage, power cuts and spoiled records.

tests/ also compares rows, masks, driver calls and whole updates, restarts included, with plain models.

## Where the proofs stop
- The package has to trust the rows and the boot reports that you give it. It can't know of a fuse that
  no read has shown, or of a read that went to another update.
- It only knows of the writes that you record, so a confirmation outlasts any other change to the spare
  slot. Run one update at a time on each board, and abandon one whose write fails partway. If a second
  update overwrites the spare slot with a lower version, the first still gives its mask, and burning that
  locks out both images.
- It can't see what your tool burns. A mask and a driver call are just numbers, so a copy from before a
  `replan` is out of date. Read `burn.mask` or `burn.driver_calls()` again each time.
- A power cut during a driver call, or a fuse that doesn't take, can leave a gap. Planning again from a
  fresh read gives the calls that fill it, if its fuses ever take.
- It can't see what you store. A power cut or a panic loses all that happened since your last save. The
  update forgets those reads, and if its mask wasn't saved, it may come back as one that can be abandoned.
  An update that was never saved is lost altogether. `pause` believes your function when it returns.
  Resuming a record twice, or while its update is live, makes two updates.
- The check catches accidents, and not forgery. Whoever can write the record can change its target or
  slot, say that the image was written, leave out fuses or clear the part-burned byte. It still takes a
  healthy boot to get a mask, but if the record names the running slot and its version, an ordinary boot
  of the old image will do. The fresh read still counts.
