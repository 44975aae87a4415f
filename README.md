# fuses
This is a Stet package for update tools whose board keeps its firmware's security version in a row of 128
one-time fuses, numbered from 0. Version n means that the lowest n fuses are burned. A burn can't be undone,
and may lock out the old image, so the package only plans one after the new image has been written to the
spare slot, and has booted and reported healthy. It hands the burn back as a mask, or as calls to the fuse
driver. Your tool does all the talking to the board.

An update can be saved as a record, and resumed after a reboot or a power cut. If it may have burned fuses by
then, it comes back *part-burned*, and can no longer be abandoned. [REFERENCE.md](REFERENCE.md) lists the
package's calls, and the record's 64 bytes.

## A first update
With `stet` on your PATH, run these commands from this folder. They make a new program in a temporary folder,
and add the package to it.

```sh
package=$PWD
cd "$(mktemp -d)"
stet new my_tool tool empty
cd my_tool
stet add "$package" board/fuses
```

Replace src/main.stet with this tool, which takes a board from version 3 to version 5 and never saves.

```stet
import board/fuses { BootReport, Row, Update }
import u128 { U128 }

// This stands in for your board. Yours reads 16 bytes, and passes them to `Row.from_le_bytes`.
type Board { row: Row }

fn Board.read_fuses(self) -> Row { @row }

fn Board.burn(edit self, mask: U128) { @row = @row.after_burning(mask) }

fn main() {
  var board = Board { row: Row { bits: U128 { low: 0b111 } } }
  Console.print("{board.read_fuses().decode()}")  // intact(3)

  // `running` is the slot that the latest boot ran, which may not be the default one.
  // If that boot was unhealthy, don't start unless a person says to.
  var update = Update.start(board.read_fuses(), 5, running: :a)

  // Write the new image to update.spare, boot it, and pass on what the board says.
  update.record_written()
  update.record_boot(BootReport { slot: :b, version: 5, is_healthy: true })

  // Give each call a fresh read. A row that's kept or worked out would hide a bad burn.
  match update.plan_burn(board.read_fuses()) {
    :ready(burn) => {
      // Make the new slot the default first, since the old image may not boot after this.
      Console.print("0x{burn.mask.hex(1)}")  // 0x18
      board.burn(burn.mask)
      burn.finish(board.read_fuses())
    }
    :refused(refused, reason) => {
      // Make the old slot the default, if it no longer is.
      refused.abandon()
      fail reason
    }
  }
}
```

Then `stet run` prints the row's version, and the mask that raises it:

```text
intact(3)
0x18
```

For three whole tools, run `stet run demo/main.stet` in this package's folder. It takes a simulated board
through a rollback, a weak fuse, a repair, a reboot, a power cut in mid-burn and an update that crosses words.

## What's proved
`stet prove --thorough` checks the proofs, and `stet test --thorough --scripts` runs the tests.

These rules hold for every row, target and serial number. An update's *reads* are all the rows given to
its `start`, `plan_burn`, `replan` and `resume`, even those that were refused.

The rules about an update carry across a restart only if it resumes from a record of its latest state, as
`pause` stores. From an older or a forged record, it knows just what that record and the fresh read show.

**Rows**
- A raw row is accepted exactly when it has 16 bytes, and converts back to the same bytes.
- A row reads as version n exactly when its lowest n fuses are burned and no others. Any other row
  reads as damaged, with its lowest gap.
- The versions that a row is said to reach are exactly those that some burn gives.

**Masks**
- `plan_burn` gives a mask only to a confirmed update: the image was recorded as written, and the latest
  boot since then was of the spare slot, at the target version, and healthy. `replan` doesn't ask again.
- A confirmed update always gets its mask, if the row can reach the target and has every fuse that the
  earlier reads showed burned.
- A mask has no fuse that any of the reads showed burned.
- Burning the mask on the latest read leaves exactly the target version. If that read was refused, the
  mask is zero instead.
- No plan lowers the version, or goes above 128.
- `finish` succeeds exactly when the row that it's given reads as the target, and no earlier read showed a
  fuse past it. For a part-burned update, that doesn't mean that the image was written or is healthy.

**Driver calls**
- They burn exactly the mask's fuses, each once, lowest first, so the rules for masks hold for them too.
- The first call starts at the lowest fuse that the latest read shows unburned.
- No call is empty or crosses into the next word, and no shorter list of such calls burns exactly the
  same fuses.
- If the latest read was intact, the row is still intact after each call, so long as the calls are made
  in order and every fuse so far has taken.

**Saving and resuming**
- A record has the layout in REFERENCE.md. With any one byte changed, it's damaged.
- Stored bytes resume as `:nothing_saved` exactly when they're empty, all 0x00 or all 0xFF.
- An update's own record always resumes on its board, whatever the row reads as. It keeps its target, its
  spare slot, whether the image was written, and every fuse that a read showed burned.
- It resumes as part-burned exactly when it already was, its mask had been handed out, or the fresh read
  has a burned fuse that the record doesn't. No later write, boot, plan, pause or resume makes it one that
  can be abandoned.
- No record, even a forged one, gives a mask until a healthy boot is reported after resuming. That boot
  has to be of the slot and the target that the record names.
- `pause` stores the bytes that `save` gives, and lets go only if that succeeded. Otherwise it gives back
  the same update. That's proved for one sample storing function, which may succeed or fail.

**Every call**
- Each refusal or failure gives a reason that's true, with the right numbers. If several apply, it gives
  the first in the order that NOTES.md lists.
- No call panics, unless the function that you pass to `pause` does.

**The demo's tools,** on its simulated board
- No image is written to the slot that the board has as running.
- While the board has its running image as unhealthy, each of the three tools fails and changes nothing,
  unless it's told to start anyway.
- `carry_on` always sets the running slot and its health from its boot report. That they're right after the
  other tools' trial boots, and after giving up, is only tested.
- When a tool or `give_up` abandons an update that it started or resumed, it ends with the other slot as the
  default.
- No driver call is made while a lower fuse reads as unburned.
- If an update resumes, `carry_on` only succeeds after a healthy boot of that update's slot and target.

## What the compiler checks
It rejects a program that drops an update without burning, abandoning or pausing it, abandons one that's
part-burned or whose mask is out, makes or alters an `Update`, a `Burn` or a `PartBurned` other than by
its own calls, or calls the functions that work out masks and driver calls. That comes from the package's
types and from what it keeps private, so no claim covers it, and two scripts test it. test/misuse.sh tries
each misuse in a project of its own. test/routes.sh fails on any change to the public calls, types and
fields, so that someone has to look at it.

## What's only tested
- The words of each message, and how a driver call is shown.
- That the first example runs as shown.
- That the record's check is the same CRC-32 as zlib's, and as the one that REFERENCE.md describes.
- The rest of the demo, such as when its tools keep a record or erase it, when an update does start, which
  reason a refusal gives, and that only a person gives up a burn that can still reach its target. Its tests
  draw boots, unhealthy images, bad fuses, bad reads, full storage, power cuts and spoiled records.

tests/ also compares rows, masks, driver calls and whole updates, restarts included, with plain models.

## Where the proofs stop
- The package has to trust the rows and the boot reports that you give it. It can't know of a fuse that
  no read has shown, or of a read that went to another update.
- It only knows of the writes that you record, so a confirmation outlasts any other change to the spare
  slot. Run one update at a time on each board, and abandon one whose write fails partway. If a second
  update overwrites the spare slot with a lower version, the first still gives its mask, and burning that
  locks out both images.
- It can't see what your tool burns. A mask and a driver call are just numbers, so a copy from before a
  `replan` is out of date. Read `burn.mask` or `burn.driver_calls()` again each time.
- A power cut during a driver call, or a fuse that doesn't take, can leave a gap. Planning again from a
  fresh read gives the calls that fill it, if its fuses ever take.
- It can't see what you store. A power cut or a panic loses all that happened since your last save. The
  update forgets those reads, and if its mask wasn't saved, it may come back as one that can be abandoned.
  An update that was never saved is lost altogether. `pause` believes your function when it returns.
  Resuming a record twice, or while its update is live, makes two updates.
- A record's check catches accidents, and not forgery. Whoever can write the record can change its target or
  slot, say that the image was written, leave out fuses or clear the part-burned byte. It still takes a
  healthy boot to get a mask, but if the record names the running slot and its version, an ordinary boot
  of the old image will do. The fresh read still counts.

## Writing a tool
Start from the demo's tool that's most like yours, and copy demo/common.stet with it. Replace demo/board.stet,
which is only a simulation, with calls to your own board.

| Your tool runs | Start from |
|-|-|
| On another machine, and burns masks | `install` in demo/remote.stet |
| On another machine, and uses the fuse driver | `install_by_calls` in demo/remote.stet |
| On the board, so it has to save and resume | `write_and_pause`, `carry_on` and `give_up` in demo/on_board.stet |

### 1. Start the update
`Update.start` only checks the target, so your tool has to check the rest. Refuse with the first of these
reasons that applies, and change nothing:
1. Anything is saved. That has to end or be given up first, even if your own tool never saves.
2. The running image's latest boot was unhealthy, so the other slot may hold the only healthy image. Give
   both ways out, which are to boot the other slot or to start anyway.
3. The target is too low or too high.

Keep the running image's health apart from the record, since it counts whatever was stored at that boot,
and giving up doesn't change it. A later healthy boot of either slot does. If a tool on another machine tries
an unhealthy image, the board falls back, and the running image is as healthy or unhealthy as it was.

A board may have no healthy image that it can still boot. So let a person start one update anyway, as
`start_anyway` does in each of the demo's tools. It gets past the second reason alone. **Starting anyway may
overwrite the only healthy image.**

**Never write an image to the slot that's running,** since it may hold the only image that boots. Give
`Update.start` the slot that the latest boot ran, which after a fallback isn't the default slot. An update
always goes to the other one, even just after another update was abandoned. A resumed update's `spare` is the
slot that was spare when it started, so once the new image has booted, **`spare` is the running slot.** Check
that it isn't before you write the image again.

### 2. Save and resume
A power cut loses whatever happened since the last record that you stored. So save at these times:
- Save after you record the write, and before you reboot. `pause` does that.
- Save once you have a mask, and **before you burn any of it,** by a mask or by driver calls. If you can't
  store that record, don't burn.
- Save after any other read that might show a new fuse: a refused plan, each `replan`, and a `resume` that
  comes back part-burned.

Replace the old record in one step, as by writing a new file and renaming it, and don't report success
until the new one would survive a power cut. A half-written record is damaged, and its update is lost.

If you can't store a new record, leave the old one there, and let go by a `pause` whose function stores
nothing. That loses what a power cut would. If the old record is from before the mask, you've burned nothing,
and the update comes back as an ordinary one.

Resume at each boot. A record has no boot report, so a resumed update needs a new healthy one before any mask.
It comes back part-burned if its mask had ever been handed out when it was saved, even a mask of zero, or if
the fresh read has a burned fuse that the record doesn't.

If `resume` fails, there's no update to end. A record in an unknown format may be a newer firmware's, so
report it at each boot, and keep it until a person gives it up. Report a damaged record or another board's
once, and erase it. Erasing a record that can't be resumed leaves the default alone. A new update can then
repair a half-burned row, but knows none of the old reads. Any later format has to keep the record's size, its
first byte and its check, so that this one can tell it from damage.

### 3. Burn
Make the new slot the default first, since the old image may not boot afterward. Then burn `burn.mask`, read
the row, and `replan` for the fuses that didn't take.

The fuse driver takes no mask, and each call to it burns from 1 to 32 neighboring fuses, within one of the
row's four words of 32. Of `burn.driver_calls()`, **make only the first call, read the row, and plan again.**
Going on above a fuse that didn't take could damage the row for good. Stop when no call is left, or after
three in a row that burn nothing new. A refused `replan` leaves no calls either, so an empty list doesn't mean
that the burn worked. `finish` tells you that.

**One call can still leave a gap of its own,** if one of its fuses doesn't take and a higher one does. So can
a mask that's burned all at once. If that fuse never takes, the row stays damaged.

### 4. End the update
An ordinary update whose plan is refused has burned nothing, so you can abandon it. **Whenever an update is
abandoned, by a tool or by a person, make the slot that it wasn't written to the default,** before you erase
the record. Its own slot may have become the default at an earlier boot that was healthy but had full storage.

Once a saved update has a mask, or is part-burned, **only finish it if the row reads as the target, or can't
reach it.** Otherwise fail with the reason, keep the record, and try again at the next boot. A bad boot, full
storage or a bad read may pass, and a half-burned row stays damaged if its update is gone.

`finish` only judges the row. If every fuse took before the power failed, and the next boot is unhealthy or
of the old slot, finish the update and erase the record, but then **fail with what was wrong with the boot.**
If `finish` itself fails, report that first.

So that no board is stuck for good, let a person give up, as the demo's `give_up` does. It abandons an
ordinary update or finishes a part-burned one, reports how that went, and erases whatever is stored. It fails
if `finish` does, and a new update can then repair the row. Finishing a part-burned update, or giving it up,
doesn't put the default back, since the old image may no longer boot.

### 5. Erase the record
Erase the record **after** `finish` or `abandon`, even if `finish` failed, and before you start another
update. If you erase it first, a power cut can lose a part-burned update. To erase it, leave no bytes, or only
0x00, or only 0xFF. Such storage always means that nothing is saved, even if a record was there before.

Nothing in a record says that its update ended. So if one is left behind, it resumes as it was when it was
saved, and has to be ended again. It still needs a new healthy boot before any mask, and still can't lower the
version.
- One that was burned comes back part-burned. Finishing it again succeeds if the row is the target and the
  record has no fuse past it, so it can succeed where the first `finish` failed. If it had nothing to burn,
  and was last saved before its mask, it comes back as an ordinary update instead.
- One that was abandoned comes back as an ordinary update, and can be abandoned again. But it gets its mask
  after all, if the record has the image as written and the spare slot boots healthy at its target.
- If a later update has burned more fuses, either kind comes back part-burned. If those are past its target,
  it gets no mask, and `finish` fails, though the board is fine.
