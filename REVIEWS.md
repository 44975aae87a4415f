# Reviews

## 2027-01-07, of commit 8b8a2e2
**No bug found.**

### What was tried
- A separate project added the package, and its answers were compared with a model in Python that uses
  zlib's CRC-32. Every reading, mask, driver call, record and message agreed, over about a million steps
  that took half a second. They covered:
  - every pair of version and target, with targets of -1, 129 and the ends of `Int`, and every intact row
    with one fuse flipped;
  - README.md's record with each byte set to each value, with and without a mended check, and cut short,
    doubled or half erased;
  - 60,000 random updates, with damaged rows, wrong reads, bad boots, partial burns, failed stores, and
    restarts from the latest record or an older one.
- README.md's first example, the demo, and the demo's tools on boards with weak fuses, power cuts, bad
  boots, full storage and damaged records.
- Some 25 ways to drop, copy, alter or forge an update, such as lists, maps, boxes, generic functions,
  JSON and the private modules. The compiler refused each, except for a `pause` whose function stores
  nothing, which README.md warns of.

### For the owner to decide
Each of these was seen. None breaks SPEC.md, README.md or NOTES.md, but each could hurt a user, and the
likeliest come first. Unless it says otherwise, the update is from row 0x07 to version 5, in slot b.

1. **Should a tool read the row between driver calls?** README.md's loop and the demo make every call
   before they read. From version 30 to 70, if (32, 32) stops early at version 40, going on with (64, 6)
   leaves the row damaged at fuse 40, where stopping would have left it intact. Planning again gives
   (40, 24), but that's no help if a fuse never takes.
2. **Should the demo's on-board tool give up on a half-burned row?** A power cut leaves 0x17. If the next
   boot is unhealthy, or is healthy but storage is full, `carry_on` reports a failure and erases the
   record. Later healthy boots say "no update is saved", and the row stays damaged until a new update
   repairs it. Had the record been kept, such a boot would have burned the last fuse. `write_and_pause`
   also overwrites a part-burned record without looking, and users are told to start from these two.
3. **Should an emptied record be silent?** With the row at 0x17, a record that's cut to no bytes, or
   erased to 0xFF and not yet rewritten, resumes as "no update is saved". The part-burned update is lost
   with no failure. A power cut can do that to a tool that doesn't replace its record in one step.
4. **Should `finish` succeed when the new image isn't running?** A part-burned update whose row reads 0x1f
   finishes with success after an unhealthy boot, after a boot of the old slot, and even if its image was
   never written. After those boots the demo prints "no mask", erases the record and returns success.
5. **Should a bad boot stop a burn whose mask is out?** A `Burn` takes no boot reports, so a tool on another
   machine can't tell it that the board has since fallen back, and `replan` from 0x17 still gives 0x08.
   Pausing and resuming does ask for a new boot.
6. **Is it enough to tell tools when to save and erase?** An out-of-date record resumes without warning:
   - Save at the mask, `replan` from 0x21f, and resume from that record with 0x1f. `finish` succeeds,
     where the live update failed and named fuse 9.
   - A record from before the mask resumes with 0x07 as an update that can be abandoned.
   - An update that was abandoned as unhealthy, but not erased, gets 0x18 after one healthy boot.
7. **Can anyone untrusted write the record?** A forged one that names the running slot and its image's
   version (slot a, version 4) gets the mask 0x08 from an ordinary boot, with no new image at all. That
   would lock out an older image in the other slot.

## 2027-01-07, a second review, of commit b9cc25e
**No bug found.** This one looked where the review above didn't, and its seven questions are still open.

### What was tried
- An on-board tool written from README.md's advice, with its row and its record in real files, took 540
  updates from intact and damaged rows, and was killed at random nearly 800 times. Each update reached its
  target, no fuse was burned twice, and each kill in mid-burn resumed as part-burned. It ran as a plain,
  a development, a release and a JavaScript build. A `pause` whose file couldn't be written gave the update back.
- A record torn at each byte, against the one before it or against blank storage, or written over it
  without erasing. Each was damaged, unless it came out as one of the two records or wholly blank.
  256 MiB of blank storage resumed in 0.3 seconds.
- Every 64-byte mix of 0x00 and 0xFF with up to four runs. Just one passes the check (question 11).
- Some 35 more ways to lose or alter an update: tasks, ports, cleanups, failures that hold one, temporaries,
  partial matches, and an argument or a guard that fails. The compiler refused each, except for a panic in an
  isolated task. README.md warns that a panic loses an update.
- test/routes.sh failed, as it should, on each of five changes to what's public. `stet release --scripts`
  passes. The demo prints the same in JavaScript, and builds for 64-bit ARM, where it wasn't run.

### For the owner to decide
These go on from the list above, with the same update. Each was seen, and the likeliest come first.

8. **Should a part-burned update warn that its "spare" slot may be the running one?** After the demo's power
   cut, the board runs slot b with row 0x17, and `part.spare` is still b. README.md says that
   `part.record_written()` works as an `Update`'s does, and its example writes the image to `spare`. A tool that
   did so here would overwrite the running image, when the old one may already be locked out.
9. **Should one boot with a bad read end a half-burned update?** This is question 2 with a healthy image and
   room to store. The row is 0x17, but reads as 0x16 for one boot. `carry_on` is refused as `fuse_cleared`,
   reports a failure and erases the record. The next boot reads 0x17 again, says "no update is saved", and
   leaves the row damaged.
10. **Should the demo show what to do when `resume` fails?** README.md says to report a damaged record, erase
    it and start again. `carry_on`, which users are told to start from, never erases it, so each boot fails with
    "the record is damaged: its check fails". A tool that also follows "only start an update if nothing is
    saved" would never update again.
11. **Is every mix of 0x00 and 0xFF damaged, as NOTES.md says?** Four bytes of 0xFF, 56 of 0x00 and four of 0xFF
    have a correct CRC-32, and resume as "the record has the unknown format 255". README.md tells a tool to keep
    such a record. That answer follows the order of failures that you asked for, so it isn't counted as a bug, but
    the sentence in NOTES.md says too much. Storage is unlikely to end up like this.
