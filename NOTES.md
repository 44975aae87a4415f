# Notes

## Open questions
- **Should the next update spare the slot that an abandoned one went back to?** If slot b booted healthy and
  its update is then abandoned, slot a is the default, but b is running and healthy. So until the board boots
  a, the next update is written over a, and makes b the default again. The tools do that, by rule 16.
- **Should erasing a record that can't be resumed change the default?** Its update's slot may be the default.
  The tools leave it, since they can't tell which slot that was, or whether fuses were burned for it.

The owner has decided the earlier ones, and the answers are under "Decided by the owner".

## Rules that must always hold
1. A row reads as version n exactly when its lowest n fuses are burned and no others. Any other row
   is reported as damaged, with its lowest gap.
2. The versions that a row is said to reach are exactly those that burning more fuses can give.
3. A mask never includes a fuse that's already burned, whichever read in its update showed that.
4. Burning a planned mask on the row as it last read leaves exactly the pattern of the target version.
5. No plan lowers the version, or asks for more than 128.
6. There's no mask until the new image has been written to the spare slot, and that slot has booted
   and reported healthy.
7. Every started update ends either burned or abandoned, and an abandoned one leaves the fuses alone.
   A paused update hasn't ended, and a tool can only let go of one that has ended or been paused.
8. A burn never succeeds if any read in its update showed a fuse past the target.
9. Saving and resuming never forgets a fuse that a read showed burned.
10. No record, even a forged one, gives a mask without a healthy boot reported after resuming.
11. A part-burned update is never abandoned, however often it's saved and resumed.
12. The driver calls burn exactly the mask's fuses, each once, so rules 3 to 6 hold for them too.
13. No driver call is empty, or crosses from one word of 32 fuses into the next.
14. If the row was intact, it's still intact after each driver call whose fuses all take.
15. Only a person can give up a saved, part-burned update that can still reach its target.
16. No tool writes an image to the slot that's running.
17. No driver call is made while a lower fuse of the mask reads as unburned.
18. Only a person can have an image written while the running one is unhealthy.
19. An abandoned update's slot is never left as the default.

## Decided by the owner
- **An update outlives its tool,** as a record of 64 bytes. The record keeps the target, the spare slot,
  whether the image was written, whether the update is part-burned and every fuse that was read as
  burned. It keeps no boot report.
- **A burn that goes wrong still ends as burned.** Once its mask is handed out, an update can't be
  abandoned. If the row then reads back wrong, or can't be read, the tool gets a failure that says so.
- **An update may repair a damaged row,** with the same confirmation as any other update.
- **We believe any read that shows a fuse burned,** even a read that's refused. One read that wrongly
  shows a fuse burned therefore blocks every later plan of that update, so it has to be ended, by a
  person if rule 15 applies, and another started. If that fuse is past the target, `finish` fails too,
  even when its own row reads as the target.
- **The tool keeps to one update at a time,** since updates don't know about each other. If a second one
  overwrites the spare slot with a lower version, the first still gives its mask, and burning that locks
  out both images.
- **A driver call never passes over a fuse that's already burned,** even where that would save calls.
- **Blank storage means that nothing is saved,** even if a record was there before.
- **A burn takes no boot reports.** Only pausing and resuming asks for a new one.
- **An old or forged record is believed,** within the limits that README.md gives.
- **No tool starts an update while the running image is unhealthy,** unless a person says to start that
  one update anyway. That's allowed because a board may have no healthy image that it can still boot.
- **Abandoning an update makes the other slot the default,** even if that one is unhealthy. Finishing a
  part-burned update, or giving it up, isn't abandoning it.

## Other rules
- Fuses are numbered from 0, so the lowest gap is from 0 to 126.
- An update may keep the row's version. It still has to be confirmed, and its mask is zero.
- A boot of any version but the target confirms nothing, even a higher one.
- Until a plan gives the mask, writing the image again or a later bad boot takes a confirmation away.
  That goes for a part-burned update too.
- A plan, first or repeated, is refused if a fuse reads as unburned that any earlier read in that
  update showed burned, even a refused read.
- When several reasons to refuse a plan apply, it gives the first of `not_written`, `not_booted`,
  `wrong_slot`, `wrong_image`, `unhealthy`, `fuse_cleared` and `too_low`.
- When several reasons to fail `finish` apply, it gives the first of `not_read_back`, `wrong_row` and
  `stray_fuse`. That last one names the highest fuse that any read showed burned.
- Resuming gives the first that applies of nothing saved, a wrong length, a failed check, an unknown
  format, impossible contents, another board's record, and the update. The row never stops it.
- Bytes that are all 0x00 or all 0xFF are nothing saved at any length. A mix of the two is read as
  a record, and is damaged unless it happens to pass the check.
- A record is impossible if no update could have saved it. One with a fuse past its target is possible,
  since a refused read may have shown that fuse.
- A resumed update is part-burned if it already was when it was saved, if its mask had been handed out
  by then, even a mask of zero, or if the fresh read has a burned fuse that the record doesn't.
- A fuse that only a refused plan read before saving doesn't make an update part-burned.
- A part-burned update can be finished at any time, even if its image was never written.
- None of the demo's tools starts an update while anything is saved, even those that never save.
- The on-board tool goes by its latest read to tell whether the row can reach the target. So if only an
  earlier read showed a fuse past it, each boot fails as `fuse_cleared` until a person gives up.
- If a fuse hasn't taken after three burns in one boot, the on-board tool fails as `wrong_row`.
- If a bad boot also has full storage, the on-board tool fails with what was wrong with the boot.
- Before a tool writes an image, it makes the running slot the default, even if it's unhealthy.
- The running image's health is whatever its latest boot reported, even a boot of an unexpected version.
