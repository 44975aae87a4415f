# Notes

## Rules that must always hold
test/misuse.sh and test/routes.sh cite some of these by number.

1. A row reads as version n exactly when its lowest n fuses are burned and no others. Any other row
   is reported as damaged, with its lowest gap.
2. The versions that a row is said to reach are exactly those that burning more fuses can give.
3. A mask never includes a fuse that's already burned, whichever read in its update showed that.
4. Burning a planned mask on the row as it last read leaves exactly the pattern of the target version.
5. No plan lowers the version, or asks for more than 128.
6. There's no mask until the new image has been written to the spare slot, and that slot has booted
   and reported healthy.
7. Every started update ends either burned or abandoned, and an abandoned one leaves the fuses alone.
   A paused update hasn't ended, and a tool can only let go of one that has ended or been paused.
8. A burn never succeeds if any read in its update showed a fuse past the target.
9. Saving and resuming never forgets a fuse that a read showed burned.
10. No record, even a forged one, gives a mask without a healthy boot reported after resuming.
11. A part-burned update is never abandoned, however often it's saved and resumed. While it's saved and
    can still reach its target, only a person can give it up.
12. The driver calls burn exactly the mask's fuses, each once, so rules 3 to 6 hold for them too. No call
    is empty, or crosses from one word of 32 fuses into the next.
13. No driver call is made while a lower fuse of the mask reads as unburned, and an intact row is still
    intact after each call whose fuses all take.
14. No tool writes an image to the slot that's running. While the running image is unhealthy, only a
    person can have one written to the other slot.
15. An abandoned update's slot is never left as the default, even if the other slot is unhealthy.

## Other rules
These are the ones that neither SPEC.md nor README.md gives.

**The package**
- An update may repair a damaged row, or keep the row's version with a mask of zero. Either needs the
  same confirmation as any other update.
- Until a plan gives the mask, writing the image again or a later bad boot takes a confirmation away, even
  from a part-burned update. A burn takes no boot reports, and only pausing and resuming asks for a new one.
- Any read that shows a fuse burned is believed, even one that's refused, and a plan is refused if that fuse
  then reads as unburned. So one wrong read can block every later plan of its update, which has to be ended,
  by a person if rule 11 applies, and another started.
- When several reasons to refuse a plan apply, it gives the first of `not_written`, `not_booted`,
  `wrong_slot`, `wrong_image`, `unhealthy`, `fuse_cleared` and `too_low`.
- When several reasons to fail `finish` apply, it gives the first of `not_read_back`, `wrong_row` and
  `stray_fuse`. That last one names the highest fuse that any read showed burned.
- Resuming gives the first that applies of nothing saved, a wrong length, a failed check, an unknown
  format, impossible contents, another board's record, and the update.
- A mix of 0x00 and 0xFF is read as a record, and is damaged unless it happens to pass the check.

**The demo's tools**
- Before a tool writes an image, it makes the running slot the default, even if it's unhealthy.
- The running image's health is whatever its latest boot reported, even a boot of an unexpected version.
- `install` burns at most three masks, as does the on-board tool at each boot. If a fuse still hasn't taken,
  they fail as `wrong_row`.
- The on-board tool goes by its latest read to tell whether the row can reach the target. So if only an
  earlier read showed a fuse past it, each boot fails as `fuse_cleared` until a person gives up.
- If a bad boot also has full storage, the on-board tool fails with what was wrong with the boot.
