# Notes

## Open questions
- **What if a burn goes wrong?** The spec gives an update two endings, and says that an abandoned one
  leaves the fuses alone. So once its mask is handed out, an update can only end as burned. If the row
  then reads back wrong, or can't be read, it still ends, and the tool gets a failure that says so.
- **May an update repair a damaged row?** The spec says which versions such a row can reach, but not
  whether to plan for them. We do, with the same confirmation as for any other update.
- **What if two reads disagree?** A fuse can't be unburned, so we believe any read that shows one
  burned, even a read that's refused. One read that wrongly shows a fuse burned therefore blocks every
  later plan of that update, and the tool has to end it and start another. If that fuse is past the
  target, `finish` fails too, even when its own row reads as the target. The alternative is to trust
  the latest read, which could burn a fuse twice or pass a damaged board as good.
- **Should an update outlive its tool?** The spec says that every update ends burned or abandoned, but
  ours are only in memory, so a panic or a power cut ends one as neither. A new update can finish a
  half-burned row, but only after another write and boot. The alternative is an update that can be
  saved and loaded, and then whoever can write that file can forge a confirmation.
- **Who keeps to one update at a time?** The tool has to, since updates don't know about each other. If
  a second one overwrites the spare slot with a lower version, the first still gives its mask, and
  burning that locks out both images. The alternative is a value for each board that `start` takes and
  each ending gives back, which changes every caller.

## Rules that must always hold
1. A row reads as version n exactly when its lowest n fuses are burned and no others. Any other row
   is reported as damaged, with its lowest gap.
2. The versions that a row is said to reach are exactly those that burning more fuses can give.
3. A mask never includes a fuse that's already burned, whichever read in its update showed that.
4. Burning a planned mask on the row as it last read leaves exactly the pattern of the target version.
5. No plan lowers the version, or asks for more than 128.
6. There's no mask until the new image has been written to the spare slot, and that slot has booted
   and reported healthy.
7. Every started update ends either burned or abandoned, and an abandoned one leaves the fuses alone.
8. A burn never succeeds if any read in its update showed a fuse past the target.

## Other rules
- Fuses are numbered from 0, so the lowest gap is from 0 to 126.
- An update may keep the row's version. It still has to be confirmed, and its mask is zero.
- A boot of any version but the target confirms nothing, even a higher one.
- Until the mask is handed out, writing the image again or a later bad boot takes a confirmation away.
- A plan, first or repeated, is refused if a fuse reads as unburned that any earlier read in that
  update showed burned, even a refused read.
- When several reasons to refuse a plan apply, it gives the first of `not_written`, `not_booted`,
  `wrong_slot`, `wrong_image`, `unhealthy`, `fuse_cleared` and `too_low`.
- When several reasons to fail `finish` apply, it gives the first of `not_read_back`, `wrong_row` and
  `stray_fuse`. That last one names the highest fuse that any read showed burned.
