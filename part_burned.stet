// A resumed update that may already have burned fuses.
part of update

// Like a Burn, it can't be abandoned. Like an Update, it has no mask until it's confirmed.
pub unique type PartBurned {
  pub readonly spare: Slot,
  pub readonly target: Version,

  // Never lend or return this. A tool could then abandon it, or save it as an ordinary update.
  update: Update,
} must finish
  claim @spare == @update.spare and @target == @update.target

  // It had a mask, which needs an image, or else a read showed a new fuse.
  claim @update.is_written() or @update.seen.bits != u128.zero

// Ends the update as burned, just as `Burn.finish` does. It needs no mask or confirmation, since
// the fuses may all have taken before the power failed.
pub fn PartBurned.finish(take self, read_back: Row?) fails Misburn {
  claim succeeds == is_good_burn(old @target, old @update.seen, read_back)
  claim if fails Misburn(reason) { is_misburn(reason, old @target, old @update.seen, read_back) }

  PartBurned { update, .. } = take self
  Update { target, seen, .. } = take update
  check_burn(target, seen, read_back)
}
