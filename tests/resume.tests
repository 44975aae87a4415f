// Saving and resuming. Unless a test says otherwise, the update is of board 7, from version 3 in
// slot a to version 5 in slot b.
import fuses { BootReport, PartBurned, Refusal, Slot, Update }
import u128 { U128 }
import ./plain { at_version, forged, row_of_bits }
import ./tool {
  burn_after, burn_of, confirmed, confirmed_burn, discard, good_boot, ordinary, part_burned,
  record_of, refusal_of, rest_of_burn, resume, serial, started, written,
}

test "a saved update goes on, and gets its mask" {
  update = confirmed(started())
  _ = update.save(serial)
  burn = burn_of(update.plan_burn(row_of_bits(0x07)))
  _ = burn.save(serial)
  mask = burn.mask
  burn.finish(row_of_bits(0x1f))
  expect mask == row_of_bits(0x18).bits
}

test "a confirmation isn't saved, and the resumed update can be abandoned" {
  expect record_of(confirmed(started())) == record_of(written())
  expect refusal_of(ordinary(resume(record_of(confirmed(started())), 0x07)), 0x07) == :not_booted
}

test "a boot doesn't confirm an update that was saved before its image was written" {
  var update = ordinary(resume(record_of(started()), 0x07))
  update.record_boot(good_boot)
  expect refusal_of(update, 0x07) == :not_written
}

test "a resumed update has the same spare slot and target" {
  (running, spare) = each((Slot.a, Slot.b), (Slot.b, Slot.a))
  target = each(0, 64, 128)
  update = ordinary(resume(record_of(Update.start(row_of_bits(0), target, running)), 0))
  found = (update.spare, update.target)
  update.abandon()
  expect found == (spare, target)
}

test "a resumed burn has the same spare slot and target" {
  (running, spare) = each((Slot.a, Slot.b), (Slot.b, Slot.a))
  target = each(0, 64, 128)
  burn = confirmed_burn(row_of_bits(0), target, running)
  stored = burn.save(serial)
  burn.finish(at_version(target))

  part = part_burned(resume(stored, 0))
  found = (part.spare, part.target)
  part.finish(at_version(target))
  expect found == (spare, target)
}

test "an update whose mask was out is part-burned, and can be finished at once" {
  stored = record_of_burn([])
  part_burned(resume(stored, 0x1f)).finish(row_of_bits(0x1f))
  unburned = row_of_bits(0x07)
  expect part_burned(resume(stored, 0x07)).finish(unburned) fails :wrong_row(unburned)
  expect part_burned(resume(stored, 0x1f)).finish(none) fails :not_read_back
}

test "a mask of zero, or one that was taken away, still makes an update part-burned" {
  burn = confirmed_burn(row_of_bits(0x1f))
  stored = burn.save(serial)
  burn.finish(row_of_bits(0x1f))
  part_burned(resume(stored, 0x1f)).finish(row_of_bits(0x1f))
  part_burned(resume(record_of_burn([0x03]), 0x07)).finish(row_of_bits(0x1f))
}

test "a new fuse makes an update part-burned, even one whose image wasn't written" {
  part = part_burned(resume(record_of(started()), each(0x0f, 0x10)))
  stored = part.save(serial)
  part.finish(row_of_bits(0x1f))
  part_burned(resume(stored, 0x07)).finish(row_of_bits(0x1f))
}

test "a fresh read that only misses fuses leaves an ordinary update, which still knows them" {
  var update = ordinary(resume(record_of(written()), each(0x00, 0x03)))
  update.record_boot(good_boot)
  expect refusal_of(update, 0x03) == :fuse_cleared
}

test "a row that can't reach the target still resumes, and counts as a read" {
  resumed = Update.resume(record_of(written()), serial, at_version(128))
  expect part_burned(resumed).finish(row_of_bits(0x1f)) fails :stray_fuse(127)
}

test "a fuse that only a refused read showed is still known after resuming" {
  part = part_burned(resume(record_of_burn([0x21f]), 0x1f))
  expect part.finish(row_of_bits(0x1f)) fails :stray_fuse(9)
}

test "a fuse that only a refused read showed stops a plan after resuming" {
  var part = part_burned(resume(record_of_burn([0x21f]), 0x1f))
  part.record_boot(good_boot)
  expect refused(part, 0x1f, :fuse_cleared).finish(row_of_bits(0x1f)) fails :stray_fuse(9)
}

test "after a power cut, a new good boot gets the mask for the missing fuses" {
  var part = refused(part_burned(resume(record_of_burn([]), 0x17)), 0x17, :not_booted)
  part.record_boot(BootReport { ..good_boot, slot: :a })
  part = refused(part, 0x17, :wrong_slot)
  part.record_boot(good_boot)
  burn = rest_of_burn(part, row_of_bits(0x17))
  mask = burn.mask
  burn.finish(row_of_bits(0x1f))
  expect mask == row_of_bits(0x08).bits
}

test "a part-burned update stays so through a refused plan, a new write and a save" {
  var part = refused(part_burned(resume(record_of(written()), 0x0f)), 0x0f, :not_booted)
  part.record_written()
  stored = part.save(serial)
  part.finish(row_of_bits(0x1f))
  part_burned(resume(stored, each(0x07, 0x0f))).finish(row_of_bits(0x1f))
}

test "a part-burned update needs its image written, and a boot since the latest write" {
  var part = part_burned(resume(record_of(started()), 0x0f))
  part.record_boot(good_boot)
  var reasons: List<Refusal?> = [part.why_unconfirmed()]
  for _ in 0..2 {
    part.record_written()
    reasons.push(part.why_unconfirmed())
    part.record_boot(good_boot)
    reasons.push(part.why_unconfirmed())
  }

  part.finish(row_of_bits(0x1f))
  expect reasons == [:not_written, :not_booted, none, :not_booted, none]
}

test "a damaged record is refused, whatever the serial number" {
  given = each(serial, U128 { low: 8 })
  stored = copy record_of(written())[..]
  for at in 0..64 {
    var changed = copy stored
    changed[at] ^= 0x01
    expect message(changed, given) fails :damaged(:failed_check)
  }

  expect message(stored[..63], given) fails :damaged(:wrong_size(63))
  expect message(stored + [0], given) fails :damaged(:wrong_size(65))
}

test "another board's record is refused" {
  given = each(U128 { low: 8 }, U128 { high: 1 << 63, low: 7 })
  expect message(record_of(written()), given) fails :other_board(serial)
}

test "an unknown format is refused" {
  expect message(forged(record_of(written()), [(0, 2)]), serial) fails :unknown_format(2)
}

test "blank storage is nothing saved" {
  blank = each(List<u8>(), List.filled(64, u8(0x00)), List.filled(64, u8(0xff)))
  expect message(blank, serial) == "no update is saved"
}

test "each kind of resumed update has its own message" {
  expect message(record_of(written()), serial) == "resumed the update of slot b to version 5"
  expect message(record_of_burn([]), serial)
    == "resumed the part-burned update of slot b to version 5"
}

// Gets the mask 0x18, plans again from each read, and saves.
fn record_of_burn(reads: [u64]) -> [u8; 64] {
  burn = burn_after(reads.map(row_of_bits))
  stored = burn.save(serial)
  burn.finish(none) catch _ {}
  stored
}

fn refused(take part: PartBurned, bits: u64, expected: Refusal) -> PartBurned {
  :refused(again, reason) = part.plan_burn(row_of_bits(bits)) else panic("the plan wasn't refused")
  expect reason == expected
  again
}

fn message(stored: [u8], given: U128) -> Text {
  resumed = Update.resume(stored, given, row_of_bits(0x07))
  text = resumed.message()
  discard(resumed)
  text
}
