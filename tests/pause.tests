// Pausing an update, when its record is stored and when it can't be.
import ./plain { row_of_bits }
import ./tool {
  burn_of, confirmed, confirmed_burn, good_boot, ordinary, part_burned, record_of, resume, serial,
  started, written,
}

type StoreError = full

type Storage { bytes: List<u8> = [], is_full: Bool = false }

fn Storage.store(edit self, record: [u8]) {
  if @is_full { fail StoreError.full }
  @bytes = copy record
}

test "an update that's paused for a reboot needs a good boot, and then burns" {
  var storage = Storage {}
  :paused = written().pause(serial, record => storage.store(record)) else panic("it wasn't stored")

  plan = ordinary(resume(storage.bytes, 0x07)).plan_burn(row_of_bits(0x07))
  :refused(refused, reason) = take plan else panic("the plan wasn't refused")
  var update = take refused
  found = (update.spare, update.target, reason)
  update.record_boot(good_boot)
  burn = burn_of(update.plan_burn(row_of_bits(0x07)))
  mask = burn.mask
  burn.finish(row_of_bits(0x1f))
  expect found == (:b, 5, :not_booted) and mask == row_of_bits(0x18).bits
}

test "a part-burned update is still part-burned after a new write and a pause" {
  var part = part_burned(resume(record_of(written()), 0x0f)), storage = Storage {}
  part.record_written()
  :paused = part.pause(serial, record => storage.store(record)) else panic("it wasn't stored")
  part_burned(resume(storage.bytes, 0x0f)).finish(row_of_bits(0x1f))
}

test "a paused burn comes back part-burned" {
  var storage = Storage {}
  burn = confirmed_burn()
  :paused = burn.pause(serial, record => storage.store(record)) else panic("it wasn't stored")
  part_burned(resume(storage.bytes, 0x07)).finish(row_of_bits(0x1f))
}

test "if storing fails, the tool is told, and its update is still confirmed" {
  var storage = Storage { is_full: true }
  pause = confirmed(started()).pause(serial, record => storage.store(record))
  :not_stored(update, error) = take pause else panic("it was paused")
  burn = burn_of(update.plan_burn(row_of_bits(0x07)))
  mask = burn.mask
  burn.finish(row_of_bits(0x1f))
  expect error == :full and mask == row_of_bits(0x18).bits
}

test "if storing fails, a burn keeps its mask" {
  var storage = Storage { is_full: true }
  pause = confirmed_burn().pause(serial, record => storage.store(record))
  :not_stored(burn, error) = take pause else panic("it was paused")
  mask = burn.mask
  burn.finish(row_of_bits(0x1f))
  expect error == :full and mask == row_of_bits(0x18).bits
}

test "if storing fails, a part-burned update keeps its confirmation" {
  var part = part_burned(resume(record_of(written()), 0x0f)), storage = Storage { is_full: true }
  part.record_boot(good_boot)
  pause = part.pause(serial, record => storage.store(record))
  :not_stored(kept, error) = take pause else panic("it was paused")
  refusal = kept.why_unconfirmed()
  kept.finish(row_of_bits(0x1f))
  expect error == :full and refusal is none
}
