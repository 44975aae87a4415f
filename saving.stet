// Carries an update across a reboot or a power cut.
part of update

// Only `update` can be abandoned.
pub type Resumed = nothing_saved | update(Update) | part_burned(PartBurned)

// This stands in for `Shown`, which a value that must be finished can't have.
pub fn Resumed.message(self) -> Text {
  match self {
    :nothing_saved => "no update is saved"
    :update(update) => "resumed the update of slot {update.spare.name} to version {update.target}"
    :part_burned(part) =>
      "resumed the part-burned update of slot {part.spare.name} to version {part.target}"
  }
}

// Returns the record for the tool to store. The update goes on.
pub fn Update.save(self, serial: U128) -> [u8; 64] {
  claim is_record_of(result, @to_record(serial))

  @to_record(serial).encode()
}

pub fn Burn.save(self, serial: U128) -> [u8; 64] {
  claim is_record_of(result, @to_record(serial))

  @to_record(serial).encode()
}

pub fn PartBurned.save(self, serial: U128) -> [u8; 64] {
  claim is_record_of(result, @to_record(serial))

  @to_record(serial).encode()
}

// If the record wasn't stored, this gives back the update as it was, with the failure of `store`.
pub type Pause<T: Any + Owned, E: Owned> = paused | not_stored(T, E)

// Passes the record to `store`, and then lets go of the update so that the tool can exit. `store`
// has to fail unless the record would survive a power cut.
pub fn Update.pause<E: Owned>(
  take self,
  serial: U128,
  store: fn([u8]) fails E,
) -> Pause<Update, E> {
  claim if result is :not_stored(kept, _) { identical(kept, old self) }

  store(@save(serial)) catch e { return :not_stored(take self, e) }
  Update { .. } = take self
  :paused
}

pub fn Burn.pause<E: Owned>(take self, serial: U128, store: fn([u8]) fails E) -> Pause<Burn, E> {
  claim if result is :not_stored(kept, _) { identical(kept, old self) }

  store(@save(serial)) catch e { return :not_stored(take self, e) }
  Burn { .. } = take self
  :paused
}

pub fn PartBurned.pause<E: Owned>(
  take self,
  serial: U128,
  store: fn([u8]) fails E,
) -> Pause<PartBurned, E> {
  claim if result is :not_stored(kept, _) { identical(kept, old self) }

  store(@save(serial)) catch e { return :not_stored(take self, e) }
  PartBurned { update, .. } = take self
  Update { .. } = take update
  :paused
}

fn Update.to_record(self, serial: U128) -> Record {
  Record {
    serial,
    spare: @spare,
    target: @target,
    is_written: @stage is not :started,
    is_part_burned: false,
    seen: @seen,
  }
}

fn Burn.to_record(self, serial: U128) -> Record {
  Record {
    serial,
    spare: @spare,
    target: @target,
    is_written: true,
    is_part_burned: true,
    seen: @seen,
  }
}

fn PartBurned.to_record(self, serial: U128) -> Record {
  Record { ..@update.to_record(serial), is_part_burned: true }
}

// Picks up the update that was saved in `stored`. `row` should be a fresh read, and counts as one
// of the update's reads. The update needs a new boot report before it gives a mask.
pub fn Update.resume(stored: [u8], serial: U128, row: Row) -> Resumed fails BadRecord {
  claim (succeeds and result is :nothing_saved) == is_blank(stored)
  claim if fails BadRecord(reason) { is_first_fault(reason, stored, serial) }
  claim if succeeds {
    match result {
      :nothing_saved => true
      :update(update) =>
        update.is_resumed_from(stored, serial, row) and not means_part_burned(stored, row)
      :part_burned(part) =>
        part.update.is_resumed_from(stored, serial, row) and means_part_burned(stored, row)
    }
  }

  saved = Record.decode(stored, serial) else return :nothing_saved
  seen = saved.seen.after_burning(row.bits)
  stage: Stage = if saved.is_written { :written } else { :started }
  update = Update { spare: saved.spare, target: saved.target, seen, stage }
  if saved.is_part_burned or seen != saved.seen {
    :part_burned(PartBurned { spare: saved.spare, target: saved.target, update })
  } else {
    :update(update)
  }
}

spec fn is_record_of(bytes: [u8], saved: Record) -> Bool {
  holds(bytes, saved) and has_good_check(bytes) and is_possible(bytes)
}

// The bytes are a sound record of this board's, and the update has just what they and the row show.
// It has no boot report.
spec fn Update.is_resumed_from(self, stored: [u8], serial: U128, row: Row) -> Bool {
  has_good_check(stored)
    and is_possible(stored)
    and stored[0] == 1
    and record.number_at(stored, 5) == serial
    and (@spare is :a) == (stored[1] == 0x61)
    and @target == stored[2]
    and @stage == (if stored[3] == 1 { :written } else { :started })
    and @seen == fuses_in(stored).after_burning(row.bits)
}

spec fn means_part_burned(stored: [u8], row: Row) -> Bool {
  stored.get(4) == 1 or not covers(fuses_in(stored), row)
}

spec fn fuses_in(stored: [u8]) -> Row { Row { bits: record.number_at(stored, 21) } }
