// The steps that an unfinished update can take, each made by the package's own calls.
part of proved

pub type Progress = waiting(Update) | burning(Burn) | part_burned(PartBurned)

// A read asks for a plan from that row. A restart pauses the update, and resumes it with that row.
pub type Step = write | boot(BootReport) | read(Row) | restart(Row)

// Only a restart uses the serial number. A burn takes no writes or boots, so those pass it by.
fn take_step(take progress: Progress, step: Step, serial: U128 = u128.zero) -> Progress {
  match step {
    :write => match edit progress {
      :waiting(update) => update.record_written()
      :part_burned(part) => part.record_written()
      :burning(_) => {}
    }
    :boot(report) => match edit progress {
      :waiting(update) => update.record_boot(report)
      :part_burned(part) => part.record_boot(report)
      :burning(_) => {}
    }
    :read(row) => return plan_from(take progress, row)
    :restart(row) => return restart(take progress, serial, row)
  }

  progress
}

fn plan_from(take progress: Progress, row: Row) -> Progress {
  match take progress {
    :waiting(update) => match update.plan_burn(row) {
      :ready(burn) => :burning(burn)
      :refused(refused, _) => :waiting(refused)
    }
    :burning(planned) => {
      var burn = take planned
      burn.replan(row) catch _ {}
      :burning(burn)
    }
    :part_burned(part) => match part.plan_burn(row) {
      :ready(burn) => :burning(burn)
      :refused(refused, _) => :part_burned(refused)
    }
  }
}

// An update's own record always resumes, whatever the row reads as.
pub fn restart(take progress: Progress, serial: U128, row: Row) -> Progress {
  claim result.good_boot() == (old progress).good_boot()
  claim result.is_written() == (old progress).is_written()
  claim result.fuses_seen() == (old progress).fuses_seen().after_burning(row.bits)
  claim not result.is_confirmed()
  claim (result is :waiting(_))
    == (old progress is :waiting(_) and covers((old progress).fuses_seen(), row))

  var storage = Storage { bytes: [], is_full: false }
  none = pause(take progress, serial, edit storage) else panic("the storage has room")
  resume(storage.bytes, serial, row) else panic("an update's own record resumes")
}

pub data Storage { bytes: List<u8>, is_full: Bool }

type StoreError = full

fn Storage.store(edit self, record: [u8]) {
  if @is_full { fail StoreError.full }
  @bytes = copy record
}

// Returns the update if the tool still has it.
pub fn pause(take progress: Progress, serial: U128, edit storage: Storage) -> Progress? {
  claim if old storage.is_full {
    result is some(kept) and identical(kept, old progress)
  } else {
    result is none and storage.bytes == (old progress).save(serial)[..]
  }

  match take progress {
    :waiting(update) => match update.pause(serial, record => storage.store(record)) {
      :paused => none
      :not_stored(kept, _) => :waiting(kept)
    }
    :burning(burn) => match burn.pause(serial, record => storage.store(record)) {
      :paused => none
      :not_stored(kept, _) => :burning(kept)
    }
    :part_burned(part) => match part.pause(serial, record => storage.store(record)) {
      :paused => none
      :not_stored(kept, _) => :part_burned(kept)
    }
  }
}

fn Progress.save(self, serial: U128) -> [u8; 64] {
  match self {
    :waiting(update) => update.save(serial)
    :burning(burn) => burn.save(serial)
    :part_burned(part) => part.save(serial)
  }
}

fn resume(stored: [u8], serial: U128, row: Row) -> Progress? {
  resumed = Update.resume(stored, serial, row) catch _ { return none }
  match take resumed {
    :nothing_saved => none
    :update(update) => :waiting(update)
    :part_burned(part) => :part_burned(part)
  }
}

spec fn Progress.fuses_seen(self) -> Row {
  match self {
    :waiting(update) => update.fuses_seen()
    :burning(burn) => burn.fuses_seen()
    :part_burned(part) => part.fuses_seen()
  }
}

spec fn Progress.is_written(self) -> Bool {
  match self {
    :waiting(update) => update.is_written()
    :burning(_) => true
    :part_burned(part) => part.is_written()
  }
}

// It has a mask, or its slot is confirmed.
spec fn Progress.is_confirmed(self) -> Bool {
  match self {
    :waiting(update) => update.is_confirmed()
    :burning(_) => true
    :part_burned(part) => part.is_confirmed()
  }
}

// A healthy boot of the update's spare slot, at its target.
spec fn Progress.good_boot(self) -> BootReport {
  match self {
    :waiting(update) => BootReport { slot: update.spare, version: update.target, is_healthy: true }
    :burning(burn) => BootReport { slot: burn.spare_slot(), version: burn.target, is_healthy: true }
    :part_burned(part) => BootReport { slot: part.spare, version: part.target, is_healthy: true }
  }
}
