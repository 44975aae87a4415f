pub type Row = row.Row
pub type Version = row.Version
pub type Position = row.Position
pub type Reading = row.Reading
pub type Damage = row.Damage
pub type WrongSize = row.WrongSize
pub type Slot = update.Slot
pub type BootReport = update.BootReport
pub type Update = update.Update
pub type Refusal = update.Refusal
pub type Plan = update.Plan
pub type Burn = update.Burn
pub type Misburn = update.Misburn
pub type PartBurned = update.PartBurned
pub type PartBurnedPlan = update.PartBurnedPlan
pub type Pause<T: Any + Owned, E: Owned> = update.Pause<T, E>
pub type Resumed = update.Resumed
pub type DriverCall = driver.DriverCall
pub type BadRecord = record.BadRecord
pub type RecordDamage = record.RecordDamage
pub type Version = Int where 0 <= it <= fuse_count
pub type Position = Int where 0 <= it < fuse_count
pub data Row { bits: U128 }
pub type Reading = intact(Version) | damaged(Damage)
pub data Damage {
  lowest_gap: Position,
  lowest_reachable: Version,
}
pub data WrongSize { size: Size }
WrongSize is Shown
pub fn Row.from_le_bytes(bytes: [u8]) -> Row fails WrongSize
pub fn Row.from_be_bytes(bytes: [u8]) -> Row fails WrongSize
pub fn Row.decode(self) -> Reading
pub fn Row.lowest_reachable(self) -> Version
pub fn Row.can_reach(self, version: Int) -> Bool
pub fn Row.after_burning(self, mask: U128) -> Row
pub type Slot = a | b
pub fn Slot.other(self) -> Slot
pub data BootReport { slot: Slot, version: Int, is_healthy: Bool }
pub type Refusal =
  | too_high(Int)
  | too_low(Int, Version)
  | not_written
  | not_booted
  | wrong_slot
  | wrong_image(Int)
  | unhealthy
  | fuse_cleared
Refusal is Shown
pub unique type Update { pub readonly spare: Slot, pub readonly target: Version, … } must finish
pub unique type Burn {
  pub readonly mask: U128,
  pub readonly target: Version,
  pub readonly row: Row,
  …
} must finish
pub type Plan = ready(Burn) | refused(Update, Refusal)
pub type Misburn =
  | not_read_back
  | wrong_row(Row)
  | stray_fuse(Position)
Misburn is Shown
pub fn Update.start(row: Row, target: Int, running: Slot) -> Update fails Refusal
pub fn Update.record_written(edit self)
pub fn Update.record_boot(edit self, report: BootReport)
pub fn Update.why_unconfirmed(self) -> Refusal?
pub fn Update.abandon(take self)
pub fn Update.plan_burn(take self, row: Row) -> Plan
pub fn Burn.driver_calls(self) -> List<DriverCall>
pub fn Burn.replan(edit self, row: Row) fails Refusal
pub fn Burn.finish(take self, read_back: Row?) fails Misburn
pub type Resumed = nothing_saved | update(Update) | part_burned(PartBurned)
pub fn Resumed.message(self) -> Text
pub fn Update.save(self, serial: U128) -> [u8; 64]
pub fn Burn.save(self, serial: U128) -> [u8; 64]
pub fn PartBurned.save(self, serial: U128) -> [u8; 64]
pub type Pause<T: Any + Owned, E: Owned> = paused | not_stored(T, E)
pub fn Update.pause<E: Owned>(take self, serial: U128, store: fn([u8]) fails E) -> Pause<Update, E>
pub fn Burn.pause<E: Owned>(take self, serial: U128, store: fn([u8]) fails E) -> Pause<Burn, E>
pub fn PartBurned.pause<E: Owned>(take self, serial: U128, store: fn([u8]) fails E) -> Pause<PartBurned, E>
pub fn Update.resume(stored: [u8], serial: U128, row: Row) -> Resumed fails BadRecord
pub unique type PartBurned { pub readonly spare: Slot, pub readonly target: Version, … } must finish
pub type PartBurnedPlan = ready(Burn) | refused(PartBurned, Refusal)
pub fn PartBurned.record_written(edit self)
pub fn PartBurned.record_boot(edit self, report: BootReport)
pub fn PartBurned.why_unconfirmed(self) -> Refusal?
pub fn PartBurned.plan_burn(take self, row: Row) -> PartBurnedPlan
pub fn PartBurned.finish(take self, read_back: Row?) fails Misburn
pub data DriverCall { first_fuse: Position, count: Int } where 1 <= count <= word_size - first_fuse % word_size
DriverCall is Shown
pub type BadRecord =
  | damaged(RecordDamage)
  | unknown_format(u8)
  | other_board(U128)
BadRecord is Shown
pub type RecordDamage = wrong_size(Size) | failed_check | impossible
