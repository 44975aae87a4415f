// Reads the security version from a row of 128 one-time fuses, and plans the burn that raises it.

pub module

must be proved
must not panic

import ./driver
import ./record
import ./row
import ./update

pub type Row = row.Row
pub type Version = row.Version
pub type Position = row.Position
pub type Reading = row.Reading
pub type Damage = row.Damage
pub type WrongSize = row.WrongSize

pub type Slot = update.Slot
pub type BootReport = update.BootReport
pub type Update = update.Update
pub type Refusal = update.Refusal
pub type Plan = update.Plan
pub type Burn = update.Burn
pub type Misburn = update.Misburn
pub type PartBurned = update.PartBurned
pub type PartBurnedPlan = update.PartBurnedPlan
pub type Pause<T: Any + Owned, E: Owned> = update.Pause<T, E>
pub type Resumed = update.Resumed

pub type DriverCall = driver.DriverCall

pub type BadRecord = record.BadRecord
pub type RecordDamage = record.RecordDamage
