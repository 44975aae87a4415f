// A simulated board. Don't copy this file: your tool needs the same calls, made on the real board.
import fuses { BootReport, Row, Slot }
import u128 { U128 }

pub data Image { version: Int, is_healthy: Bool = true }

pub data Board {
  // The hardware and the boot loader hold these.
  row: Row,
  serial: U128 = U128 { low: 7 },
  images: Map<Slot, Image> = Map(),
  default_slot: Slot = :a,  // The boot loader tries this first, but may fall back to the other.

  // A real tool has to keep these somewhere that survives a reboot or a power cut.
  stored: List<u8> = [],
  running: Slot = :a,               // The slot that the latest boot ran.
  is_running_healthy: Bool = true,  // What that boot reported. It's no part of the record.

  troubles: Troubles = Troubles {},
}

// What the simulation makes go wrong. A real tool has nothing like this.
pub data Troubles {
  weak_fuses: U128 = u128.zero,     // These only take the second time that they're burned.
  dead_fuses: U128 = u128.zero,     // These never take.
  misread_fuses: U128 = u128.zero,  // These read as unburned, even if they're burned.
  is_storage_full: Bool = false,
  power: Power = :on,  // `with_power_cut` looks after this.
}

pub type Power = on | fails_in_burn | off

pub type StorageFull {}

StorageFull is Shown {
  fn text(self) -> Text { "there's no room to store the record" }
}

pub fn Board.read_fuses(self) -> Row {
  Row { bits: @row.bits.bit_and(@troubles.misread_fuses.bit_not()) }
}

pub fn Board.write_image(edit self, slot: Slot, image: Image, start_anyway: Bool) {
  proved require slot != @running

  // The other slot may then hold the only healthy image, which only a person may put at risk.
  proved require @is_running_healthy or start_anyway

  @images[slot] = image
}

// Boots the slot that isn't running. If its image isn't healthy, the board then falls back.
pub fn Board.try_spare(edit self) -> BootReport {
  slot = @running.other()
  image = @images.get(slot) else panic("the spare slot is written before it's booted")
  if image.is_healthy {
    @running = slot
    @is_running_healthy = true
  }

  BootReport { slot, version: image.version, is_healthy: image.is_healthy }
}

pub fn Board.burn(edit self, mask: U128) {
  if @troubles.power is :off { return }

  wont_take = @troubles.weak_fuses.bit_or(@troubles.dead_fuses)
  @row = @row.after_burning(mask.bit_and(wont_take.bit_not()))
  @troubles.weak_fuses = @troubles.weak_fuses.bit_and(mask.bit_not())
  if @troubles.power is :fails_in_burn { @troubles.power = :off }
}

// The fuse driver, which takes no mask.
pub fn Board.burn_fuses(edit self, first_fuse: Int, count: Int) {
  require first_fuse >= 0 and 1 <= count <= 32 - first_fuse % 32

  // Burning above a fuse that hasn't taken could damage the row for good.
  proved require @read_fuses().bits.bit_not().trailing_zeros() >= first_fuse

  @burn(u128.max_value.shr(128 - count).shl(first_fuse))
}

// A real board has to replace the old record in one step, or a power cut could damage both.
pub fn Board.store(edit self, record: [u8]) {
  if @troubles.power is :off { return }
  if @troubles.is_storage_full { fail StorageFull {} }
  @stored = copy record
}

pub fn Board.erase_record(edit self) {
  if @troubles.power is not :off { @stored.clear() }
}

// The board's own console, for a tool that runs on it.
pub fn Board.print(self, line: Str) {
  if @troubles.power is not :off { Console.print(line) }
}

// Runs a tool on the board, and cuts the power just after its first burn. The tool knows nothing of
// that and runs to its end, but whatever it then burns, stores, erases, prints or fails with is
// lost.
pub fn Board.with_power_cut<E: Owned>(edit self, tool: fn(edit Board) fails E) fails E {
  @troubles.power = :fails_in_burn
  var failure: E? = none
  tool(edit self) catch e { failure = e }

  was_cut = @troubles.power is :off
  @troubles.power = :on
  if was_cut { return Console.print("  the power fails") }
  if take failure is some(reason) { fail reason }
}
