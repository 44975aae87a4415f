// A row of 128 one-time fuses, and the security version that it holds.
import u128 { U128 }

pub const fuse_count = 128
const row_bytes = fuse_count / 8

// Version n means that the lowest n fuses are burned, and no others.
pub type Version = Int where 0 <= it <= fuse_count

// A fuse's place in the row. The lowest is 0.
pub type Position = Int where 0 <= it < fuse_count

// Bit i is set if fuse i is burned. Any 128 bits are a row, though most are damaged ones.
pub data Row { bits: U128 }

pub type Reading = intact(Version) | damaged(Damage)

pub data Damage {
  // The lowest unburned fuse that has a burned one above it.
  lowest_gap: Position,

  // Burning more fuses can reach this version and each one above it, but none below.
  lowest_reachable: Version,
}

// A short read isn't padded, since the fuses that it missed would pass for unburned ones.
pub data WrongSize { size: Size }

WrongSize is Shown {
  fn text(self) -> Text { "a fuse row has {row_bytes} bytes, but this one has {@size}" }
}

// Reads a raw row whose first byte holds fuses 0 to 7, with fuse 0 as its lowest bit.
pub fn Row.from_le_bytes(bytes: [u8]) -> Row fails WrongSize {
  claim succeeds == (bytes.size == 16)
  claim if succeeds { result.bits.le_bytes()[..] == bytes }
  claim if fails WrongSize(wrong) { wrong.size == bytes.size }

  if bytes.size != row_bytes { fail WrongSize { size: bytes.size } }
  Row { bits: U128 { high: bytes.load_le64(8), low: bytes.load_le64(0) } }
}

// Reads a raw row whose last byte holds fuses 0 to 7, with fuse 0 as its lowest bit.
pub fn Row.from_be_bytes(bytes: [u8]) -> Row fails WrongSize {
  claim succeeds == (bytes.size == 16)
  claim if succeeds { result.bits.be_bytes()[..] == bytes }
  claim if fails WrongSize(wrong) { wrong.size == bytes.size }

  if bytes.size != row_bytes { fail WrongSize { size: bytes.size } }
  Row { bits: U128 { high: bytes.load_be64(0), low: bytes.load_be64(8) } }
}

pub fn Row.decode(self) -> Reading {
  claim match result {
    :intact(version) => is_pattern(@bits, version)
    :damaged(damage) =>
      is_lowest_gap(@bits, damage.lowest_gap) and damage.lowest_reachable == @lowest_reachable()
  }

  lowest_unburned = @bits.bit_not().trailing_zeros()
  if lowest_unburned == @lowest_reachable() { return :intact(lowest_unburned) }

  // The highest burned fuse is above the gap.
  spec highest = @lowest_reachable() - 1
  prove lowest_unburned < highest < 128 and has_fuse(@bits, highest)
  prove any i in 0..128 { i > lowest_unburned and has_fuse(@bits, i) }
  :damaged(Damage { lowest_gap: lowest_unburned, lowest_reachable: @lowest_reachable() })
}

// A fuse can't be unburned, so a version has to cover the highest one that's burned. For an intact
// row, this is its own version.
pub fn Row.lowest_reachable(self) -> Version {
  claim is_reachable(@bits, result)
  claim result == 0 or has_fuse(@bits, result - 1)

  @bits.bit_width()
}

// Says whether burning more fuses, or none, can leave the row at exactly this version.
pub fn Row.can_reach(self, version: Int) -> Bool {
  claim result == is_reachable(@bits, version)

  @lowest_reachable() <= version <= fuse_count
}

// Returns the row that a burn leaves if every fuse in the mask takes.
pub fn Row.after_burning(self, mask: U128) -> Row {
  claim every i in 0..128 {
    has_fuse(result.bits, i) == (has_fuse(@bits, i) or has_fuse(mask, i))
  }

  Row { bits: @bits.bit_or(mask) }
}

// Returns the fuses of a version's pattern that the row lacks. This isn't a method, and isn't
// exported, so the package's users can only get a mask from a confirmed update.
pub fn missing_fuses(row: Row, version: Version) -> U128 {
  claim every i in 0..128 {
    has_fuse(result, i) == (i < version and not has_fuse(row.bits, i))
  }

  u128.max_value.shr(fuse_count - version).bit_and(row.bits.bit_not())
}

// The claims are written in these terms, which go one fuse at a time and share nothing with the
// code.

pub spec fn has_fuse(bits: U128, position: Int) -> Bool {
  if 0 <= position < 64 {
    ((bits.low >> position) & 1) == 1
  } else {
    64 <= position < 128 and ((bits.high >> (position - 64)) & 1) == 1
  }
}

pub spec fn is_pattern(bits: U128, version: Int) -> Bool {
  0 <= version <= 128 and every i in 0..128 { has_fuse(bits, i) == (i < version) }
}

pub spec fn is_lowest_gap(bits: U128, gap: Int) -> Bool {
  not has_fuse(bits, gap)
    and (every i in 0..128 {
      if i < gap { has_fuse(bits, i) }
    })
    and any i in 0..128 { i > gap and has_fuse(bits, i) }
}

// Every fuse that's burned is part of the version's pattern.
pub spec fn is_reachable(bits: U128, version: Int) -> Bool {
  0 <= version <= 128 and every i in 0..128 {
    if has_fuse(bits, i) { i < version }
  }
}

// Every fuse that's burned in `earlier` is burned in `row`.
pub spec fn covers(row: Row, earlier: Row) -> Bool {
  every i in 0..128 {
    if has_fuse(earlier.bits, i) { has_fuse(row.bits, i) }
  }
}
