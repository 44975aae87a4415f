// A plain model of the row, written from the spec's words. It goes one fuse at a time, and calls
// none of the package's functions.
import fuses { Row }
import u128 { U128 }

// Returns the row that has just the fuses at these positions burned.
pub fn row_of(burned: [Int]) -> Row {
  var bits = U128 {}
  for position in burned {
    if position < 64 {
      bits.low |= u64(1) << position
    } else {
      bits.high |= u64(1) << (position - 64)
    }
  }

  Row { bits }
}

pub fn row_of_bits(bits: u64) -> Row { Row { bits: U128 { low: bits } } }

pub fn is_burned(bits: U128, position: Int) -> Bool {
  word = if position < 64 { bits.low } else { bits.high }
  ((word >> (position % 64)) & 1) == 1
}

// Returns the positions of the burned fuses, lowest first.
pub fn burned_in(bits: U128) -> List<Int> { span(0, 128).filter(i => is_burned(bits, i)) }

pub fn span(from: Int, to: Int) -> List<Int> { List.filled_by(to - from, i => from + i) }

pub fn at_version(version: Int) -> Row { row_of(span(0, version)) }

pub fn lowest_gap(row: Row) -> Int? {
  burned = burned_in(row.bits)
  span(0, 128).first_where(i => not burned.has(i) and burned.any(above => above > i))
}

pub fn reachable_versions(row: Row) -> List<Int> {
  burned = burned_in(row.bits)
  span(0, 129).filter(version => burned.all(position => position < version))
}

// Random bits nearly always have a gap near the bottom, so this makes rows that are almost intact.
pub data WornRow { version: fuses.Version, flipped: List<fuses.Position> }

pub fn WornRow.row(self) -> Row {
  row_of(span(0, 128).filter(i => (i < @version) != @flipped.has(i)))
}

// Returns the record with each (offset, byte) changed, and a check that's right for it.
pub fn forged(record: [u8], changes: [(Int, u8)]) -> List<u8> {
  var body = copy record[..60]
  for (at, byte) in changes { body[at] = byte }
  with_check(body)
}

// Ends a record with its check, which is worked out a bit at a time, as REFERENCE.md describes it.
fn with_check(body: [u8]) -> List<u8> {
  var register = u32(0xffff_ffff)
  for byte in body {
    register ^= u32(byte)
    for _ in 0..8 {
      register = (register >> 1) ^ (if (register & 1) == 1 { 0xedb8_8320 } else { 0 })
    }
  }

  concat([body, (~register).le_bytes()])
}
