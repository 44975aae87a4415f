// The 64 bytes that carry an update across a reboot. One firmware writes them and the next reads
// them, so a change to the layout in REFERENCE.md needs a new format number.
import crc
import u128 { U128 }
import ./row { Row, Version }
import ./update { Slot }

const record_size = 64
const format = 1

// Where each field starts. The format number and the check keep their places in every format.
const format_at = 0
const spare_at = 1
const target_at = 2
const written_at = 3
const part_burned_at = 4
const serial_at = 5
const seen_at = 21
const padding_at = 37
const check_at = 60

// All that's kept of an update. There's no boot report, so no record can confirm one.
pub data Record {
  serial: U128,
  spare: Slot,
  target: Version,
  is_written: Bool,
  is_part_burned: Bool,
  seen: Row,  // Every fuse that any read has shown burned.
}

// Why stored bytes can't be resumed.
pub type BadRecord =
  | damaged(RecordDamage)
  | unknown_format(u8)  // This holds the record's format number.
  | other_board(U128)   // This holds the record's serial number.

pub type RecordDamage = wrong_size(Size) | failed_check | impossible

BadRecord is Shown {
  fn text(self) -> Text {
    match self {
      :damaged(:wrong_size(size)) =>
        "the record is damaged: it should have {record_size} bytes, but has {size}"
      :damaged(:failed_check) => "the record is damaged: its check fails"
      :damaged(:impossible) => "the record is damaged: it holds something that no update could"
      :unknown_format(number) => "the record has the unknown format {number}"
      :other_board(serial) => "the record is from another board, with serial number {serial}"
    }
  }
}

pub fn Record.encode(self) -> [u8; 64] {
  claim holds(result, self) and has_good_check(result)

  var bytes = [u8(0); record_size]
  bytes[format_at] = format

  // With a letter here, no change to one byte can make a record pass for blank storage.
  bytes[spare_at] = if @spare is :a { 'a' } else { 'b' }
  bytes[target_at] = u8(@target)
  bytes[written_at] = if @is_written { 1 } else { 0 }
  bytes[part_burned_at] = if @is_part_burned { 1 } else { 0 }
  bytes[serial_at..seen_at].copy_from(@serial.le_bytes())
  bytes[seen_at..padding_at].copy_from(@seen.bits.le_bytes())
  bytes.store_le32(check_at, crc.crc32(0, bytes[..check_at]))
  bytes
}

// Returns this board's record, or none if nothing was saved.
pub fn Record.decode(bytes: [u8], serial: U128) -> Record? fails BadRecord {
  claim (succeeds and result is none) == is_blank(bytes)
  claim if succeeds and result is some(record) {
    holds(bytes, record)
      and has_good_check(bytes)
      and is_possible(bytes)
      and record.serial == serial
  }

  claim if fails BadRecord(reason) { is_first_fault(reason, bytes, serial) }

  if bytes.all(byte => byte == 0x00) or bytes.all(byte => byte == 0xff) { return none }
  if bytes.size != record_size { fail :damaged(:wrong_size(bytes.size)) }
  if bytes.load_le32(check_at) != crc.crc32(0, bytes[..check_at]) { fail :damaged(:failed_check) }
  if bytes[format_at] != format { fail :unknown_format(bytes[format_at]) }

  record = read_fields(bytes) else fail :damaged(:impossible)
  if record.serial != serial { fail :other_board(record.serial) }
  record
}

// Returns none if no update could have saved these bytes.
fn read_fields(bytes: [u8]) -> Record? {
  require bytes.size == record_size

  if bytes[spare_at] is not ('a' | 'b') { return none }
  if bytes[written_at] > 1 or bytes[part_burned_at] > 1 { return none }
  if bytes[padding_at..check_at].any(byte => byte != 0) { return none }

  record = Record {
    serial: load_le128(bytes, serial_at),
    spare: if bytes[spare_at] == 'a' { :a } else { :b },
    target: try Version.of(bytes[target_at]),
    is_written: bytes[written_at] == 1,
    is_part_burned: bytes[part_burned_at] == 1,
    seen: Row { bits: load_le128(bytes, seen_at) },
  }

  // Without an image there was no mask, so only a burned fuse can have made it part-burned.
  if record.is_part_burned and not record.is_written and record.seen.bits == u128.zero {
    return none
  }

  record
}

fn load_le128(bytes: [u8], at: Size) -> U128 {
  require at + 16 <= bytes.size

  U128 { high: bytes.load_le64(at + 8), low: bytes.load_le64(at) }
}

// The claims are written in these terms, which take their numbers from REFERENCE.md and not from
// the code's constants.

pub spec fn is_blank(bytes: [u8]) -> Bool {
  (every byte in bytes { byte == 0x00 }) or every byte in bytes { byte == 0xff }
}

pub spec fn has_good_check(bytes: [u8]) -> Bool {
  bytes.size == 64 and bytes.load_le32(60) == crc.crc32_of(0, bytes[..60])
}

// The bytes are this record's, apart from their check.
pub spec fn holds(bytes: [u8], record: Record) -> Bool {
  bytes.size == 64
    and bytes[0] == 1
    and bytes[1] == (if record.spare is :a { 0x61 } else { 0x62 })
    and bytes[2] == record.target
    and bytes[3] == (if record.is_written { 1 } else { 0 })
    and bytes[4] == (if record.is_part_burned { 1 } else { 0 })
    and number_at(bytes, 5) == record.serial
    and number_at(bytes, 21) == record.seen.bits
    and every i in 37..60 { bytes[i] == 0 }
}

pub spec fn is_possible(bytes: [u8]) -> Bool {
  bytes.size == 64
    and 0x61 <= bytes[1] <= 0x62
    and bytes[2] <= 128
    and bytes[3] <= 1
    and bytes[4] <= 1
    and (bytes[3] == 1 or bytes[4] == 0 or number_at(bytes, 21) != u128.zero)
    and every i in 37..60 { bytes[i] == 0 }
}

// The reason is true, and none applies that comes before it.
pub spec fn is_first_fault(reason: BadRecord, bytes: [u8], serial: U128) -> Bool {
  not is_blank(bytes) and match reason {
    :damaged(:wrong_size(size)) => size == bytes.size and size != 64
    :damaged(:failed_check) => bytes.size == 64 and not has_good_check(bytes)
    :unknown_format(number) => has_good_check(bytes) and number == bytes[0] and number != 1
    :damaged(:impossible) => has_good_check(bytes) and bytes[0] == 1 and not is_possible(bytes)
    :other_board(other) => has_good_check(bytes)
      and bytes[0] == 1
      and is_possible(bytes)
      and other == number_at(bytes, 5)
      and other != serial
  }
}

pub spec fn number_at(bytes: [u8], at: Int) -> U128 {
  U128 { high: bytes.le64(at + 8) else 0, low: bytes.le64(at) else 0 }
}
