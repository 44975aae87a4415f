// The record's bytes. Firmware in the field has written these, so the samples must never change.
import codec
import ./tests/plain { at_version, forged }

const serial = U128 { low: 7 }

const written = Record {
  serial,
  spare: :b,
  target: 5,
  is_written: true,
  is_part_burned: false,
  seen: Row { bits: U128 { low: 0x07 } },
}

const sample = written.encode()

// The checks in these two samples came from zlib.
test "a record has the bytes that REFERENCE.md gives" {
  expect codec.hex(written.encode())
    == "0162050100{"07".pad_end(32, '0')}{"07".pad_end(32, '0')}{"00".repeat(23)}0f45a2af"
}

test "each byte of the serial number and the fuses has its own place" {
  record = Record {
    serial: U128 { high: 0x1f1e_1d1c_1b1a_1918, low: 0x1716_1514_1312_1110 },
    spare: :a,
    target: 128,
    is_written: false,
    is_part_burned: true,
    seen: Row { bits: U128 { high: 0x8f8e_8d8c_8b8a_8988, low: 0x8786_8584_8382_8180 } },
  }

  expect codec.hex(record.encode())
    == "0161800001"
      + "101112131415161718191a1b1c1d1e1f"
      + "808182838485868788898a8b8c8d8e8f"
      + "00".repeat(23)
      + "48af7821"
  expect Record.decode(record.encode(), record.serial) == record
}

test "blank storage of any size is nothing saved" {
  blank = List.filled(each(0, 1, 63, 64, 65, 4096), each(u8(0x00), u8(0xff)))
  expect Record.decode(blank, serial) is none
}

test "a mix of 0x00 and 0xff isn't blank, and is read as a record" {
  mixed = List.filled(32, u8(0x00)) + List.filled(32, u8(0xff))
  expect Record.decode(mixed, serial) fails :damaged(:failed_check)

  passes_check = List.filled(4, u8(0xff)) + List.filled(56, u8(0x00)) + List.filled(4, u8(0xff))
  expect Record.decode(passes_check, serial) fails :unknown_format(255)
}

test "any change to one byte fails the check, even in the emptiest record" {
  emptiest = Record {
    serial: u128.zero,
    spare: :a,
    target: 0,
    is_written: false,
    is_part_burned: false,
    seen: at_version(0),
  }

  record = each(written, emptiest)
  for at in 0..64 {
    for flipped in 1..256 {
      var bytes = record.encode()
      bytes[at] ^= u8(flipped)
      expect Record.decode(bytes, record.serial) fails :damaged(:failed_check)
    }
  }
}

test "a record that's cut short or padded is damaged" {
  padded = (copy written.encode()[..]) + [each(u8(0x00), u8(0xff))]
  for size in 1..=65 {
    if size == 64 { continue }
    expect Record.decode(padded[..size], serial) fails :damaged(:wrong_size(size))
  }
}

test "an unknown format comes before what the record holds, and whose it is" {
  number = each(u8(0), u8(2), u8(0xff))
  bytes = forged(sample, [(0, number), (2, 129)])
  expect Record.decode(bytes, u128.zero) fails :unknown_format(number)
}

test "impossible contents come before whose record it is" {
  change = each((1, u8(0)), (1, u8('c')), (2, u8(129)), (2, u8(255)), (3, u8(2)), (4, u8(2)))
  bytes = forged(sample, [change])
  expect Record.decode(bytes, each(serial, u128.zero)) fails :damaged(:impossible)
}

test "the padding has to be zero" {
  expect Record.decode(forged(sample, [(each(37..60), 1)]), serial) fails :damaged(:impossible)
}

test "a record can't be part-burned with no image and no burned fuse" {
  neither = forged(sample, [(3, 0), (4, 1), (21, 0)])
  expect Record.decode(neither, serial) fails :damaged(:impossible)
  expect Record.decode(forged(sample, [(3, 0), (4, 1)]), serial) is not none
  expect Record.decode(forged(sample, [(4, 1), (21, 0)]), serial) is not none
}

test "a record may have fuses past its target" {
  record = Record { ..written, seen: at_version(128) }
  expect Record.decode(record.encode(), serial) == record
}

test "every bit of the serial number counts" {
  other = serial.bit_xor(U128 { low: 1 }.shl(each(0..128)))
  expect Record.decode(written.encode(), other) fails :other_board(serial)
}
