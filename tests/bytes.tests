import fuses { Row, WrongSize }
import ./plain { row_of }

test "each bit of a raw row is the right fuse, in both byte orders" {
  position = each(0..128)
  var bytes = [u8(0); 16]
  bytes[position / 8] = u8(1) << (position % 8)
  expect Row.from_le_bytes(bytes) == row_of([position])
  expect Row.from_be_bytes(bytes.reversed()) == row_of([position])
}

test "a raw row of any other size is refused" {
  size = each(0, 15, 17, 32)
  bytes = List.filled(size, u8(0))
  expect Row.from_le_bytes(bytes) fails WrongSize { size }
  expect Row.from_be_bytes(bytes) fails WrongSize { size }
}
