// The board's fuse driver takes no mask. Each call to it burns neighboring fuses in one word.
import u128 { U128 }
import ./row { Position, fuse_count }

const word_size = 32

// Burns `count` fuses, from `first_fuse` upward.
pub data DriverCall { first_fuse: Position, count: Int }
  where 1 <= count <= word_size - first_fuse % word_size

DriverCall is Shown {
  fn text(self) -> Text { "burn {@count.with_noun("fuse")} from fuse {@first_fuse}" }
}

// Returns the fewest calls that burn just the mask's fuses, lowest first. A damaged row's mask has
// holes where fuses are already burned. One call across a hole would burn those again, so it ends
// there.
pub fn calls_for(mask: U128) -> List<DriverCall> {
  var calls = List<DriverCall>()
  for fuse in 0..fuse_count {
    invariant if fuse > 0 and is_in_mask(mask, fuse - 1) {
      calls.last() is some(last) and last.first_fuse + last.count == fuse
    }

    if not is_in_mask(mask, fuse) { continue }

    if fuse % word_size == 0 or not is_in_mask(mask, fuse - 1) {
      calls.push(DriverCall { first_fuse: fuse, count: 1 })
    } else {
      calls[calls.size - 1].count += 1
    }
  }

  calls
}

fn is_in_mask(mask: U128, fuse: Position) -> Bool { (mask.shr(fuse).low & 1) == 1 }
