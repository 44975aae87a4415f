// The board's fuse driver takes no mask. Each call to it burns neighboring fuses in one word.
import u128 { U128 }
import ./row { Position, fuse_count, has_fuse }

const word_size = 32

// Burns `count` fuses, from `first_fuse` upward.
pub data DriverCall { first_fuse: Position, count: Int }
  where 1 <= count <= word_size - first_fuse % word_size

DriverCall is Shown {
  fn text(self) -> Text { "burn {@count.with_noun("fuse")} from fuse {@first_fuse}" }
}

// Returns the fewest calls that burn just the mask's fuses, lowest first. A damaged row's mask has
// holes where fuses are already burned. One call across a hole would burn those again, so it ends
// there.
pub fn calls_for(mask: U128) -> List<DriverCall> {
  claim are_calls_for(result, mask)
  claim every call in result { has_to_start_at(mask, call.first_fuse) }

  var calls = List<DriverCall>()
  for fuse in 0..fuse_count {
    invariant every call in calls { call.first_fuse + call.count <= fuse }

    // The calls so far burn just the mask's fuses below this one.
    invariant every i in 0..128 { any_burns(calls, i) == (i < fuse and has_fuse(mask, i)) }
    invariant if fuse > 0 and is_in_mask(mask, fuse - 1) {
      calls.last() is some(last) and last.first_fuse + last.count == fuse
    }

    if not is_in_mask(mask, fuse) { continue }

    if fuse % word_size == 0 or not is_in_mask(mask, fuse - 1) {
      calls.push(DriverCall { first_fuse: fuse, count: 1 })
    } else {
      calls[calls.size - 1].count += 1
    }
  }

  calls
}

fn is_in_mask(mask: U128, fuse: Position) -> Bool {
  claim result == has_fuse(mask, fuse)

  (mask.shr(fuse).low & 1) == 1
}

// The claims are written in these terms, which take their numbers from README.md and not from the
// code's constants.

pub spec fn burns(call: DriverCall, fuse: Int) -> Bool {
  call.first_fuse <= fuse < call.first_fuse + call.count
}

pub spec fn any_burns(calls: [DriverCall], fuse: Int) -> Bool {
  any call in calls { burns(call, fuse) }
}

// The call isn't empty, and its first and last fuses are in the same word of the row.
pub spec fn fits_a_word(call: DriverCall) -> Bool {
  last_fuse = call.first_fuse + call.count - 1
  0 <= call.first_fuse <= last_fuse < 128 and call.first_fuse / 32 == last_fuse / 32
}

// Each call ends before any later one starts, so no fuse is in two of them.
pub spec fn is_lowest_first(calls: [DriverCall]) -> Bool {
  every later in 0..calls.size {
    every at in 0..later {
      calls[at].first_fuse + calls[at].count <= calls[later].first_fuse
    }
  }
}

pub spec fn burn_exactly(calls: [DriverCall], mask: U128) -> Bool {
  every i in 0..128 { any_burns(calls, i) == has_fuse(mask, i) }
}

pub spec fn are_calls_for(calls: [DriverCall], mask: U128) -> Bool {
  burn_exactly(calls, mask) and is_lowest_first(calls) and every call in calls { fits_a_word(call) }
}

// No call from a lower fuse could burn this one and stay in its word and in the mask.
pub spec fn has_to_start_at(mask: U128, fuse: Int) -> Bool {
  has_fuse(mask, fuse) and (fuse % 32 == 0 or not has_fuse(mask, fuse - 1))
}
