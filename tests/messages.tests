// The words that a tool shows to its user.
import fuses { BadRecord, DriverCall, Misburn, Refusal, WrongSize }
import u128
import ./plain { row_of }

test refusal_text {
  :too_high(129)  => "version 129 needs more than the row's 128 fuses"
  :too_low(2, 3)  => "version 2 is below 3, the lowest that the row can reach"
  :not_written    => "the new image hasn't been written"
  :not_booted     => "the new image hasn't booted since it was written"
  :wrong_slot     => "the board booted the old slot"
  :wrong_image(4) => "the new slot booted version 4, which isn't the target"
  :unhealthy      => "the new image reported that it isn't healthy"
  :fuse_cleared   => "a fuse that was burned now reads as unburned"
}

test bad_record_text {
  :damaged(:wrong_size(63))   => "the record is damaged: it should have 64 bytes, but has 63"
  :damaged(:failed_check)     => "the record is damaged: its check fails"
  :damaged(:impossible)       => "the record is damaged: it holds something that no update could"
  :unknown_format(2)          => "the record has the unknown format 2"
  :other_board(u128.wrap(17)) => "the record is from another board, with serial number 17"
}

expect "{Misburn.not_read_back}" == "the fuses weren't read back after the burn"

expect "{Misburn.wrong_row(row_of([0, 1, 2, 4]))}"
  == "the burn left the fuses at 0x00000000000000000000000000000017, which isn't the target"

expect "{Misburn.wrong_row(row_of([0, 127]))}"
  == "the burn left the fuses at 0x80000000000000000000000000000001, which isn't the target"

expect "{Misburn.stray_fuse(9)}"
  == "fuse 9 isn't part of the target, but an earlier read showed it burned"

expect "{WrongSize { size: 15 }}" == "a fuse row has 16 bytes, but this one has 15"

expect "{DriverCall { first_fuse: 3, count: 2 }}" == "burn 2 fuses from fuse 3"
expect "{DriverCall { first_fuse: 31, count: 1 }}" == "burn 1 fuse from fuse 31"

fn refusal_text(refusal: Refusal) -> Text { "{refusal}" }

fn bad_record_text(reason: BadRecord) -> Text { "{reason}" }
