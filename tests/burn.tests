import fuses { Plan, Refusal, Row, Update }
import u128 { U128 }
import ./plain { WornRow, at_version, burned_in, row_of, row_of_bits, span }
import ./tool { burn_after, burn_of, confirmed, confirmed_burn }

test "the mask from any version to any other is the fuses between them" {
  for from in 0..=128 {
    for to in from..=128 {
      expect mask_for(at_version(from), to) == row_of(span(from, to)).bits
    }
  }
}

test "the mask for a damaged row fills its gaps" {
  expect burned_in(mask_for(row_of([0, 2, 5]), 8)) == [1, 3, 4, 6, 7]
}

test "a mask is what the plain model says is missing" (worn: WornRow, pick: u8) {
  row = worn.row()
  targets = plain.reachable_versions(row)
  target = targets[Int(pick) % targets.size]
  mask = mask_for(row, target)
  expect burned_in(mask) == span(0, target).filter(i => not plain.is_burned(row.bits, i))
  expect row.after_burning(mask) == at_version(target)
}

test "a refused update can be confirmed and planned again" {
  row = at_version(3)
  match Update.start(row, 5, running: :a).plan_burn(row) {
    :ready(burn) => {
      burn.finish(none)
      panic("an unconfirmed update got a mask")
    }
    :refused(update, refusal) => {
      mask = mask_of(confirmed(update).plan_burn(row))
      expect refusal == :not_written and burned_in(mask) == [3, 4]
    }
  }
}

test "a fuse that was burned during the update is left out of the mask" {
  expect burned_in(mask_of(plan(at_version(3), row_of([0, 1, 2, 4]), 6))) == [3, 5]
}

test "there's no mask if the row passed the target during the update" {
  expect mask_of(plan(at_version(3), at_version(6), 5)) fails :too_low(5, 6)
}

test "there's no mask if a burned fuse now reads as unburned" {
  later = each(at_version(0), at_version(2), row_of([0, 2, 3]))
  expect mask_of(plan(at_version(3), later, 5)) fails :fuse_cleared
}

test "a read that both lost a fuse and passed the target is refused for the lost fuse" {
  row = row_of([0, 1, 7])
  expect mask_of(plan(at_version(3), row, 5)) fails :fuse_cleared
  expect mask_and_refusal_after([row]) == ([], :fuse_cleared)
}

test "an unconfirmed update is refused for that, whatever is wrong with the row" {
  row = each(at_version(2), at_version(6))
  expect mask_of(Update.start(at_version(3), 5, running: :a).plan_burn(row)) fails :not_written
}

test "a plan remembers the fuses that a refused plan read as burned" {
  unconfirmed = after_refusal(Update.start(at_version(3), 6, running: :a), at_version(4))
  expect mask_of(confirmed(unconfirmed).plan_burn(at_version(3))) fails :fuse_cleared

  refused = each(row_of([0, 1, 2, 3, 9]), row_of([0, 1, 3]))
  update = after_refusal(confirmed(Update.start(at_version(3), 6, running: :a)), refused)
  expect mask_of(update.plan_burn(at_version(3))) fails :fuse_cleared
}

test "a good read after one that missed a fuse gets the mask" {
  update = after_refusal(confirmed(Update.start(at_version(3), 5, running: :a)), at_version(0))
  expect burned_in(mask_of(update.plan_burn(at_version(3)))) == [3, 4]
}

test "a burn only succeeds if the row reads back as the target" {
  confirmed_burn().finish(at_version(5))
  expect confirmed_burn().finish(none) fails :not_read_back

  wrong = each(at_version(3), at_version(4), at_version(6), row_of([0, 1, 2, 4]))
  expect confirmed_burn().finish(wrong) fails :wrong_row(wrong)
}

test "a burn fails if an earlier read showed a fuse past the target, though the last one misses it" {
  expect burn_after([row_of(span(0, 5) + [9])]).finish(at_version(5)) fails :stray_fuse(9)
}

test "the highest stray fuse is reported, whichever read showed it" {
  (strays, highest) = each((span(5, 6), 5), (span(5, 8), 7), (span(126, 128), 127))
  burn = burn_after([row_of(span(0, 5) + strays), row_of(span(0, 6)), at_version(5)])
  expect burn.finish(at_version(5)) fails :stray_fuse(highest)
}

test "a missing or wrong last read is reported before a stray fuse" {
  expect burn_after([at_version(6)]).finish(none) fails :not_read_back
  expect burn_after([at_version(6)]).finish(at_version(4)) fails :wrong_row(at_version(4))
}

test "a burn succeeds after a read that only missed some fuses" {
  burn_after([at_version(5), at_version(each(0, 4))]).finish(at_version(5))
}

test "after a partial burn, the new mask has only the fuses that didn't take" {
  (read_back, left) = each(
    (at_version(3), span(3, 5)),
    (row_of([0, 1, 2, 4]), span(3, 4)),
    (at_version(5), span(5, 5)),
  )
  expect mask_and_refusal_after([read_back]) == (left, none)
}

test "a burn that overshot can't be planned again, and loses its mask" {
  expect mask_and_refusal_after([row_of([0, 1, 2, 7])]) == ([], :too_low(5, 8))
}

test "a refused read leaves no mask with a fuse that it showed burned" {
  var burn = confirmed_burn(target: 6)
  read_back = row_of_bits(0x20f)
  burn.replan(read_back) catch _ {}
  mask = burn.mask
  expect burn.finish(read_back) fails :wrong_row(read_back)
  expect mask == u128.zero
}

test "a fuse that took is never planned again, even if a later read misses it" {
  expect mask_and_refusal_after([at_version(4), at_version(3)]) == ([], :fuse_cleared)
}

test "a fuse is never planned again, even if only a refused read showed it burned" {
  refused = each(row_of([0, 1, 2, 3, 9]), row_of([0, 1, 3]))
  expect mask_and_refusal_after([refused, at_version(3)]) == ([], :fuse_cleared)
}

test "a good read after one that missed a fuse brings the mask back" {
  reads = [at_version(4), at_version(3), at_version(4)]
  expect mask_and_refusal_after(reads) == ([4], :fuse_cleared)
}

fn plan(row_at_start: Row, row_now: Row, target: Int) -> Plan {
  confirmed(Update.start(row_at_start, target, running: :a)).plan_burn(row_now)
}

fn after_refusal(take update: Update, row: Row) -> Update {
  match update.plan_burn(row) {
    :ready(burn) => {
      burn.finish(none) catch _ {}
      panic("the plan wasn't refused")
    }
    :refused(refused, _) => refused
  }
}

fn mask_of(take plan: Plan) -> U128 {
  burn = burn_of(plan)
  mask = burn.mask
  read_back = burn.row.after_burning(mask)
  burn.finish(read_back)
  mask
}

fn mask_for(row: Row, target: Int) -> U128 { mask_of(plan(row, row, target)) }

// Returns the mask after planning again from each read, and the last refusal if there was one.
fn mask_and_refusal_after(reads: [Row]) -> (List<Int>, Refusal?) {
  var burn = confirmed_burn(), refusal: Refusal? = none
  for row in reads {
    burn.replan(row) catch e { refusal = e }
  }

  mask = burn.mask
  if reads.all(row => burned_in(row.bits).all(i => i < 5)) {
    burn.finish(at_version(5))
  } else {
    expect burn.finish(at_version(5)) fails :stray_fuse(_)
  }

  (burned_in(mask), refusal)
}
