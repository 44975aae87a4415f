// Takes an update through any steps, beside a plain model that keeps the whole history and works
// out each answer from that.
import fuses { BootReport, Burn, PartBurned, Refusal, Row, Slot, Update }
import ./plain { at_version, burned_in, row_of, span }
import ./tool { serial }

// Every update is from version 62 in slot a to version 66, across the row's two halves.
const from = 62
const target = 66

// A read is of the row at the start, with a few fuses the other way. Of those, 61 was burned
// already, 62 to 65 are the update's own, and 66 is past the target.
type Flipped = Int where from - 1 <= it <= target

// A restart saves the update, loses it, and resumes it with that read.
type Step = write | boot(BootReport) | read(List<Flipped>) | restart(List<Flipped>)

type Progress = waiting(Update) | burning(Burn) | part_burned(PartBurned)

const good_boot = BootReport { slot: :b, version: target, is_healthy: true }

test "any steps give the masks and refusals that the plain model does" (steps: List<Step>) {
  expect_as_in_model(steps)
}

// Random boots seldom confirm an update, so this one starts with a good one.
test "any reads after a good boot give what the plain model does" (reads: List<List<Flipped>>) {
  expect_as_in_model([Step.write, :boot(good_boot)] + reads.map(flipped => Step.read(flipped)))
}

test "every four of a few steps give what the plain model does" {
  few: List<Step> = [
    :write,
    :boot(good_boot),
    :boot(BootReport { ..good_boot, is_healthy: false }),
    :read([]),
    :read([62]),
    :read([61, 64]),
    :read([63, 66]),
  ]

  for a in few {
    for b in few {
      for c in few {
        for d in few { expect_as_in_model([:write, a, b, c, d]) }
      }
    }
  }
}

test "every four steps around restarts give what the plain model does" {
  few: List<Step> = [
    :write,
    :boot(good_boot),
    :read([62]),
    :read([66]),
    :restart([]),
    :restart([62]),
  ]
  first = each(List<Step>(), [:write, :boot(good_boot), :read([])])
  for a in few {
    for b in few {
      for c in few {
        for d in few { expect_as_in_model(first + [a, b, c, d, :read([62])]) }
      }
    }
  }
}

test "any restarts with good boots give what the plain model does" (
  rounds: List<(List<Flipped>, List<Flipped>)>,
) {
  var steps: List<Step> = [:write]
  for (at_resume, at_plan) in rounds {
    steps.extend([:restart(at_resume), :boot(good_boot), :read(at_plan)])
  }

  expect_as_in_model(steps)
}

// What a tool knows after it has asked for a plan. `mask` is empty if it doesn't hold one.
data Answer { refusal: Refusal?, mask: List<Int> }

// An update that can't be abandoned is finished with a row that reads as the target.
type Ending = abandoned | succeeded | failed

fn expect_as_in_model(steps: [Step]) { expect real_run(steps) == plain_run(steps) }

fn row_read(flipped: [Flipped]) -> Row {
  row_of(span(0, 128).filter(i => (i < from) != flipped.any(f => f == i)))
}

fn real_run(steps: [Step]) -> (List<Answer>, Ending) {
  var progress = Progress.waiting(Update.start(at_version(from), target, running: :a))
  var answers = List<Answer>()
  for step in steps {
    match step {
      :write => match edit progress {
        :waiting(update) => update.record_written()
        :part_burned(part) => part.record_written()
        :burning(_) => {}
      }
      :boot(report) => match edit progress {
        :waiting(update) => update.record_boot(report)
        :part_burned(part) => part.record_boot(report)
        :burning(_) => {}
      }
      :restart(flipped) => { progress = restart(take progress, row_read(flipped)) }
      :read(flipped) => {
        progress = plan_from(take progress, row_read(flipped), edit answers)
      }
    }
  }

  (answers, end(take progress))
}

fn restart(take progress: Progress, row: Row) -> Progress {
  stored = match progress {
    :waiting(update) => update.save(serial)
    :burning(burn) => burn.save(serial)
    :part_burned(part) => part.save(serial)
  }

  // A test can't drop an update as a power cut would, so it ends it and ignores how.
  _ = end(take progress)
  match Update.resume(stored, serial, row) {
    :nothing_saved => panic("the record passed for blank storage")
    :update(update) => :waiting(update)
    :part_burned(part) => :part_burned(part)
  }
}

fn end(take progress: Progress) -> Ending {
  match take progress {
    :waiting(update) => {
      update.abandon()
      :abandoned
    }
    :burning(burn) => {
      burn.finish(at_version(target)) catch _ { return :failed }
      :succeeded
    }
    :part_burned(part) => {
      part.finish(at_version(target)) catch _ { return :failed }
      :succeeded
    }
  }
}

fn plan_from(take progress: Progress, row: Row, edit answers: List<Answer>) -> Progress {
  match take progress {
    :waiting(update) => match update.plan_burn(row) {
      :ready(burn) => {
        answers.push(Answer { refusal: none, mask: burned_in(burn.mask) })
        :burning(burn)
      }
      :refused(refused, refusal) => {
        answers.push(Answer { refusal, mask: [] })
        :waiting(refused)
      }
    }
    :burning(planned) => {
      var burn = take planned, refusal: Refusal? = none
      burn.replan(row) catch e { refusal = e }
      answers.push(Answer { refusal, mask: burned_in(burn.mask) })
      :burning(burn)
    }
    :part_burned(part) => match part.plan_burn(row) {
      :ready(burn) => {
        answers.push(Answer { refusal: none, mask: burned_in(burn.mask) })
        :burning(burn)
      }
      :refused(refused, refusal) => {
        answers.push(Answer { refusal, mask: [] })
        :part_burned(refused)
      }
    }
  }
}

fn plain_run(steps: [Step]) -> (List<Answer>, Ending) {
  var answers = List<Answer>(), ever_burned = Set.of(span(0, from))
  var resumed_with_new_fuse = false, answers_before_restart = 0
  for at, step in steps {
    if step is :restart(flipped_at_resume) {
      fresh = burned_in(row_read(flipped_at_resume).bits)
      if fresh.any(i => not ever_burned.has(i)) { resumed_with_new_fuse = true }
      ever_burned.extend(fresh)
      answers_before_restart = answers.size
    }

    :read(flipped) = step else continue
    burned = burned_in(row_read(flipped).bits)
    ever_burned.extend(burned)

    was_planned = answers[answers_before_restart..].any(answer => answer.refusal is none)
    slot_fault = if was_planned { none } else { plain_slot_fault(steps[..at]) }
    refusal = slot_fault else plain_row_fault(burned, ever_burned)
    mask = span(0, target).filter(i => refusal is none and not ever_burned.has(i))
    answers.push(Answer { refusal, mask })
  }

  had_mask = answers.any(answer => answer.refusal is none)
  if not had_mask and not resumed_with_new_fuse { return (answers, :abandoned) }
  (answers, if ever_burned.any(i => i >= target) { :failed } else { :succeeded })
}

fn plain_slot_fault(steps: [Step]) -> Refusal? {
  written_at = steps.find_last_where(step => step is :write) else return :not_written
  latest = steps[written_at..].last_where(step => step is (:boot(_) | :restart(_)))
  :boot(report) = latest else return :not_booted
  if report.slot != :b { return :wrong_slot }
  if report.version != target { return :wrong_image(report.version) }
  if report.is_healthy { none } else { :unhealthy }
}

fn plain_row_fault(burned: [Int], ever_burned: Set<Int>) -> Refusal? {
  if ever_burned.any(i => not burned.has(i)) { return :fuse_cleared }
  if burned.has(target) { :too_low(target, target + 1) } else { none }
}
