import fuses { BootReport, Refusal, Update }
import ./plain { at_version }

type Event = write | boot(BootReport)

const healthy = BootReport { slot: :b, version: 5, is_healthy: true }
const unhealthy = BootReport { ..healthy, is_healthy: false }

test "a write and then a healthy boot confirm the new slot" {
  expect refusal_after([:write, :boot(healthy)]) is none
}

test "both the write and the boot are needed, in that order" {
  expect refusal_after([]) == :not_written
  expect refusal_after([:boot(healthy)]) == :not_written
  expect refusal_after([:write]) == :not_booted
  expect refusal_after([:boot(healthy), :write]) == :not_booted
}

test "a healthy boot of the old slot confirms nothing" {
  expect refusal_after([:write, :boot(BootReport { ..healthy, slot: :a })]) == :wrong_slot
}

test "a healthy boot of some other version confirms nothing" {
  version = each(-1, 4, 6, 129)
  expect refusal_after([:write, :boot(BootReport { ..healthy, version })]) == :wrong_image(version)
}

test "a boot that's wrong in several ways is refused for its slot, and then for its version" {
  is_healthy = each(true, false)
  old_slot = BootReport { slot: :a, version: each(3, 5), is_healthy }
  expect refusal_after([:write, :boot(old_slot)]) == :wrong_slot

  old_image = BootReport { slot: :b, version: 3, is_healthy }
  expect refusal_after([:write, :boot(old_image)]) == :wrong_image(3)
}

test "only the latest boot counts" {
  expect refusal_after([:write, :boot(healthy), :boot(unhealthy)]) == :unhealthy
  expect refusal_after([:write, :boot(unhealthy), :boot(healthy)]) is none
}

test "an image that's written again has to boot again" {
  expect refusal_after([:write, :boot(healthy), :write]) == :not_booted
}

// The update is from version 3 in slot a, to version 5 in slot b.
fn refusal_after(events: [Event]) -> Refusal? {
  var update = Update.start(at_version(3), 5, running: :a)
  for event in events {
    match event {
      :write => update.record_written()
      :boot(report) => update.record_boot(report)
    }
  }

  refusal = update.why_unconfirmed()
  update.abandon()
  refusal
}
