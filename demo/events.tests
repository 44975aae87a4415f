// These tests take a board through any events, and check a rule at each one.
import fuses { BootReport, Slot }
import system { FakeStdout }
import /tests/plain { forged }
import ./board { Board, Image, Troubles }
import ./common { AlreadySaved, RunningUnhealthy }
import ./helpers {
  Tool, after_full_storage, after_power_cut, paused_board, saved_on, spare_at, start_with,
  target_at,
}
import ./on_board { carry_on, give_up }

with Console = FakeStdout.new()

// Few fuses and versions, so that events often meet.
type Fuse = Int where 0 <= it <= 7
type Target = Int where 4 <= it <= 8
type Boot = good | unhealthy | old_slot | wrong_image
type Trouble = full_storage | power_cut | weak(Fuse) | dead(Fuse) | misread(Fuse) | stray(Fuse)
type Action = boot(Boot) | start(Start) | give_up

data Start { tool: Tool, target: Target, is_healthy: Bool = true, anyway: Bool = false }

// The troubles last for that one action, except that a stray fuse stays burned.
data Event { action: Action, troubles: List<Trouble> = [] } where troubles.size <= 2

type Offset = Int where 0 <= it < 60
type Spoiling = change(Offset, u8) | forge(Offset, u8) | cut(Offset) | replace(List<u8>)

test "only a person gives up a burn that can still reach its target" (events: List<Event>) {
  var board = any_first_board()
  for event in events {
    board.suffer(event.troubles)
    before = board
    failure = run(edit board, event)
    if event.action is not :boot(_) { continue }
    if board.troubles.is_storage_full { expect board.row == before.row }

    target = match saved_on(before) {
      :part_burned(version) => version
      :ordinary(version) if board.row != before.row => version
      else => continue
    }

    is_cut = event.troubles.has(:power_cut) and failure is none and not board.stored.is_empty()
    row = board.read_fuses()
    if row.can_reach(target) and row.decode() != :intact(target) {
      expect saved_on(board) == :part_burned(target)
      expect failure is not none or is_cut
    } else {
      expect board.stored.is_empty() or is_cut
    }
  }

  // Whatever was kept, one boot with no trouble deals with it.
  board.suffer([])
  before = board
  _ = run(edit board, Event { action: :boot(:good) })
  expect board.stored.is_empty()
  if saved_on(before) is :part_burned(target) and before.row.can_reach(target) {
    expect board.row.decode() == :intact(target)
  }
}

test "an update starts exactly when nothing is saved, and the image is healthy or a person insists" (
  events: List<Event>,
  tool: Tool,
  anyway: Bool,
) {
  var board = any_first_board()
  for event in events {
    board.suffer(event.troubles)
    _ = run(edit board, event)

    var next = copy board
    next.suffer([])
    before = next
    failure = run(edit next, Event { action: :start(Start { tool, target: 8, anyway }) })
    if saved_on(before) is not :nothing {
      expect failure == "{AlreadySaved {}}" and next == before
    } else if before.is_running_healthy or anyway {
      expect failure is none
    } else {
      expect failure == "{RunningUnhealthy {}}" and next == before
    }
  }
}

test "no tool writes to the slot that the latest boot ran" (events: List<Event>) {
  var board = paused_board(), booted = Slot.a
  for event in events {
    board.suffer(event.troubles)
    if event.action is :boot(boot) { booted = board.report_of(boot).slot }
    board.images.clear()  // Any image that's there afterward was written by this event.
    _ = run(edit board, event)
    expect not board.images.has(booted)

    if event.action is :start(start) and start.boots_healthy() and not board.images.is_empty() {
      booted = booted.other()
    }
  }
}

test "only a person has an image written while the running one is unhealthy" (events: List<Event>) {
  var board = any_first_board(), is_healthy = true
  for event in events {
    board.suffer(event.troubles)
    if event.action is :boot(boot) { is_healthy = board.report_of(boot).is_healthy }
    board.images.clear()  // Any image that's there afterward was written by this event.
    before = board
    _ = run(edit board, event)
    :start(start) = event.action else {
      expect board.images.is_empty()
      continue
    }

    may_start = saved_on(before) is :nothing
      and (is_healthy or start.anyway)
      and before.read_fuses().can_reach(start.target)
    if may_start {
      expect board.images.keys() == [before.running.other()]
      if start.boots_healthy() { is_healthy = true }
    } else {
      expect board == before
    }
  }
}

test "an abandoned update's slot is never left as the default" (events: List<Event>) {
  var board = each(any_first_board(), after_full_storage())
  for event in events {
    board.suffer(event.troubles)
    before = board
    failure = run(edit board, event)
    if not board.stored.is_empty() { continue }

    if event.action is :start(_) {
      // A tool wrote an image, but couldn't save its update, or fell back from it.
      is_abandoned = failure is not none and board != before and board.running == before.running
      if is_abandoned { expect board.default_slot == before.running }
    } else if saved_on(before) is :ordinary(_)
        and (event.action is :give_up or failure is not none) {
      expect board.default_slot == before.report_of(:old_slot).slot
    } else if event.action is not :boot(:good) {
      // A part-burned update isn't abandoned, so ending one leaves the default alone.
      expect board.default_slot == before.default_slot
    }
  }
}

test "a boot leaves no record that can't be resumed, except a newer one" (
  spoiling: Spoiling,
  boot: Boot,
  is_storage_full: Bool,
) {
  var board = any_first_board()
  board.troubles.is_storage_full = is_storage_full
  match spoiling {
    :change(at, byte) => board.stored[at] = byte
    :forge(at, byte) => board.stored = forged(board.stored, [(at, byte)])
    :cut(size) => board.stored.truncate(size)
    :replace(bytes) => board.stored = bytes
  }

  before = board
  failure = run(edit board, Event { action: :boot(boot) })
  if saved_on(before) is :unreadable(reason) {
    expect failure == "{reason}" and board.row == before.row
  }

  if saved_on(before) is :unreadable(:unknown_format(_)) {
    expect board.stored == before.stored
  } else {
    expect saved_on(board) is not :unreadable(_)
  }
}

fn any_first_board() -> Board {
  each(paused_board(), after_power_cut(), after_power_cut(0x1f))
}

fn Board.suffer(edit self, troubles: [Trouble]) {
  @troubles = Troubles {}
  for trouble in troubles {
    match trouble {
      :full_storage => @troubles.is_storage_full = true
      :power_cut => {}  // `run` cuts the power, if the action is a boot.
      :weak(fuse) => @troubles.weak_fuses.low |= 1 << fuse
      :dead(fuse) => @troubles.dead_fuses.low |= 1 << fuse
      :misread(fuse) => @troubles.misread_fuses.low |= 1 << fuse
      :stray(fuse) => @row.bits.low |= 1 << fuse
    }
  }
}

// Returns the tool's failure, if it had one.
fn run(edit board: Board, event: Event) -> Text? {
  {
    match event.action {
      :boot(boot) if event.troubles.has(:power_cut) =>
        board.with_power_cut(powered => carry_on(edit powered, powered.report_of(boot)))
      :boot(boot) => carry_on(edit board, board.report_of(boot))
      :start(Start { tool, target, is_healthy, anyway }) =>
        start_with(tool, edit board, Image { version: target, is_healthy }, anyway)
      :give_up => give_up(edit board)
    }
  } catch e {
    return "{e}"
  }

  none
}

// A boot is good or bad for the slot and the target that the record names.
fn Board.report_of(self, boot: Boot) -> BootReport {
  slot: Slot = if @stored.get(spare_at) == 'a' { :a } else { :b }
  good = BootReport { slot, version: @stored.get(target_at) else 5, is_healthy: true }
  match boot {
    :good => good
    :unhealthy => BootReport { ..good, is_healthy: false }
    :old_slot => BootReport { ..good, slot: slot.other(), version: 3 }
    :wrong_image => BootReport { ..good, version: 9 }
  }
}

// The tools on another machine boot the image that they write, and fall back if it's unhealthy.
fn Start.boots_healthy(self) -> Bool { @tool is not :on_board and @is_healthy }
