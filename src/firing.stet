// A firing in progress. Nothing here reads a clock or runs a command.
import bytes { Bytes }
import ./clocks { Reading }
import ./moves { Kind, Move, Receipt, WrongMove }
import ./reminder {
  Attempt, Reason, Reminder, Turn, has_ended, has_fallen, has_more_to_come, is_repeating,
  owes_repeat, turn_matters,
}
import ./schedule { Schedule }

pub type Firing {
  pub readonly title: Text,
  pub readonly folder: Text,  // Where the commands run.
  pub readonly reminders: List<Reminder>,
  pub readonly elapsed: Duration,  // The time since the firing began, as of `last_reading`.
  pub readonly last_reading: Reading,
  // Whether a reboot has been counted. If so, `elapsed` may rest on a wall clock that was wrong.
  pub readonly has_rebooted: Bool = false,
  pub readonly receipts: List<Receipt> = [],  // There's one for each move that has been made.
}
  claim @elapsed >= 0s
  // No reminder is taken up before its time.
  claim every one in @reminders {
    one.state is :waiting | :missed(:skipped) or one.at() <= @elapsed
  }
  // No step is added, dropped or changed.
  claim every method { @has_steps_of(old self) }
  // If the potter says nothing, nothing moves, and a reminder that has ended keeps its state.
  claim every method except [make_move] { @has_times_of(old self) and @receipts == old @receipts }
  claim every method except [make_move] {
    every index, was in old @reminders {
      if has_ended(was.state) { @reminders.get(index)?.state == was.state }
    }
  }
  // Nor does a step get back a repeat that it has used.
  claim every method except [make_move] { @has_used_repeats_of(old self) }
  // Only the end of its command, or the potter's word, settles an essential step.
  claim every method except [command_ended, make_move] {
    every index, one in @reminders {
      if one.step.is_essential and has_ended(one.state) {
        (old @reminders).get(index)?.state == one.state
      }
    }
  }
  // Nothing else moves the firing's time.
  claim every method except [advance, advance_by_hand] {
    @elapsed == old @elapsed and @last_reading == old @last_reading
  }
  claim every method { @elapsed >= old @elapsed }
  claim every method except [set_folder] { @folder == old @folder }
  claim every method {
    @has_rebooted == (old @has_rebooted or @last_reading.boot != (old @last_reading).boot)
  }

pub Firing is Bytes { is_saved = true }

pub spec fn Firing.has_steps_of(self, other: Firing) -> Bool {
  @reminders.size == other.reminders.size
    and every index, one in @reminders { one.step == other.reminders[index].step }
}

pub spec fn Firing.has_times_of(self, other: Firing) -> Bool {
  @reminders.size == other.reminders.size
    and every index, one in @reminders { one.at() == other.reminders[index].at() }
}

pub spec fn Firing.has_states_of(self, other: Firing) -> Bool {
  @reminders.size == other.reminders.size
    and every index, one in @reminders { one.state == other.reminders[index].state }
}

// Each step has used at least the repeats that it had in `earlier`.
pub spec fn Firing.has_used_repeats_of(self, earlier: Firing) -> Bool {
  @reminders.size == earlier.reminders.size
    and every index, one in @reminders { one.repeats_used >= earlier.reminders[index].repeats_used }
}

// Each essential step has worked, is done or is still to be tried, unless it had been given up
// already.
pub spec fn Firing.has_kept_trying_since(self, earlier: Firing) -> Bool {
  every index, one in @reminders {
    if one.step.is_essential and has_ended(one.state) and one.state is not :done | :done_by_hand {
      earlier.reminders.get(index)?.state == one.state
    }
  }
}

pub fn Firing.begin(plan: Schedule, folder: Str, now: Reading) -> Firing {
  claim result.elapsed == 0s and result.last_reading == now and not result.has_rebooted
  claim result.reminders.map(one => one.step) == plan.steps
  claim every one in result.reminders {
    one.state is :waiting and one.moved_to is none and one.repeats_used == 0
  }

  reminders = plan.steps.map(step => Reminder.new(step))
  Firing { title: plan.title, folder, reminders, elapsed: 0s, last_reading: now }
}

pub fn Firing.follows(self, plan: Schedule) -> Bool {
  @title == plan.title and @reminders.map(one => one.step) == plan.steps
}

pub fn Firing.set_folder(edit self, take folder: Text) {
  claim self == Firing { ..old self, folder }

  @folder = folder
}

pub fn Firing.advance(edit self, now: Reading) {
  // Short of a reboot, the wall clock has no say in how far the firing has got.
  claim if now.boot == (old @last_reading).boot {
    @elapsed == old @elapsed + max(now.uptime - (old @last_reading).uptime, 0s)
  }

  // After one, the time that the laptop was off counts too, as far as the wall clock shows it.
  claim if now.boot != (old @last_reading).boot {
    @elapsed == old @elapsed + max(now.wall - (old @last_reading).wall, now.uptime)
  }

  claim if now.boot != (old @last_reading).boot { @elapsed >= old @elapsed + now.uptime }
  claim @elapsed >= old @elapsed
  claim @last_reading == now and @reminders == old @reminders

  @elapsed += clocks.passed(@last_reading, now)
  if now.boot != @last_reading.boot { @has_rebooted = true }
  @last_reading = now
}

pub type WrongElapsed = not_rebooted | too_short(at_least: Duration) | already_counted(Duration)

// After a reboot, takes the potter's word for how long ago the firing began. Time that has been
// counted can't be taken back, since reminders may have been given in it.
pub fn Firing.advance_by_hand(edit self, now: Reading, elapsed: Duration) {
  claim if now.boot != (old @last_reading).boot { fails == (elapsed < old @elapsed + now.uptime) }
  claim if now.boot == (old @last_reading).boot {
    fails
      == (not old @has_rebooted
        or elapsed < old @elapsed + max(now.uptime - (old @last_reading).uptime, 0s))
  }

  claim @elapsed == if fails { old @elapsed } else { elapsed }

  // The reboot is then behind it, so the next `advance` doesn't count that time again.
  claim @last_reading == if fails { old @last_reading } else { now }
  claim @reminders == old @reminders

  if now.boot == @last_reading.boot {
    if not @has_rebooted { fail WrongElapsed.not_rebooted }
    counted = @elapsed + clocks.passed(@last_reading, now)
    if elapsed < counted { fail WrongElapsed.already_counted(counted) }
  } else {
    least = @elapsed + now.uptime
    if elapsed < least { fail WrongElapsed.too_short(least) }
  }

  @has_rebooted = true
  @elapsed = elapsed
  @last_reading = now
}

// Marks each reminder that's due as running, and returns their positions in order.
pub fn Firing.take_up_due(edit self) -> List<Int> {
  claim every index, one in old @reminders {
    match one.state {
      :waiting => result.has(index) == (one.at() <= @elapsed)
      :retrying(at, _) => result.has(index) == (at <= @elapsed)
      else => not result.has(index)
    }
  }

  claim every one in @reminders { not one.is_due(@elapsed) }
  claim every index in result { @reminders.get(index)?.state is some(:running(_)) }

  // None is listed twice.
  claim every later in 0..result.size {
    every earlier in 0..later { result[earlier] < result[later] }
  }

  var taken = List<Int>()
  for index, one in @reminders {
    if one.is_due(@elapsed) { taken.push(index) }
  }

  for position, index in taken {
    invariant every at, one in @reminders {
      if taken[..position].has(at) { one.state is :running(_) } else { one == (old @reminders)[at] }
    }

    @reminders[index].take_up(@elapsed)
  }

  taken
}

// Uses up each repeat that's due, and returns the positions of their reminders in order.
pub fn Firing.take_up_repeats(edit self) -> List<Int> {
  claim every index, was in old @reminders { result.has(index) == owes_repeat(was, @elapsed) }
  claim every index in result { 0 <= index < @reminders.size }
  claim every one in @reminders { not owes_repeat(one, @elapsed) }
  claim @has_states_of(old self)

  // Each costs its step at least one of those that it asks for, but none that's still ahead. None
  // is listed twice.
  claim every index, was in old @reminders {
    if result.has(index) {
      @reminders[index].repeats_used > was.repeats_used
        and has_fallen(was, @reminders[index].repeats_used, @elapsed)
    } else {
      @reminders[index] == was
    }
  }

  claim every later in 0..result.size {
    every earlier in 0..later { result[earlier] < result[later] }
  }

  var taken = List<Int>()
  for index, one in @reminders {
    if one.is_repeat_due(@elapsed) { taken.push(index) }
  }

  for index in taken { @reminders[index].use_repeats(@elapsed) }
  taken
}

// Returns why a turn that was taken up isn't to be given, if it isn't. Then a first turn leaves its
// step missed, and a repeat is its step's last.
pub fn Firing.judge(edit self, index: Int, turn: Turn) -> Reason? {
  require 0 <= index < @reminders.size
  require turn is :repeat or @reminders[index].state is :running(_)
  claim (result is none) == turn_matters(turn, (old @reminders)[index], old @reminders, @elapsed)
  claim every other, one in @reminders { other == index or one == (old @reminders)[other] }
  claim if turn is :repeat { @has_states_of(old self) }
  claim if turn is :first {
    (result is none) == (@reminders[index].state is not :missed(_))
  }

  claim if turn is :first and @reminders[index].step.is_essential { result is none }

  @reminders[index].use_repeats(@elapsed)  // The laptop may have slept since it was taken up.
  reason = try @reminders[index].reason_to_miss(turn, @reminders, @elapsed)
  match turn {
    :first => @reminders[index].miss(reason)
    :repeat => @reminders[index].end_repeats()
  }

  reason
}

pub fn Firing.command_ended(edit self, index: Int, has_worked: Bool, last_attempt: Attempt?) {
  claim (@reminders[index].state is :done) == has_worked
  claim every other, one in @reminders { other == index or one == (old @reminders)[other] }

  @reminders[index].command_ended(has_worked, @elapsed, last_attempt)
}

// Settles the reminders that an earlier run left running, and returns the positions of those that
// won't be run again.
pub fn Firing.recover(edit self) -> List<Int> {
  claim every index, was in old @reminders {
    if was.state is not :running(_) {
      @reminders.get(index) == was and not result.has(index)
    } else if was.step.is_essential {
      @reminders.get(index)?.due_at() == was.at() and not result.has(index)
    } else {
      @reminders.get(index)?.state == :interrupted and result.has(index)
    }
  }

  var interrupted = List<Int>()
  for index, one in @reminders {
    invariant every at, other in @reminders {
      interrupted.has(at)
        == (at < index and other.state is :running(_) and not other.step.is_essential)
    }

    if one.state is :running(_) and not one.step.is_essential { interrupted.push(index) }
  }

  for edit one in @reminders { one.recover() }
  interrupted
}

pub fn Firing.receipt_for(self, id: Int) -> Receipt? {
  @receipts.first_where(made => made.id == id)
}

// Carries out a `done` or a `delay`, unless that very one has been carried out already.
pub fn Firing.make_move(edit self, move: Move) -> Receipt {
  spec was = old @reminders
  spec said = old @elapsed - max((old @last_reading).uptime - move.said_at, 0s)
  spec is_new = (old self).receipt_for(move.id) is none

  // One that's refused changes nothing, and any other takes effect once.
  claim if fails or not is_new { self == old self }
  claim if succeeds { @receipt_for(move.id) == result }
  claim if succeeds and is_new { @receipts == old @receipts + [result] }

  // It's refused for just these reasons.
  claim if is_new {
    match was.find_where(one => one.step.name == move.step) {
      none => fails
      some(named) => fails == match move.kind {
        :delay(_) => said < 0s
        :done(ago) => ago > said
          or any one in was[..named] { one.step.is_essential and one.state is :waiting }
      }
    }
  }

  // The step itself.
  claim if succeeds and is_new {
    before = was[result.index]
    after = @reminders[result.index]
    before.step.name == move.step and after.at() == result.at and match move.kind {
      :done(ago) => after.state is :done_by_hand and after.at() == said - ago
      :delay(length) => after.state is :waiting
        and after.repeats_used == 0
        and after.at()
          == length
            + if before.state is :waiting and before.at() > said { before.at() } else { said }
    }
  }

  // The steps above keep their times. `done` skips those that are waiting, names them and ends the
  // repeats of all.
  claim if succeeds and is_new {
    every above in 0..result.index {
      if move.kind is :done(_) and was[above].state is :waiting {
        @reminders[above].state is :missed(:skipped)
          and @reminders[above].at() == was[above].at()
          and result.skipped.has(above)
      } else {
        @reminders[above].state == was[above].state
          and @reminders[above].at() == was[above].at()
          and not result.skipped.has(above)
      }
    }
  }

  claim if succeeds and is_new {
    every above in 0..result.index {
      match move.kind {
        :done(_) => @reminders[above].repeats_used == @reminders[above].repeats_asked()
        :delay(_) => @reminders[above] == was[above]
      }
    }
  }

  // The steps below.
  claim if succeeds and is_new {
    every below in result.index + 1..was.size {
      hold = was[below].step.at - was[result.index].step.at
      has_followed(@reminders[below], was[below], result.at + hold, move.kind, said)
    }
  }

  // No move settles an essential step, unless the potter says that that very step is done.
  claim every index, one in @reminders {
    if one.step.is_essential and has_ended(one.state) and one.state != was[index].state {
      one.state is :done_by_hand and move.kind is :done(_) and one.step.name == move.step
    }
  }

  // No delay makes anything come sooner.
  claim if move.kind is :delay(_) {
    every index, one in was {
      if one.state is :waiting {
        @reminders[index].state is :waiting and @reminders[index].at() >= one.at()
      }
    }
  }

  if @receipt_for(move.id) is some(receipt) { return receipt }

  index = @reminders.find_where(one => one.step.name == move.step)
    else fail WrongMove.no_such_step(move.step)
  now = @elapsed - max(@last_reading.uptime - move.said_at, 0s)
  if now < 0s { fail WrongMove.before_start }

  var skipped = List<Int>()
  match move.kind {
    :done(ago) => {
      if ago > now { fail WrongMove.before_start }
      skipped = skip_above(edit @reminders, index)
      @reminders[index].mark_done(now - ago)
      for edit one in @reminders[..index] { one.end_repeats() }
    }
    :delay(length) => {
      edit one = @reminders[index]
      one.wait_for(length + if one.state is :waiting { max(one.at(), now) } else { now })
    }
  }

  move_below(edit @reminders, index, move.kind, now)
  receipt = Receipt { id: move.id, kind: move.kind, index, at: @reminders[index].at(), skipped }
  @receipts.push(receipt)
  receipt
}

// `was` has become `one` because a step above it moved, which by the schedule puts it at `at`.
spec fn has_followed(
  one: Reminder,
  was: Reminder,
  at: Duration,
  kind: Kind,
  now: Duration,
) -> Bool {
  if was.state is not :waiting and at <= now { return one == was }
  keeps_its_time = kind is :delay(_) and was.state is :waiting and was.at() > at
  one.state is :waiting
    and one.repeats_used == 0
    and one.at() == if keeps_its_time { was.at() } else { at }
}

// Skips the steps above `index` that are waiting, and returns their positions.
fn skip_above(edit reminders: [Reminder], index: Int) -> List<Int> {
  require 0 <= index < reminders.size
  claim fails
    == any one in (old reminders)[..index] { one.step.is_essential and one.state is :waiting }
  claim if fails { reminders == old reminders }
  claim if succeeds {
    every at, was in old reminders {
      one = reminders[at]
      if at < index and was.state is :waiting {
        one.state is :missed(:skipped)
          and one.step == was.step
          and one.at() == was.at()
          and result.has(at)
      } else {
        one == was and not result.has(at)
      }
    }
  }

  var skipped = List<Int>()
  for above in 0..index {
    one = reminders[above]
    if one.state is not :waiting { continue }
    if one.step.is_essential { fail WrongMove.skips_essential(one.step.name) }
    skipped.push(above)
  }

  for above in skipped { reminders[above].miss(:skipped) }
  skipped
}

// Has the steps below `index` follow it to its new time.
fn move_below(edit reminders: [Reminder], index: Int, kind: Kind, now: Duration) {
  require 0 <= index < reminders.size
  claim every at, was in old reminders {
    moved = (old reminders)[index]
    hold = was.step.at - moved.step.at
    reminders[at].step == was.step
      and if at <= index {
        reminders[at] == was
      } else {
        has_followed(reminders[at], was, moved.at() + hold, kind, now)
      }
  }

  (planned, actual) = (reminders[index].step.at, reminders[index].at())
  for below in index + 1..reminders.size {
    edit one = reminders[below]
    at = actual + (one.step.at - planned)
    if one.state is :waiting {
      one.wait_for(if kind is :delay(_) { max(at, one.at()) } else { at })
    } else if at > now {
      one.wait_for(at)
    }
  }
}

// Returns the time until the next step, retry or repeat, which is `forever` if there are no more.
pub fn Firing.until_next(self) -> Duration {
  claim result >= 0s

  // Waiting that long never passes the time of a step, a retry or a repeat.
  claim every one in @reminders {
    if one.state is :waiting { result <= max(one.at() - @elapsed, 0s) }
  }

  claim every one in @reminders {
    if one.state is :retrying(at, _) { result <= max(at - @elapsed, 0s) }
  }

  claim every one in @reminders {
    if one.repeat_at() is some(at) { result <= max(at - @elapsed, 0s) }
  }

  // Nor is it too short, which would cut a save's time for nothing.
  claim if @reminders.any(
    one => one.state is :waiting | :retrying(_, _) or one.repeat_at() is not none
  ) {
    any one in @reminders {
      one.is_due(@elapsed + result) or one.is_repeat_due(@elapsed + result)
    }
  } else {
    result == forever
  }

  var earliest: Duration? = none
  for index, one in @reminders {
    invariant every seen in @reminders[..index] {
      if (seen.due_at() else seen.repeat_at()) is some(due) { earliest is some(at) and at <= due }
    }

    if (one.due_at() else one.repeat_at()) is some(due) { earliest = min(due, earliest else due) }
  }

  next = earliest else return forever
  max(next - @elapsed, 0s)
}

// Returns the time until the next step's first turn. A retry or a repeat doesn't count, since no
// other reminder should have to make room for one.
pub fn Firing.until_next_step(self) -> Duration {
  claim result >= 0s
  claim every one in @reminders {
    if one.state is :waiting { result <= max(one.at() - @elapsed, 0s) }
  }

  // Nor is it too short, which would cut a command's time for nothing.
  claim if @reminders.any(one => one.state is :waiting) {
    any one in @reminders { one.state is :waiting and one.is_due(@elapsed + result) }
  } else {
    result == forever
  }

  var earliest: Duration? = none
  for index, one in @reminders {
    invariant every seen in @reminders[..index] {
      if seen.state is :waiting { earliest is some(at) and at <= seen.at() }
    }

    if one.state is :waiting { earliest = min(one.at(), earliest else one.at()) }
  }

  next = earliest else return forever
  max(next - @elapsed, 0s)
}

pub fn Firing.has_failed_command(self) -> Bool { @reminders.any(one => one.state is :failed) }

// Whether nothing is left to give, as the firing stands. A repeat counts, however overdue it is.
pub fn Firing.is_over(self) -> Bool {
  claim result == every one in @reminders {
    has_ended(one.state)
      and not (is_repeating(one.state) and one.repeats_used < one.repeats_asked())
  }

  // It isn't over until each essential step is done, or its command has worked or been given up.
  claim if result {
    every one in @reminders {
      if one.step.is_essential { one.state is :done | :done_by_hand | :failed }
    }
  }

  @reminders.all(one => one.is_settled() and one.repeat_at() is none)
}

// Whether a restart at `now` would have nothing to give but repeats whose time has come. A firing
// that's over is spent. So is one with only such repeats left, or an ordinary command that was cut
// off. That one isn't over, so `resume` continues it, but `start` begins a new firing in its place.
pub fn Firing.is_spent(self, now: Reading) -> Bool {
  claim result == every one in @reminders {
    not has_more_to_come(one, @elapsed + clocks.passed(@last_reading, now))
  }

  var restarted = copy self
  restarted.advance(now)
  _ = restarted.recover()
  _ = restarted.take_up_repeats()
  restarted.is_over()
}

// Returns the reminders that a restart would take up, if it loaded `saved` and the clocks read
// `now`. Nothing calls this. It's here for its claims, about the methods above in the order of a
// restart.
pub fn taken_up_on_restart(saved: Firing, now: Reading) -> List<Int> {
  claim every index, one in saved.reminders {
    if not one.step.is_essential and one.state is not :waiting { not result.has(index) }
  }

  claim every index, one in saved.reminders {
    if one.step.is_essential and one.state is :running(_) { result.has(index) }
  }

  var firing = copy saved
  firing.advance(now)
  _ = firing.recover()
  firing.take_up_due()
}
