// The life of one step's reminder. `elapsed` is always the time since the firing began.
import bytes { Bytes }
import ./schedule { Schedule, Step }

pub type Attempt = Int where it >= 1

// Why a reminder is missed. It's `skipped` if it was waiting when a later step was said to be done.
pub type Reason = stale | replaced(by: Text) | skipped

// Which of a step's turns is meant. A retry is another attempt at its first.
pub type Turn = first | repeat

// These names are part of the saved form, so they stay, though `done` isn't the potter's `done`.
pub type State =
  | waiting
  | running(Attempt)
  | retrying(at: Duration, next: Attempt)
  | done  // Its command has worked. The potter sees this as "given".
  | failed
  | missed(Reason)
  | interrupted   // The program ended while the command was running, or just before it began.
  | done_by_hand  // The potter has said that she did it, with `kiln done`. She sees "done".

pub type Reminder {
  pub readonly step: Step,  // This is as the schedule has it, so go by `at()` for its time.
  pub readonly state: State = :waiting,
  pub readonly moved_to: Duration? = none,
  // How many of its repeats are behind it, whether or not they were given. They never change
  // `state`.
  pub readonly repeats_used: Int = 0,
}
  // An essential step is never passed over.
  claim if @step.is_essential { @state is not :missed(_) and @state is not :interrupted }
  // No other step is tried again.
  claim if @state is :retrying(_, _) { @step.is_essential }
  // It has only so many repeats, and only a move gives any back.
  claim 0 <= @repeats_used <= (@step.repeat?.times else 0)
  claim every method except [wait_for] { @repeats_used >= old @repeats_used }
  claim every method { @step == old @step }
  claim every method except [mark_done, wait_for] { @moved_to == old @moved_to }
  // Only the end of its command, or the potter's word, settles an essential step.
  claim every method except [command_ended, mark_done] {
    if @step.is_essential and has_ended(@state) { @state == old @state }
  }
  // Once an ordinary reminder has been taken up, only a move gives it another turn.
  claim every method except [wait_for] {
    if not @step.is_essential and old @state is not :waiting { @state is not :waiting }
  }

pub Reminder is Bytes

pub fn Reminder.new(take step: Step) -> Reminder { Reminder { step } }

// The step's time in this firing.
pub fn Reminder.at(self) -> Duration { @moved_to else @step.at }

// Only its repeats are left for a reminder in this state.
pub spec fn has_ended(state: State) -> Bool {
  state is :done | :done_by_hand | :failed | :missed(_) | :interrupted
}

// `all` is the firing's reminders, since a replacement may have been moved too.
pub spec fn is_replaced(one: Reminder, all: [Reminder], elapsed: Duration) -> Bool {
  any later in one.step.replaced_by {
    any other in all { other.step.name == later.name and elapsed >= other.at() }
  }
}

pub spec fn still_matters(one: Reminder, all: [Reminder], elapsed: Duration) -> Bool {
  is_stale = one.step.stale_after is some(limit) and elapsed >= one.at() + limit
  one.step.is_essential or not (is_stale or is_replaced(one, all, elapsed))
}

pub spec fn turn_matters(turn: Turn, one: Reminder, all: [Reminder], elapsed: Duration) -> Bool {
  still_matters(one, all, elapsed) and not (turn is :repeat and is_replaced(one, all, elapsed))
}

// No schedule has a step that's missed even when it comes on time. The last condition only leaves
// out the last second that a Duration can hold.
pub proof fn on_time_is_never_missed(plan: Schedule, all: [Reminder], one: Reminder) {
  require all.has(one)
  require every other in all { plan.steps.has(other.step) and other.moved_to is none }
  require one.at() + 1s - 1s == one.at()

  claim still_matters(one, all, one.at())
}

pub fn Reminder.reason_to_miss(self, turn: Turn, all: [Reminder], elapsed: Duration) -> Reason? {
  claim (result is none) == turn_matters(turn, self, all, elapsed)

  // An essential step always gets its first turn, and only a replacement ends its repeats.
  if @step.is_essential and turn is :first { return none }
  for later in @step.replaced_by {
    if all.any(other => other.step.name == later.name and other.at() <= elapsed) {
      return :replaced(later.name)
    }
  }

  if @step.is_essential { return none }
  if @step.stale_after is some(limit) and @at() + limit <= elapsed { :stale } else { none }
}

// Returns when this next has to be taken up, or none if it's running or settled.
pub fn Reminder.due_at(self) -> Duration? {
  match @state {
    :waiting => @at()
    :retrying(at, _) => at
    :running(_) | :done | :done_by_hand | :failed | :missed(_) | :interrupted => none
  }
}

pub fn Reminder.is_due(self, elapsed: Duration) -> Bool { @due_at() is some(at) and at <= elapsed }

pub fn Reminder.is_settled(self) -> Bool { @due_at() is none and @state is not :running(_) }

pub fn Reminder.repeats_asked(self) -> Int { @step.repeat?.times else 0 }

// Whether the step asks for a repeat with this number, counting from 1, and its time has come.
pub spec fn has_fallen(one: Reminder, number: Int, elapsed: Duration) -> Bool {
  one.step.repeat is some(repeat)
    and 1 <= number <= repeat.times
    and elapsed >= one.at() + repeat.gap * number
}

// The step has been given, and the potter hasn't said that it's done, and it isn't being retried.
pub spec fn is_repeating(state: State) -> Bool {
  is_retried = state is :retrying(_, _) or (state is :running(attempt) and attempt > 1)
  state is not :waiting | :missed(_) | :done_by_hand and not is_retried
}

pub spec fn owes_repeat(one: Reminder, elapsed: Duration) -> Bool {
  is_repeating(one.state) and has_fallen(one, one.repeats_used + 1, elapsed)
}

// It's waiting, or is to be tried again, or has a repeat whose time is still ahead.
pub spec fn has_more_to_come(one: Reminder, elapsed: Duration) -> Bool {
  has_repeat_ahead = one.state is not :missed(_) | :done_by_hand
    and one.repeats_used < one.repeats_asked()
    and not has_fallen(one, one.repeats_asked(), elapsed)

  one.state is :waiting or (one.step.is_essential and not has_ended(one.state)) or has_repeat_ahead
}

// Returns when its next repeat comes, or none if it has none to come as things stand.
pub fn Reminder.repeat_at(self) -> Duration? {
  claim (result is not none) == (is_repeating(@state) and @repeats_used < @repeats_asked())

  repeat = try @step.repeat
  if @repeats_used >= repeat.times { return none }
  match @state {
    :running(1) | :done | :failed | :interrupted => @at() + repeat.gap * (@repeats_used + 1)
    :running(_) | :retrying(_, _) => none  // The retries take their place.
    :waiting | :missed(_) | :done_by_hand => none
  }
}

pub fn Reminder.is_repeat_due(self, elapsed: Duration) -> Bool {
  claim result == owes_repeat(self, elapsed)

  @repeat_at() is some(at) and at <= elapsed
}

// Uses up every repeat whose time has come, so that turns which have piled up make one reminder.
pub fn Reminder.use_repeats(edit self, elapsed: Duration) {
  claim @state == old @state

  // None that has fallen is left, and none that's still ahead is lost.
  claim not has_fallen(self, @repeats_used + 1, elapsed)
  claim @repeats_used == old @repeats_used or has_fallen(self, @repeats_used, elapsed)

  repeat = @step.repeat else return
  while @repeats_used < repeat.times and @at() + repeat.gap * (@repeats_used + 1) <= elapsed {
    @repeats_used += 1
  }
}

pub fn Reminder.end_repeats(edit self) { @repeats_used = @repeats_asked() }

// If the reminder is due, marks it as running.
pub fn Reminder.take_up(edit self, elapsed: Duration) {
  claim match old @state {
    :waiting if @at() <= elapsed => @state is :running(1)
    :retrying(at, next) if at <= elapsed => @state == :running(next)
    else => self == old self
  }

  // It stands for the repeats that have fallen by then.
  claim not owes_repeat(self, elapsed) or self == old self

  if not @is_due(elapsed) { return }
  @state = :running(if @state is :retrying(_, next) { next } else { 1 })
  @use_repeats(elapsed)
}

pub fn Reminder.miss(edit self, take reason: Reason) {
  require not @step.is_essential

  @state = :missed(reason)
}

pub fn Reminder.mark_done(edit self, at: Duration) {
  @state = :done_by_hand
  @moved_to = at
}

// Gives it a fresh turn and all of its repeats, whatever has become of it so far.
pub fn Reminder.wait_for(edit self, at: Duration) {
  @state = :waiting
  @moved_to = at
  @repeats_used = 0
}

// An essential command is tried until it works, or until its `last_attempt` if it's given one.
pub fn Reminder.command_ended(
  edit self,
  has_worked: Bool,
  elapsed: Duration,
  last_attempt: Attempt?,
) {
  claim (@state is :done) == has_worked
  claim if not has_worked {
    is_last = last_attempt is some(last) and old @state is :running(attempt) and attempt >= last
    if @step.is_essential and not is_last { @state is :retrying(_, _) } else { @state is :failed }
  }

  // The second and third attempts come 10s after the failure before them, and the rest a minute.
  claim if not has_ended(@state) {
    old @state is :running(attempt)
      and @state is :retrying(at, next)
      and next == attempt + 1
      and at == elapsed + if next is 2 | 3 { 10s } else { 1m }
  }

  // The repeats that fell while it was being retried are dropped, and no others.
  claim if old @state is :running(1) {
    @repeats_used == old @repeats_used
  } else {
    not has_fallen(self, @repeats_used + 1, elapsed)
      and (@repeats_used == old @repeats_used or has_fallen(self, @repeats_used, elapsed))
  }

  :running(attempt) = @state else panic("only a running reminder has a command")
  if attempt > 1 { @use_repeats(elapsed) }  // These fell while it was being retried.
  @state = if has_worked {
    :done
  } else if not @step.is_essential or (last_attempt is some(last) and attempt >= last) {
    :failed
  } else {
    :retrying(elapsed + retry_delay(attempt), attempt + 1)
  }
}

// Just after a laptop wakes, its network or its sound may not be back yet. So the first retries
// come soon.
fn retry_delay(failed: Attempt) -> Duration {
  if failed < 3 { 10s } else { 1m }
}

// Settles a reminder that an earlier run left running, since nobody knows how far its command got.
pub fn Reminder.recover(edit self) {
  // An essential one has the same attempt again, so a restart doesn't bring back the quick retries.
  claim if @step.is_essential and old @state is :running(attempt) {
    @state == if attempt == 1 { :waiting } else { :retrying(@at(), attempt) }
  }

  claim if not @step.is_essential and old @state is :running(_) { @state is :interrupted }
  claim if old @state is not :running(_) { @state == old @state }

  :running(attempt) = @state else return
  @state = if not @step.is_essential {
    :interrupted
  } else if attempt == 1 {
    :waiting
  } else {
    :retrying(@at(), attempt)
  }
}
