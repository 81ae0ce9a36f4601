// Runs the reminders' commands. They run side by side, so the firing never waits for one.
import children { Children }
import exec
import net { ConnId }
import ./reminder { Reminder, Turn }
import ./schedule { Step }

// How long a command has between SIGTERM and SIGKILL.
const grace = 500ms

// A command is told to stop this long before the next step, so that it's gone by then.
const clearance = 1s

// A reminder that comes just before the next one still needs time to be seen or heard.
const shortest_turn = 2s

// Runs the command "$2" in the folder "$1". If that folder has gone, the shell says so and runs the
// command anyway, since most of them don't need it.
const launcher = `cd -- "$1"; exec /bin/sh -c "$2"`

pub type Commands {
  running: Children<Key>,
  output: ConnId,
  errors: ConnId,
  slots: Map<Key, Slot> = Map(),  // This leaves out the commands that a move has stopped.
  started: Int = 0,
}

// A reminder may repeat or come afresh before its last command has gone, so each has a number.
data Key { index: Int, number: Int, turn: Turn }

// When a command began, and when an ordinary one has to stop, as times in the firing.
data Slot { began: Duration, deadline: Duration? }

// `trouble` completes the sentence "Its command ...", and is none if the command worked.
pub data Ended { index: Int, turn: Turn, trouble: Text? }

pub fn Commands.new(output: ConnId, errors: ConnId) -> Commands {
  Commands { running: Children<Key>.new(0), output, errors }
}

// Returns how long a step's command may run, when the next step is due in `until_next_step`.
pub fn time_allowed(step: Step, until_next_step: Duration) -> Duration {
  claim result <= step.timeout
  claim result >= min(step.timeout, 2s)
  claim if step.is_essential { result == step.timeout }
  claim if not step.is_essential and until_next_step >= 3s { result + grace < until_next_step }
  claim if not step.is_essential { result == min(step.timeout, max(until_next_step - 1s, 2s)) }

  if step.is_essential { return step.timeout }
  min(step.timeout, max(until_next_step - clearance, shortest_turn))
}

pub fn Commands.start(
  edit self,
  index: Int,
  one: Reminder,
  folder: Str,
  elapsed: Duration,
  until_next_step: Duration,
  turn: Turn,
) {
  // No command is left to run without its time limit.
  claim before Children<Key>.add(_, key, _, limit, stop) {
    key.index == index and limit == time_allowed(one.step, until_next_step) and stop.grace == grace
  }

  // No command shares a stream with this program, where it could be blocked or killed.
  claim before exec.start(_, given) {
    given.input is not :inherit and given.output is not :inherit and given.error is not :inherit
  }

  step = one.step
  options = exec.Start {
    output: :conn(@output),
    error: :conn(@errors),
    // Stopping a command stops all that it started. One that exits may leave a sound playing.
    group: :tree_until_exit,
    env: [
      exec.Variable { name: "KILN_STEP", value: step.name },
      exec.Variable { name: "KILN_MESSAGE", value: step.message },
      exec.Variable { name: "KILN_LATE_SECONDS", value: "{(elapsed - one.at()).seconds()}" },
    ],
  }

  command = exec.any_program("/bin/sh", ["-c", launcher, "kiln", folder, step.command])
  allowed = time_allowed(step, until_next_step)
  @started += 1
  key = Key { index, number: @started, turn }
  if not @running.add(key, exec.start(command, options), allowed, exec.StopOptions { grace }) {
    panic("each command has a number of its own")
  }

  deadline: Duration? = if step.is_essential { none } else { elapsed + allowed }
  @slots[key] = Slot { began: elapsed, deadline }
}

// After a move, stops each command whose step is done or comes afresh, and never reports its end.
// An ordinary one that has time left makes room for the next step at its new time.
pub fn Commands.follow_move(
  edit self,
  reminders: [Reminder],
  elapsed: Duration,
  until_next_step: Duration,
) {
  for key, edit slot in @slots {
    one = reminders[key.index]
    if is_overtaken(one) {
      @running.stop(key)
    } else if slot.deadline is some(planned) and planned > elapsed {
      deadline = slot.began + time_allowed(one.step, elapsed - slot.began + until_next_step)
      slot.deadline = deadline
      @running.set_time_limit(key, max(deadline - elapsed, 0s))
    }
  }

  @slots.retain((key, _) => not is_overtaken(reminders[key.index]))
}

// While a step has a command, only a move can put it in one of these states.
fn is_overtaken(one: Reminder) -> Bool { one.state is :waiting | :done_by_hand }

// A time limit pauses while the laptop sleeps. This counts the sleep against ordinary commands, so
// that one from hours ago doesn't carry on beside the new ones. An essential one keeps its time.
pub fn Commands.count_sleep(edit self, elapsed: Duration) {
  for key, slot in @slots {
    if slot.deadline is some(deadline) { @running.set_time_limit(key, max(deadline - elapsed, 0s)) }
  }
}

pub fn Commands.has_one_from(self, elapsed: Duration) -> Bool {
  @slots.any((_, slot) => slot.began == elapsed)
}

pub fn Commands.has_repeat(self) -> Bool { @slots.any((key, _) => key.turn is :repeat) }

pub fn Commands.is_empty(self) -> Bool { @running.is_empty() }

// Waits until a command ends or the task is canceled.
pub fn Commands.wait(edit self) { @running.wait() }

pub fn Commands.next_ended(edit self) -> Ended? {
  while @running.next() is some(event) {
    if event is :exited(key, result) and @slots.swap_remove(key) is not none {
      return Ended { index: key.index, turn: key.turn, trouble: trouble(result.status) }
    }
  }

  none
}

pub fn Commands.stop_all(edit self) { @running.stop_all() }

fn trouble(status: exec.ExitStatus) -> Text? {
  // Anything else has to count as a failure, or an essential command wouldn't be tried again.
  claim (result is none) == (status is :exited(0))

  match status {
    :exited(0) => none
    :exited(code) => "exited with code {code}"
    :killed(signal) => "was killed by signal {signal}"
    :timed_out => "ran out of time, and was stopped"
    :needs_terminal | :too_large | :canceled => "was stopped"
    :not_runnable => "couldn't be started"
    :failed(reason) => "couldn't be started: {reason}"
  }
}
