// Works out from two readings of the clocks how much time has passed, and what happened in it.
//
//                wall    uptime   awake
//   running      moves   moves    moves
//   asleep       moves   moves    pauses
//   clock set    jumps   -        -

// The clocks can't be read at the same instant, so a smaller difference than this isn't reported.
// It only decides what's said. All of the time is counted either way.
const noticeable = 2s

// A busy laptop can keep the program waiting for a while, which isn't worth a message.
const long_delay = 10s

pub type Uptime = Duration where it >= 0s

pub data Reading {
  boot: Text,  // This is different after each reboot.
  wall: Moment,
  uptime: Uptime,
  awake: Duration,
}

pub type Change =
  | slept(Duration)
  | held_up(Duration)  // The laptop was awake but the program was frozen, as by Ctrl-Z.
  | clock_set(by: Duration)
  | not_running(Duration)
  | rebooted(estimate: Duration)
  | rebooted_with_wrong_clock(at_least: Duration)

// Returns the time that the kiln has burned between two readings.
pub fn passed(before: Reading, after: Reading) -> Duration {
  claim result >= 0s

  // Short of a reboot it's the uptime's count, whatever the other clocks say.
  claim if before.boot == after.boot { result == max(after.uptime - before.uptime, 0s) }

  // After a reboot it's never less than the time since that boot, or than the wall clock gained,
  // and it's one of the two.
  claim if before.boot != after.boot { result >= after.uptime }
  claim if before.boot != after.boot { result == max(after.wall - before.wall, after.uptime) }

  if before.boot == after.boot {
    max(after.uptime - before.uptime, 0s)  // An uptime that was estimated may be a little ahead.
  } else {
    max(after.wall - before.wall, after.uptime)
  }
}

// Compares two readings from one run of the program, which meant to wait for up to `planned_wait`.
pub fn changes_while_running(
  before: Reading,
  after: Reading,
  planned_wait: Duration,
) -> List<Change> {
  awake = after.awake - before.awake
  var changes = List<Change>()
  if time_asleep(before, after) is some(length) { changes.push(:slept(length)) }
  if awake - planned_wait >= long_delay { changes.push(:held_up(awake)) }
  if clock_shift(before, after) is some(shift) { changes.push(:clock_set(shift)) }
  changes
}

// Compares the last reading that one run saved with the first reading of the next run.
pub fn changes_since_last_run(before: Reading, after: Reading) -> List<Change> {
  // First it says how long the program was away, which is the time that the firing counts.
  claim result.first()
      is some(:not_running(away) | :rebooted(away) | :rebooted_with_wrong_clock(away))
    and away == passed(before, after)
  claim (result[0] is :not_running(_)) == (before.boot == after.boot)

  length = passed(before, after)
  if before.boot != after.boot {
    is_clock_behind = after.wall - before.wall < length
    return [if is_clock_behind { :rebooted_with_wrong_clock(length) } else { :rebooted(length) }]
  }

  var changes: List<Change> = [:not_running(length)]
  if clock_shift(before, after) is some(shift) { changes.push(:clock_set(shift)) }
  changes
}

fn time_asleep(before: Reading, after: Reading) -> Duration? {
  length = (after.uptime - before.uptime) - (after.awake - before.awake)
  if length >= noticeable { length } else { none }
}

fn clock_shift(before: Reading, after: Reading) -> Duration? {
  shift = (after.wall - before.wall) - (after.uptime - before.uptime)
  if shift.abs() >= noticeable { shift } else { none }
}

// Whatever mix of running, sleeping and setting the clock comes between two readings, the sleep and
// the change are each found at their true size, and the time that passed leaves out the change.
pub proof fn sleep_and_clock_change_are_told_apart(
  before: Reading,
  after: Reading,
  running: Duration,
  asleep: Duration,
  shift: Duration,
  planned_wait: Duration,
  reported: Duration,
) {
  require running >= 0s and asleep >= 0s and after.boot == before.boot
  require after.awake.micros() == before.awake.micros() + running.micros()
  require after.uptime.micros() == before.uptime.micros() + running.micros() + asleep.micros()
  require after.wall.micros()
    == before.wall.micros() + running.micros() + asleep.micros() + shift.micros()

  claim passed(before, after) == running + asleep
  claim changes_while_running(before, after, planned_wait).has(:slept(reported))
    == (reported == asleep and asleep >= 2s)
  claim changes_while_running(before, after, planned_wait).has(:clock_set(reported))
    == (reported == shift and (shift >= 2s or shift <= -2s))
  claim changes_while_running(before, after, planned_wait).has(:held_up(reported))
    == (reported == running and running - planned_wait >= 10s)
}

// The same goes for the time between two runs, short of a reboot. There a sleep is just part of the
// time away.
pub proof fn restart_and_clock_change_are_told_apart(
  before: Reading,
  after: Reading,
  away: Duration,
  shift: Duration,
) {
  require away >= 0s and after.boot == before.boot
  require after.uptime.micros() == before.uptime.micros() + away.micros()
  require after.wall.micros() == before.wall.micros() + away.micros() + shift.micros()

  claim changes_since_last_run(before, after)
    == if shift >= 2s or shift <= -2s {
      [:not_running(away), :clock_set(shift)]
    } else {
      [:not_running(away)]
    }
}

// `unseen` is the time from the last save to the new boot, including all the time that the laptop
// was off. No uptime covers it.
pub proof fn time_switched_off_counts(
  before: Reading,
  after: Reading,
  unseen: Duration,
  shift: Duration,
) {
  require unseen >= 0s and after.boot != before.boot
  require after.wall.micros()
    == before.wall.micros() + unseen.micros() + after.uptime.micros() + shift.micros()

  // If the clock was left alone, all of the time is counted and reported.
  claim if shift == 0s {
    passed(before, after) == unseen + after.uptime
      and changes_since_last_run(before, after) == [:rebooted(unseen + after.uptime)]
  }

  // If it was set, the count is out by no more than that.
  claim (passed(before, after).micros() - unseen.micros() - after.uptime.micros()).abs()
    <= shift.micros().abs()

  // The clock is called wrong exactly when it went back so far that the uptime shows it.
  claim changes_since_last_run(before, after).has(:rebooted_with_wrong_clock(after.uptime))
    == (shift < -unseen)
}
