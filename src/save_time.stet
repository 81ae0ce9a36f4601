// How long each of a running firing's saves may take. Nothing else is done during one, so most give
// way to a reminder that falls due.
import ./firing { Firing }
import ./progress { save_limit }

pub type Purpose =
  | round    // It records the steps, retries or repeats that are about to be given.
  | move     // It records a `done` or a `delay`.
  | routine  // It records the clocks, or the end of a command.
  | ending   // It's the last before the program ends.

pub type SaveTime =
  | full
  | gives_way(after: Duration)  // If this runs out, the disk may be fine.

pub fn allowed(purpose: Purpose, firing: Firing) -> SaveTime {
  until_reminder = match purpose {
    :round => {
      // A step that's due is part of the round, and waits for its save. Any other round gives way
      // to the next step. A restart makes a retry again anyway, and a repeat is saved with that
      // step.
      until_step = firing.until_next_step()
      if until_step == 0s { forever } else { until_step }
    }
    :move | :routine => firing.until_next()
    :ending => forever
  }

  if until_reminder < save_limit { :gives_way(until_reminder) } else { :full }
}

pub fn SaveTime.limit(self) -> Duration {
  match self {
    :full => save_limit
    :gives_way(after) => after
  }
}
