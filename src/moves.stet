// What the potter can say to move a firing's timetable.
import bytes { Bytes }
import ./clocks { Uptime }

pub type Ago = Duration where it >= 0s
pub type Delay = Duration where it >= 1s, "has to be at least 1s"
pub type Kind = done(Ago) | delay(Delay)

// One `done` or `delay`. It counts from `said_at`, however long it takes to reach the firing.
pub data Move { id: Int, step: Text, kind: Kind, said_at: Uptime }

pub Move is Bytes

// What a move did. `index` and `skipped` are positions of reminders, and `at` is the step's new
// time.
pub data Receipt { id: Int, kind: Kind, index: Int, at: Duration, skipped: List<Int> }

pub type WrongMove = no_such_step(Text) | before_start | skips_essential(Text)
