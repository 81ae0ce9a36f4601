// A pretend laptop, whose clocks skip the waits and which sleeps and has its clock set on cue.
import clock
import tasks
import time
import ./clocks { Reading }
import ./firing { Firing }
import ./laptop { Laptop }

// Something that happens `at` that long into the firing. It's written as AT:LENGTH.
pub data Cue { at: Duration, length: Duration }

pub Cue is Shown, FromText {
  misfit = "must be two lengths of time, as in 1h:30m"

  fn text(self) -> Text { "{@at}:{@length}" }

  fn read(text: Str) -> Cue? {
    (at, length) = text.cut(':')
    cue = Cue { at: try time.parse_duration(at), length: try time.parse_duration(try length) }
    if cue.at >= 0s { cue } else { none }
  }
}

pub type PretendLaptop {
  began: Moment,
  sleeps: List<Cue>,  // These are still to come, with the earliest last. So are the jumps.
  jumps: List<Cue>,
  elapsed: Duration = 0s,
  asleep: Duration = 0s,
  clock_shift: Duration = 0s,
}

pub fn PretendLaptop.new(began: Moment, sleeps: [Cue], jumps: [Cue]) -> PretendLaptop {
  PretendLaptop {
    began,
    sleeps: sleeps.sorted_by(cue => -cue.at),
    jumps: jumps.sorted_by(cue => -cue.at),
  }
}

pub PretendLaptop is Laptop {
  fn read_clocks(edit self) -> Reading {
    Reading {
      boot: "pretend",
      wall: @began + @elapsed + @clock_shift,
      uptime: @elapsed,
      awake: @elapsed - @asleep,
    }
  }

  fn wait(edit self, limit: Duration, has_commands: Bool) {
    length = @cut_at_next_cue(limit)
    @elapsed += if has_commands { really_wait(length) } else { length }
    @play_cues()
  }

  // A rehearsal leaves any real firing alone.
  fn save(self, _firing: Firing) {}
}

// A real command needs real time. Returns how much of `length` has passed.
fn really_wait(length: Duration) -> Duration {
  start = Clock.monotonic()
  _ = tasks.sleep(length)
  min(clock.since(start), length)
}

fn PretendLaptop.cut_at_next_cue(self, limit: Duration) -> Duration {
  var length = limit
  if @sleeps.last() is some(cue) { length = min(length, cue.at - @elapsed) }
  if @jumps.last() is some(cue) { length = min(length, cue.at - @elapsed) }
  length
}

// Sleeps that overlap make one long sleep, and a jump during a sleep is seen on waking.
fn PretendLaptop.play_cues(edit self) {
  while @sleeps.last() is some(cue) and cue.at <= @elapsed {
    wakes_at = max(cue.at + cue.length, @elapsed)
    @asleep += wakes_at - @elapsed
    @elapsed = wakes_at
    _ = @sleeps.pop()
  }

  while @jumps.last() is some(cue) and cue.at <= @elapsed {
    @clock_shift += cue.length
    _ = @jumps.pop()
  }
}
