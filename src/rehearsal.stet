// A pretend laptop, whose clocks skip the waits and which sleeps, has its clock set and hears
// from the potter on cue.
import clock
import tasks
import time
import ./clocks { Reading }
import ./firing { Firing }
import ./laptop { Laptop }
import ./mailbox { Answer }
import ./move_save { Outcome }
import ./moves { Ago, Delay, Kind, Move }

// A reminder comes before a move at the same moment. Its command needs this much real time for that
// to be so, since the move may stop it.
const head_start = 200ms

// Something that happens `at` that long into the firing. It's written as AT:LENGTH.
pub data Cue { at: Duration, length: Duration }

pub Cue is Shown, FromText {
  misfit = "must be two lengths of time, as in 1h:30m"

  fn text(self) -> Text { "{@at}:{@length}" }

  fn read(text: Str) -> Cue? {
    (at, length) = text.cut(':')
    cue = Cue { at: try time.parse_duration(at), length: try time.parse_duration(try length) }
    if cue.at >= 0s { cue } else { none }
  }
}

// A move that the potter makes `at` that long into the firing.
pub data MoveCue { at: Duration, step: Text, kind: Kind }

// These are written as AT:STEP or AT:STEP:AGO, and as AT:STEP:TIME.
pub data DoneCue { cue: MoveCue }
pub data DelayCue { cue: MoveCue }

pub DoneCue is Shown, FromText {
  misfit = "must be AT:STEP or AT:STEP:AGO, as in 8h15m:soak or 8h20m:soak:5m"

  fn text(self) -> Text { @cue.written() }

  fn read(text: Str) -> DoneCue? {
    (at, step, ago) = try split_move(text)
    DoneCue { cue: MoveCue { at, step, kind: :done(try Ago.of(ago)) } }
  }
}

pub DelayCue is Shown, FromText {
  misfit = "must be AT:STEP:TIME with a TIME of at least 1s, as in 8h:soak:20m"

  fn text(self) -> Text { @cue.written() }

  fn read(text: Str) -> DelayCue? {
    (at, step, length) = try split_move(text)
    DelayCue { cue: MoveCue { at, step, kind: :delay(try Delay.of(length)) } }
  }
}

fn MoveCue.written(self) -> Text {
  match @kind {
    :done(ago) => "{@at}:{@step}:{ago}"
    :delay(length) => "{@at}:{@step}:{length}"
  }
}

// Reads AT:STEP:LENGTH, where a length that's left out is 0s.
fn split_move(text: Str) -> (Duration, Text, Duration)? {
  (first, rest) = text.cut(':')
  (step, length) = (try rest).cut(':')
  at = try time.parse_duration(first)
  if at < 0s or step.is_empty() { return none }
  (at, step, try time.parse_duration(length else "0s"))
}

pub type PretendLaptop {
  began: Moment,
  sleeps: List<Cue>,  // These are still to come, with the earliest last. So are the next two.
  jumps: List<Cue>,
  moves: List<MoveCue>,
  elapsed: Duration = 0s,
  asleep: Duration = 0s,
  clock_shift: Duration = 0s,
}

pub fn PretendLaptop.new(
  began: Moment,
  sleeps: [Cue],
  jumps: [Cue],
  moves: [MoveCue],
) -> PretendLaptop {
  PretendLaptop {
    began,
    sleeps: sleeps.sorted_by(cue => -cue.at),
    jumps: jumps.sorted_by(cue => -cue.at),
    moves: moves.sorted_by(cue => -cue.at),
  }
}

pub PretendLaptop is Laptop {
  fn read_clocks(edit self) -> Reading {
    Reading {
      boot: "pretend",
      wall: @began + @elapsed + @clock_shift,
      uptime: @elapsed,
      awake: @elapsed - @asleep,
    }
  }

  fn wait(edit self, limit: Duration, has_commands: Bool) {
    length = @cut_at_next_cue(limit)
    @elapsed += if has_commands { really_wait(length) } else { length }
    @play_cues()
  }

  // A rehearsal leaves any real firing alone.
  fn save(self, _firing: Firing) {}

  // One that falls in a sleep, or at its start, is said on waking.
  fn next_move(edit self, has_new_command: Bool) -> Move? {
    if @sleeps.last() is some(sleep) and sleep.at <= @elapsed { return none }
    cue = try @moves.last()
    if cue.at > @elapsed { return none }
    if has_new_command { _ = tasks.sleep(head_start) }
    Move { id: @moves.size, step: cue.step, kind: cue.kind, said_at: @elapsed }
  }

  fn save_move(self, _id: Int, _before: Firing, _after: Firing) -> Outcome { :made }

  fn answer_move(edit self, take _answer: Answer) { _ = @moves.pop() }

  fn has_moves_to_come(self) -> Bool { not @moves.is_empty() }
}

// A real command needs real time. Returns how much of `length` has passed.
fn really_wait(length: Duration) -> Duration {
  start = Clock.monotonic()
  _ = tasks.sleep(length)
  min(clock.since(start), length)
}

fn PretendLaptop.cut_at_next_cue(self, limit: Duration) -> Duration {
  var length = limit
  if @sleeps.last() is some(cue) { length = min(length, cue.at - @elapsed) }
  if @jumps.last() is some(cue) { length = min(length, cue.at - @elapsed) }
  if @moves.last() is some(cue) { length = min(length, max(cue.at - @elapsed, 0s)) }
  length
}

// Sleeps that overlap make one long sleep, and a jump during a sleep is seen on waking.
fn PretendLaptop.play_cues(edit self) {
  while @sleeps.last() is some(cue) and cue.at <= @elapsed {
    wakes_at = max(cue.at + cue.length, @elapsed)
    @asleep += wakes_at - @elapsed
    @elapsed = wakes_at
    _ = @sleeps.pop()
  }

  while @jumps.last() is some(cue) and cue.at <= @elapsed {
    @clock_shift += cue.length
    _ = @jumps.pop()
  }
}
