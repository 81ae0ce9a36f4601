import ./parser
import ./spans
import ./reminder { State }

const glaze = """
  run remind
  step gas-low at 1h
    stale after 2h
    replaced by off, gas-high
  step cones at 90m
    stale after 15m
  step gas-high at 2h
    stale after 30m
  step off at 4h
    essential
    stale after 1m
    replaced by damper
  step damper at 5h
    stale after 1h
  """

fn reading(uptime: Duration, wall: Moment = Moment.epoch()) -> Reading {
  Reading { boot: "a", wall, uptime, awake: 0s }
}

fn begun() -> Firing { Firing.begin(parser.parse(glaze), "/", reading(0s)) }

// Returns the names of the steps whose commands would start.
fn Firing.wake_at(edit self, uptime: Duration) -> Text {
  @advance(reading(uptime))
  var names = List<Text>()
  for index in @take_up_due() {
    if @judge(index, :first) is none { names.push(@reminders[index].step.name) }
  }

  names.join(" ")
}

fn Firing.states(self) -> List<State> { @reminders.map(one => one.state) }

test "a reminder comes at its time, and only once" {
  var firing = begun()
  expect firing.wake_at(1h - 1us) == "" and firing.until_next() == 1us
  expect firing.wake_at(1h) == "gas-low" and firing.until_next() == 30m
  expect firing.wake_at(1h) == ""
}

test "a reminder is stale or replaced from that very moment" {
  for (uptime, expected) in [
    (105m - 1us, "gas-low cones"),
    (105m, "gas-low"),
    (2h - 1us, "gas-low"),
    (2h, "gas-high"),
  ] {
    var firing = begun()
    expect firing.wake_at(uptime) == expected
  }
}

test "a step stays replaced when its replacement was missed too" {
  var firing = begun()
  expect firing.wake_at(170m) == ""
  expect firing.states()
    == [:missed(:replaced("gas-high")), :missed(:stale), :missed(:stale), :waiting, :waiting]
}

test "an essential step comes through years late, though it's stale and replaced" {
  var firing = begun()
  expect firing.wake_at(100_000h) == "off" and not firing.is_over()
  firing.command_ended(3, true, none)
  expect firing.is_over()
}

test "only an essential command is tried again: twice after 10s, and then after each minute" {
  var firing = begun(), now = 5h
  expect firing.wake_at(now) == "off damper"
  firing.command_ended(4, false, none)
  for delay in [10s, 10s] + List.filled(1000, 1m) {
    firing.command_ended(3, false, none)
    now += delay
    expect firing.wake_at(now - 1us) == "" and not firing.is_over()
    expect firing.wake_at(now) == "off"
  }

  firing.command_ended(3, true, none)
  expect firing.states()[3..] == [:done, :failed] and firing.is_over()
}

test "an attempt that a crash interrupts is made again at once, and keeps its place in the count" {
  (failures, delay) = each((0, 10s), (1, 10s), (2, 1m), (7, 1m))
  var firing = begun()
  expect firing.wake_at(5h) == "off damper"
  for _ in 0..failures {
    firing.command_ended(3, false, none)
    expect firing.wake_at(firing.elapsed + 1m) == "off"
  }

  _ = firing.recover()
  expect firing.wake_at(firing.elapsed) == "off"
  firing.command_ended(3, false, none)
  expect firing.until_next() == delay
}

test "after a crash, only an essential command is run again" {
  var firing = begun()
  expect firing.wake_at(5h) == "off damper"
  expect firing.recover() == [4]
  expect firing.wake_at(5h) == "off" and firing.states()[4] == :interrupted
}

test "the wall clock never moves the firing" (ticks: List<(u16, Moment)>) {
  var firing = begun(), uptime = 0s
  for (seconds, wall) in ticks {
    uptime += Duration.from_seconds(seconds)
    firing.advance(reading(uptime, wall))
    expect firing.elapsed == uptime
  }
}

data Gap { seconds: u16, wall: Moment, is_reboot: Bool }

test "once the laptop has rebooted, the potter can always move the firing on, and never before" (
  gaps: List<Gap>,
  extra_seconds: u16,
) {
  var firing = begun(), now = reading(0s)
  for index, gap in gaps {
    length = Duration.from_seconds(gap.seconds)
    now = if gap.is_reboot {
      Reading { ..reading(length, gap.wall), boot: "boot {index}" }
    } else {
      Reading { ..now, wall: gap.wall, uptime: now.uptime + length }
    }

    // Each time, it's saved and loaded again.
    firing.advance(now)
    firing = bytes.try_decode<Firing>(bytes.encode(firing)) else panic("it reads back")
  }

  truth = firing.elapsed + Duration.from_seconds(extra_seconds)
  if gaps.any(gap => gap.is_reboot) {
    firing.advance_by_hand(now, truth)
    expect firing.elapsed == truth
  } else {
    expect firing.advance_by_hand(now, truth) fails :not_rebooted
  }
}

fn Firing.say(edit self, step: Str, kind: Kind) -> Receipt {
  @make_move(Move { id: @receipts.size, step, kind, said_at: @last_reading.uptime })
}

fn Firing.times(self) -> Text { @reminders.map(one => spans.text(one.at())).join(" ") }

test "done skips what's waiting above, and brings the steps below forward" {
  var firing = begun()
  expect firing.wake_at(70m) == "gas-low"
  expect firing.say("gas-high", :done(5m)).skipped == [1]
  expect firing.times() == "1h 1h30m 1h5m 3h5m 4h5m"
  expect firing.states() == [:running(1), :missed(:skipped), :done_by_hand, :waiting, :waiting]
  expect firing.wake_at(185m - 1us) == "" and firing.wake_at(185m) == "off"
}

test "a step that has had its turn comes afresh only if its new time is still ahead" {
  var firing = begun()
  expect firing.wake_at(5h) == "off damper"
  firing.command_ended(3, false, none)
  _ = firing.say("gas-high", :done(2h))
  expect firing.times() == "1h 1h30m 3h 4h 6h"
  expect firing.states()[3..] == [:retrying(5h + 10s, 2), :waiting]

  _ = firing.say("gas-high", :done(2h - 1us))
  expect firing.states()[3..] == [:waiting, :waiting] and firing.until_next() == 1us
}

test "delay counts from a waiting step's own time if that's later, and otherwise from now" {
  var firing = begun()
  _ = firing.say("cones", :delay(10m))
  expect firing.times() == "1h 1h40m 2h10m 4h10m 5h10m"
  firing.advance(reading(2h))
  _ = firing.say("cones", :delay(10m))
  expect firing.times() == "1h 2h10m 2h40m 4h40m 5h40m"

  // A step that was skipped isn't waiting, though its time is still ahead.
  _ = firing.say("gas-high", :done(0s))
  _ = firing.say("cones", :delay(1m))
  expect firing.times() == "1h 2h1m 2h31m 4h31m 5h31m" and firing.wake_at(121m) == "cones"
}

test "delay never brings a waiting step forward, though done may" {
  var firing = begun()
  _ = firing.say("off", :delay(3h))
  _ = firing.say("cones", :delay(10m))
  expect firing.times() == "1h 1h40m 2h10m 7h 8h"
  _ = firing.say("gas-low", :done(0s))
  expect firing.times() == "0s 30m 1h 3h 4h"
}

test "stale and replaced go by the new times" {
  for (uptime, expected) in [(3h - 1us, "gas-low"), (3h, "gas-high")] {
    var firing = begun()
    _ = firing.say("gas-high", :delay(1h))
    expect firing.wake_at(uptime) == expected
  }
}

test "a move that's refused changes nothing" {
  var firing = begun()
  firing.advance(reading(10m))
  before = firing
  expect firing.say("gas", :delay(1h)) fails :no_such_step("gas")
  expect firing.say("cones", :done(10m + 1us)) fails :before_start
  expect firing.say("damper", :done(0s)) fails :skips_essential("off")
  expect firing == before and firing.say("cones", :done(10m)).at == 0s
}

test "an essential step that's being tried goes on being tried when a later one is done" {
  var firing = begun()
  expect firing.wake_at(4h) == "off"
  firing.command_ended(3, false, none)
  _ = firing.say("damper", :done(0s))
  expect firing.wake_at(4h + 10s) == "off"
}

test "a move counts from when it was said, and only once" {
  var firing = begun()
  firing.advance(reading(3h))
  move = Move { id: 7, step: "gas-high", kind: each(Kind.done(0s), :delay(10m)), said_at: 110m }
  receipt = firing.make_move(move)
  expect receipt.at == if move.kind is :done(_) { 110m } else { 130m }
  moved = firing
  expect firing.make_move(move) == receipt and firing == moved
}

test "an essential step that's tried again gets back no repeats that done has ended" {
  source = "run x\nstep off at 0s\nessential\nrepeat 3 times every 1h\nstep vent at 1h\nessential"
  var firing = Firing.begin(parser.parse(source), "/", reading(0s))
  expect firing.wake_at(0s) == "off"
  _ = firing.say("vent", :done(0s))
  if each(true, false) { _ = firing.recover() } else { firing.command_ended(0, false, none) }
  expect firing.wake_at(10s) == "off"
  firing.command_ended(0, true, none)
  expect firing.is_over()
}

test "a move that was said to the last firing doesn't reach the next" {
  var firing = Firing.begin(parser.parse(glaze), "/", reading(1h))
  move = Move { id: 7, step: "cones", kind: :delay(1h), said_at: 1h - 10ms }
  expect firing.make_move(move) fails :before_start
}
