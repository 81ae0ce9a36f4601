import ./parser
import ./reminder { State }

const glaze = """
  run remind
  step gas-low at 1h
    stale after 2h
    replaced by off, gas-high
  step cones at 90m
    stale after 15m
  step gas-high at 2h
    stale after 30m
  step off at 4h
    essential
    stale after 1m
    replaced by damper
  step damper at 5h
    stale after 1h
  """

fn reading(uptime: Duration, wall: Moment = Moment.epoch()) -> Reading {
  Reading { boot: "a", wall, uptime, awake: 0s }
}

fn begun() -> Firing { Firing.begin(parser.parse(glaze), "/", reading(0s)) }

// Returns the names of the steps whose commands would start.
fn Firing.wake_at(edit self, uptime: Duration) -> Text {
  @advance(reading(uptime))
  var names = List<Text>()
  for index in @take_up_due() {
    if @judge(index) { names.push(@reminders[index].step.name) }
  }

  names.join(" ")
}

fn Firing.states(self) -> List<State> { @reminders.map(one => one.state) }

test "a reminder comes at its time, and only once" {
  var firing = begun()
  expect firing.wake_at(1h - 1us) == "" and firing.until_next() == 1us
  expect firing.wake_at(1h) == "gas-low" and firing.until_next() == 30m
  expect firing.wake_at(1h) == ""
}

test "a reminder is stale or replaced from that very moment" {
  for (uptime, expected) in [
    (105m - 1us, "gas-low cones"),
    (105m, "gas-low"),
    (2h - 1us, "gas-low"),
    (2h, "gas-high"),
  ] {
    var firing = begun()
    expect firing.wake_at(uptime) == expected
  }
}

test "a step stays replaced when its replacement was missed too" {
  var firing = begun()
  expect firing.wake_at(170m) == ""
  expect firing.states()
    == [:missed(:replaced("gas-high")), :missed(:stale), :missed(:stale), :waiting, :waiting]
}

test "an essential step comes through years late, though it's stale and replaced" {
  var firing = begun()
  expect firing.wake_at(100_000h) == "off" and not firing.is_over()
  firing.command_ended(3, true, none)
  expect firing.is_over()
}

test "only an essential command is tried again: twice after 10s, and then after each minute" {
  var firing = begun(), now = 5h
  expect firing.wake_at(now) == "off damper"
  firing.command_ended(4, false, none)
  for delay in [10s, 10s] + List.filled(1000, 1m) {
    firing.command_ended(3, false, none)
    now += delay
    expect firing.wake_at(now - 1us) == "" and not firing.is_over()
    expect firing.wake_at(now) == "off"
  }

  firing.command_ended(3, true, none)
  expect firing.states()[3..] == [:done, :failed] and firing.is_over()
}

test "an attempt that a crash interrupts is made again at once, and keeps its place in the count" {
  (failures, delay) = each((0, 10s), (1, 10s), (2, 1m), (7, 1m))
  var firing = begun()
  expect firing.wake_at(5h) == "off damper"
  for _ in 0..failures {
    firing.command_ended(3, false, none)
    expect firing.wake_at(firing.elapsed + 1m) == "off"
  }

  _ = firing.recover()
  expect firing.wake_at(firing.elapsed) == "off"
  firing.command_ended(3, false, none)
  expect firing.until_next() == delay
}

test "after a crash, only an essential command is run again" {
  var firing = begun()
  expect firing.wake_at(5h) == "off damper"
  expect firing.recover() == [4]
  expect firing.wake_at(5h) == "off" and firing.states()[4] == :interrupted
}

test "the wall clock never moves the firing" (ticks: List<(u16, Moment)>) {
  var firing = begun(), uptime = 0s
  for (seconds, wall) in ticks {
    uptime += Duration.from_seconds(seconds)
    firing.advance(reading(uptime, wall))
    expect firing.elapsed == uptime
  }
}

data Gap { seconds: u16, wall: Moment, is_reboot: Bool }

test "once the laptop has rebooted, the potter can always move the firing on, and never before" (
  gaps: List<Gap>,
  extra_seconds: u16,
) {
  var firing = begun(), now = reading(0s)
  for index, gap in gaps {
    length = Duration.from_seconds(gap.seconds)
    now = if gap.is_reboot {
      Reading { ..reading(length, gap.wall), boot: "boot {index}" }
    } else {
      Reading { ..now, wall: gap.wall, uptime: now.uptime + length }
    }

    // Each time, it's saved and loaded again.
    firing.advance(now)
    firing = bytes.try_decode<Firing>(bytes.encode(firing)) else panic("it reads back")
  }

  truth = firing.elapsed + Duration.from_seconds(extra_seconds)
  if gaps.any(gap => gap.is_reboot) {
    firing.advance_by_hand(now, truth)
    expect firing.elapsed == truth
  } else {
    expect firing.advance_by_hand(now, truth) fails :not_rebooted
  }
}
