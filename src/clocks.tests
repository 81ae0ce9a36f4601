const first = Reading { boot: "a", wall: Moment.from_seconds(1_800_000_000), uptime: 5h, awake: 4h }

fn later(running: Duration, asleep: Duration = 0s, shift: Duration = 0s) -> Reading {
  Reading {
    ..first,
    wall: first.wall + running + asleep + shift,
    uptime: first.uptime + running + asleep,
    awake: first.awake + running,
  }
}

fn changes(after: Reading) -> List<Change> { changes_while_running(first, after, 1s) }

test "an ordinary tick has no news, even if the clocks differ a little" {
  expect changes(later(1s)).is_empty()
  expect changes(later(3s, 10ms, -500ms)).is_empty()
}

test "three hours asleep and three hours on the clock look different" {
  expect changes(later(1s, asleep: 3h)) == [:slept(3h)]
  expect passed(first, later(1s, asleep: 3h)) == 3h + 1s
  expect changes(later(1s, shift: 3h)) == [:clock_set(3h)]
  expect passed(first, later(1s, shift: 3h)) == 1s
}

test "a clock that's set back by the length of a sleep doesn't hide it" {
  expect changes(later(1s, 1h, -1h)) == [:slept(1h), :clock_set(-1h)]
  expect passed(first, later(1s, 1h, -1h)) == 1h + 1s
}

test "a frozen program is neither a sleep nor a clock change" {
  expect changes(later(20m)) == [:held_up(20m)]
}

test "a restart goes by the uptime, even if the clock was set meanwhile" {
  expect changes_since_last_run(first, later(1m, 1h, -9h)) == [:not_running(61m), :clock_set(-9h)]
}

test "a reboot goes by the wall clock, and never counts less than the new uptime" {
  rebooted = Reading { boot: "b", wall: first.wall + 7h, uptime: 6h, awake: 6h }
  expect changes_since_last_run(first, rebooted) == [:rebooted(7h)]
  expect changes_since_last_run(first, Reading { ..rebooted, wall: Moment.epoch() })
    == [:rebooted_with_wrong_clock(6h)]
}

test "an uptime that seems to go backward isn't taken for a reboot" {
  expect changes_since_last_run(first, Reading { ..first, uptime: first.uptime - 10ms })
    == [:not_running(0s)]
}
