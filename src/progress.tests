import system { FakeDisk }
import tasks
import ./clocks { Reading }
import ./helpers { from_hex }
import ./parser

with Fs, Disk, FileInfo, FileControl = FakeDisk.new()

test "the lock waits for a status that's looking at it" {
  state = open_or_create("state")
  _ = tasks.all(
    () => {
      _looking = io.lock("state/", shared: true)
      _ = tasks.sleep(500ms)
    },
    () => {
      _ = tasks.sleep(100ms)
      _lock = lock(state)
      expect is_locked(state)
    },
  )

  expect not is_locked(state)
}

fn sample() -> Firing {
  now = Reading { boot: "a", wall: Moment.from_seconds(1_800_000_000), uptime: 5h, awake: 4h }
  Firing.begin(parser.parse("step off at 8h\nrun alarm\nessential"), "/studio/", now)
}

test "a saved firing is refused if any bit is flipped, or if it's cut short anywhere" {
  state = open_or_create("state")
  save(state, sample())
  expect load(state) == sample()

  saved = io.read("state/firing")
  for at in 0..saved.size {
    io.save("state/firing", saved[..at])
    expect load(state) fails Damaged {}
    for bit in 0..8 {
      var damaged = copy saved
      damaged[at] ^= u8(1 << bit)
      io.save("state/firing", damaged)
      expect load(state) fails Damaged {}
    }
  }
}

test "a firing that was saved before there were checksums still loads" {
  hex = """
    856c2db36caa8d8dd62df046466972696e67482f73747564696f2f1a107a07a102c74a4bddc072e8
    887e14162cdf30ad42828bebd9edd97af61b80c3c901436f6666436f66661c00209db4066045616c
    61726de001841c004171338acce31bf0794447582430303030303030303030303030303030303030
    30303030303030303030303030303030301ea50bcd736164061b6a964447
    """
  state = open_or_create("state")
  io.save("state/firing", from_hex(hex))
  firing = load(state) else panic("it was saved")
  expect firing.reminders == sample().reminders and not firing.has_rebooted
}
