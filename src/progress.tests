import system { FakeDisk }
import tasks
import ./clocks { Reading }
import ./parser

with Fs, Disk, FileInfo, FileControl = FakeDisk.new()

test "the lock waits for a status that's looking at it" {
  io.make_folders("state")
  _ = tasks.all(
    () => {
      _looking = io.lock("state/", shared: true)
      _ = tasks.sleep(500ms)
    },
    () => {
      _ = tasks.sleep(100ms)
      _lock = lock("state")
      expect is_locked("state")
    },
  )

  expect not is_locked("state")
}

fn sample() -> Firing {
  now = Reading { boot: "a", wall: Moment.from_seconds(1_800_000_000), uptime: 5h, awake: 4h }
  Firing.begin(parser.parse("step off at 8h\nrun alarm\nessential"), "/studio/", now)
}

test "a saved firing is refused if any bit is flipped, or if it's cut short anywhere" {
  io.make_folders("state")
  save("state", sample())
  expect load("state") == sample()

  saved = io.read("state/firing")
  for at in 0..saved.size {
    io.save("state/firing", saved[..at])
    expect load("state") fails Damaged {}
    for bit in 0..8 {
      var damaged = copy saved
      damaged[at] ^= u8(1 << bit)
      io.save("state/firing", damaged)
      expect load("state") fails Damaged {}
    }
  }
}
