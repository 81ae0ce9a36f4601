import system { FakeDisk }
import tasks

with Fs, Disk, FileInfo, FileControl = FakeDisk.new()

test "the lock waits for a status that's looking at it" {
  io.make_folders("state")
  _ = tasks.all(
    () => {
      _looking = io.lock("state/", shared: true)
      _ = tasks.sleep(500ms)
    },
    () => {
      _ = tasks.sleep(100ms)
      _lock = lock("state")
      expect is_locked("state")
    },
  )

  expect not is_locked("state")
}
