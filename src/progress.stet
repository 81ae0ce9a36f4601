// The folder where a firing is saved. The file holds the schedule too, so editing or removing the
// schedule doesn't disturb a firing that has begun.
import bytes
import io
import ./firing { Firing }

pub data InUse {}
pub data Damaged {}

// Keeps other copies of the program out until the result is dropped. The system releases the lock
// however this process ends, so it's never left stale.
pub fn lock(folder: Path) -> io.Lock {
  io.make_private_folders(folder)

  // The wait lets a call of `is_locked` finish.
  io.lock("{folder}/", 1s) catch io.Error { reason: :busy, .. } { fail InUse {} }
}

pub fn is_locked(folder: Path) -> Bool {
  _lock = io.lock("{folder}/", 0s, shared: true) catch io.Error { reason: :busy, .. } {
    return true
  }

  false
}

pub fn load(folder: Path) -> Firing? {
  // Only a missing file counts as no firing, so `start` never replaces one that it couldn't read.
  claim if succeeds and result is none { io.read failed io.Error { reason: :missing, .. } }

  saved = io.read("{folder}/firing") catch io.Error { reason: :missing, .. } { return none }
  some(bytes.try_decode<Firing>(saved) else fail Damaged {})
}

// After a crash or a power cut, the file holds either this firing or the one that was saved before.
pub fn save(folder: Path, firing: Firing) {
  claim if succeeds {
    any io.save(_, contents, durable) returned _ { contents == bytes.encode(firing) and durable }
  }

  io.save("{folder}/firing", bytes.encode(firing))
}

pub fn forget(folder: Path) { io.remove("{folder}/firing") }

// Moves a file that can't be read out of the way, without replacing another, and returns its name.
pub fn set_aside(folder: Path) -> Text {
  var number = 0
  loop {
    number += 1
    name = "firing.unreadable-{number}"
    io.rename_new("{folder}/firing", "{folder}/{name}") catch io.Error { reason: :exists, .. } {
      continue
    }

    return name
  }
}

claim every firing: Firing { bytes.try_decode<Firing>(bytes.encode(firing)) == firing }
