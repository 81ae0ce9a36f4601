// The folder where a firing is saved. The file holds the schedule too, so editing or removing the
// schedule doesn't disturb a firing that has begun.
import bytes
import crc
import io
import ./firing { Firing }

// A file is this mark, a checksum of the rest and the firing's bytes.
const mark: [u8] = "KILN"

pub data InUse {}
pub data Damaged {}

// Keeps other copies of the program out until the result is dropped. The system releases the lock
// however this process ends, so it's never left stale.
pub fn lock(folder: Path) -> io.Lock {
  io.make_private_folders(folder)

  // The wait lets a call of `is_locked` finish.
  io.lock("{folder}/", 1s) catch io.Error { reason: :busy, .. } { fail InUse {} }
}

pub fn is_locked(folder: Path) -> Bool {
  _lock = io.lock("{folder}/", 0s, shared: true) catch io.Error { reason: :busy, .. } {
    return true
  }

  false
}

pub fn load(folder: Path) -> Firing? {
  // Only a missing file counts as no firing, so `start` never replaces one that it couldn't read.
  claim if succeeds and result is none { io.read failed io.Error { reason: :missing, .. } }

  saved = io.read("{folder}/firing") catch io.Error { reason: :missing, .. } { return none }
  some(decode(saved) else fail Damaged {})
}

// After a crash or a power cut, the file holds either this firing or the one that was saved before.
pub fn save(folder: Path, firing: Firing) {
  claim if succeeds {
    any io.save(_, contents, durable) returned _ { contents == encode(firing) and durable }
  }

  io.save("{folder}/firing", encode(firing))
}

pub fn forget(folder: Path) { io.remove("{folder}/firing") }

// Moves a file that can't be read out of the way, without replacing another, and returns its name.
pub fn set_aside(folder: Path) -> Text {
  var number = 0
  loop {
    number += 1
    name = "firing.unreadable-{number}"
    io.rename_new("{folder}/firing", "{folder}/{name}") catch io.Error { reason: :exists, .. } {
      continue
    }

    return name
  }
}

fn encode(firing: Firing) -> List<u8> {
  body = bytes.encode(firing)
  concat([mark, checksum(body), body])
}

fn decode(saved: [u8]) -> Firing? {
  // Earlier builds saved just the firing's bytes, which never begin with the mark.
  rest = saved.strip_prefix(mark) else return bytes.try_decode<Firing>(saved)
  body = try rest.slice(4, rest.size)
  if rest[..4] == checksum(body) { bytes.try_decode<Firing>(body) } else { none }
}

fn checksum(body: [u8]) -> [u8; 4] { crc.crc32(0, body).be_bytes() }

claim every firing: Firing { decode(encode(firing)) == firing }
