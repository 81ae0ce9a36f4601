// The folder where a firing is saved. The file holds the schedule too, so editing or removing the
// schedule doesn't disturb a firing that has begun.
import bytes
import cores
import crc
import io
import tasks
import ./firing { Firing }

// A file is this mark, a checksum of the rest and the firing's bytes.
const mark: [u8] = "KILN"

pub data InUse {}
pub data Damaged {}

// Keeps other copies of the program out until the result is dropped. The system releases the lock
// however this process ends, so it's never left stale.
pub fn lock(folder: Path) -> io.Lock {
  // A folder that's there isn't synced, since a bad disk mustn't keep its firing from resuming.
  io.make_private_folders(folder, durable: not io.exists(folder))

  // The wait lets a call of `is_locked` finish.
  io.lock("{folder}/", 1s) catch io.Error { reason: :busy, .. } { fail InUse {} }
}

pub fn try_lock(folder: Path) -> io.Lock? {
  io.lock("{folder}/", 0s) catch io.Error { reason: :busy, .. } { return none }
}

pub fn is_locked(folder: Path) -> Bool {
  _lock = io.lock("{folder}/", 0s, shared: true) catch io.Error { reason: :busy, .. } {
    return true
  }

  false
}

pub fn saved_file(folder: Path) -> Path { "{folder}/firing" }

pub fn load(folder: Path) -> Firing? {
  // Only a missing file counts as no firing, so `start` never replaces one that it couldn't read.
  claim if succeeds and result is none { io.read failed io.Error { reason: :missing, .. } }

  saved = io.read(saved_file(folder)) catch io.Error { reason: :missing, .. } { return none }
  some(decode(saved) else fail Damaged {})
}

// After a crash or a power cut, the file holds either this firing or the one that was saved before.
pub fn save(folder: Path, firing: Firing) {
  claim if succeeds {
    any io.save(_, contents, durable) returned _ { contents == encode(firing) and durable }
  }

  io.save(saved_file(folder), encode(firing))
}

// A move that fails mustn't be saved, so it takes two steps. This first one changes nothing. It
// puts the firing on the disk both as it will be and as it was.
pub fn draft_move(folder: Path, id: Int, before: Firing, after: Firing) {
  drop_drafts(folder, id)
  io.stage(saved_file(folder), encode(before), at: old_draft(folder, id))
  io.stage(saved_file(folder), encode(after), at: new_draft(folder, id))
}

// If this fails, the saved firing is as it was. Otherwise it has the move, and the result is none,
// or else says why a power cut might still lose it.
pub fn commit_move(folder: Path, id: Int) -> io.Error? {
  claim if succeeds { io.rename returned _ }
  claim if succeeds and result is none { io.sync_parent returned _ }

  put_in_place(folder, new_draft(folder, id))
  sync(folder) catch e {
    // On a disk that has stalled, another rename would block the program.
    if e.reason is :busy { return e }
    put_in_place(folder, old_draft(folder, id)) catch _ { return e }
    sync(folder) catch _ {}
    fail e
  }

  none
}

// From then on, `commit_move` can neither make the move nor take it back.
pub fn drop_drafts(folder: Path, id: Int) {
  io.remove(new_draft(folder, id), durable: false)
  io.remove(old_draft(folder, id), durable: false)
}

fn new_draft(folder: Path, id: Int) -> Path { "{folder}/firing.move-{id}.new" }
fn old_draft(folder: Path, id: Int) -> Path { "{folder}/firing.move-{id}.old" }

// This has no time limit, since a rename that was given up might still happen.
fn put_in_place(folder: Path, draft: Path) {
  tasks.uncanceled(forever, () => io.rename(draft, saved_file(folder), durable: false))
}

// Makes sure that the firing that's in place would outlast a power cut.
pub fn sync(folder: Path) {
  cores.without_blocking(() => io.sync_parent(saved_file(folder))) catch cores.Interrupted(_) {
    fail io.error(folder, :busy)
  }
}

pub fn forget(folder: Path) { io.remove(saved_file(folder)) }

// Moves a file that can't be read out of the way, without replacing another, and returns its name.
pub fn set_aside(folder: Path) -> Text {
  var number = 0
  loop {
    number += 1
    name = "firing.unreadable-{number}"
    io.rename_new(saved_file(folder), "{folder}/{name}") catch io.Error { reason: :exists, .. } {
      continue
    }

    return name
  }
}

fn encode(firing: Firing) -> List<u8> { seal(bytes.encode(firing)) }

fn decode(saved: [u8]) -> Firing? {
  // Earlier builds saved just the firing's bytes, which never begin with the mark.
  if not saved.starts_with(mark) { return bytes.try_decode<Firing>(saved) }
  bytes.try_decode<Firing>(try unseal(saved))
}

pub fn seal(body: [u8]) -> List<u8> { concat([mark, checksum(body), body]) }

// Returns the body, or none if it has been damaged.
pub fn unseal(saved: [u8]) -> [u8]? {
  rest = try saved.strip_prefix(mark)
  body = try rest.slice(4, rest.size)
  if rest[..4] == checksum(body) { body } else { none }
}

fn checksum(body: [u8]) -> [u8; 4] { crc.crc32(0, body).be_bytes() }

claim every firing: Firing { decode(encode(firing)) == firing }
