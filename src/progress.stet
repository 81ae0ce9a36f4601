// The folder where a firing is saved. The file holds the schedule too, so editing or removing the
// schedule doesn't disturb a firing that has begun.
import bytes
import cores
import crc
import io
import system { FsError }
import tasks
import ./firing { Firing }
import ./move_files

// A file is this mark, a checksum of the rest and the firing's bytes.
const mark: [u8] = "KILN"

pub const saved_file = "firing"

// A save on a disk that has stalled is given up after this long.
pub const save_limit = 5s

pub data InUse {}
pub data Damaged {}

// A command opens this once and keeps to it, even if another folder takes its `path`. So the folder
// that it saves in is the one that it locked and read.
pub type StateFolder { path: Path, pub readonly opened: io.Folder }

// These return none if there's no such folder.
pub fn open_to_read(path: Path) -> StateFolder? {
  opened = io.Folder.open_to_read(path) catch io.Error { reason: :missing, .. } { return none }
  StateFolder { path, opened }
}

pub fn open_to_edit(path: Path) -> StateFolder? {
  opened = io.Folder.open_to_edit(path) catch io.Error { reason: :missing, .. } { return none }
  StateFolder { path, opened }
}

pub fn open_or_create(path: Path) -> StateFolder {
  // A folder that's there isn't synced, since a bad disk mustn't keep its firing from resuming.
  io.make_private_folders(path, durable: not io.exists(path))
  StateFolder { path, opened: io.Folder.open_to_edit(path) }
}

// For a command that begins, continues or forgets a firing. The folder is its own until the lock is
// dropped. With `syncs_first`, a disk that fails or stalls does so before anyone is kept out.
pub fn open_and_lock(path: Path, syncs_first: Bool = false) -> (StateFolder, io.Lock) {
  folder = open_or_create(path)
  if syncs_first { io.sync_parent(path) }
  held = lock(folder)
  (folder, held)
}

pub fn StateFolder.error(self, reason: FsError) -> io.Error { io.error(@path, reason) }

// A call on a disk that has hung would block the whole program, whatever its time limit. This runs
// `work` so that it holds up only this task, and fails with `:busy` if it has to be given up.
pub inline fn StateFolder.without_blocking(self, work: concurrent fn() fails io.Error) {
  cores.without_blocking(work) catch cores.Interrupted(_) { fail @error(:busy) }
}

// Once the folder has left its place, a restart wouldn't find what's saved in it.
pub fn check_in_place(folder: StateFolder) {
  there = io.stat(folder.path) else fail folder.error(:missing)
  is_ours = folder.opened.stat() is some(ours) and ours.is_same_file(there)
  if not is_ours { fail folder.error(:changed) }
}

// Keeps other copies of the program out until the result is dropped. The system releases the lock
// however this process ends, so it's never left stale.
fn lock(folder: StateFolder) -> io.Lock {
  // The wait lets a call of `is_locked` finish. If there are drafts, the lock may only be held to
  // move a stopped firing, so it lets that save finish too.
  loop {
    drafts = move_files.list_drafts(folder.opened)
    wait = if drafts.is_empty() { 1s } else { save_limit + 1s }
    if try_lock(folder, wait) is some(held) { return held }
    if move_files.list_drafts(folder.opened) == drafts { fail InUse {} }
  }
}

pub fn try_lock(folder: StateFolder, wait: Duration = 0s) -> io.Lock? {
  folder.opened.lock(wait) catch io.Error { reason: :busy, .. } { return none }
}

pub fn is_locked(folder: StateFolder) -> Bool {
  _lock = folder.opened.lock(0s, shared: true) catch io.Error { reason: :busy, .. } { return true }

  false
}

pub fn load(folder: StateFolder) -> Firing? {
  // Only a missing file counts as no firing, so `start` never replaces one that it couldn't read.
  claim if succeeds and result is none { io.Folder.read failed io.Error { reason: :missing, .. } }

  saved = folder.opened.read(saved_file) catch io.Error { reason: :missing, .. } { return none }
  some(decode(saved) else fail Damaged {})
}

// After a crash or a power cut, the file holds either this firing or the one that was saved before.
pub fn save(folder: StateFolder, firing: Firing) {
  claim if succeeds {
    any io.Folder.save(_, _, contents, _, durable) returned _ {
      contents == encode(firing) and durable
    }
  }

  check_in_place(folder)
  folder.opened.save(saved_file, encode(firing))
}

// Saves a new firing, and its folder's name. If it gives up at `limit`, nothing has changed.
pub fn save_first(folder: StateFolder, firing: Firing, limit: Duration) {
  // This needs to tell a save that was given up from one that failed, so it doesn't use the
  // folder's `without_blocking`.
  tasks.limit_waits(limit, () => cores.without_blocking(() => {
    io.sync_parent(folder.path)
    save(folder, firing)
  })) catch cores.Interrupted(_) {
    // With only the last sync left, it has already taken the old firing's place.
    if as_cleanup(() => load(folder)) == firing { return }
    fail folder.error(if tasks.is_canceled() { :canceled } else { :busy })
  }
}

// Makes sure that the firing that's in place would outlast a power cut.
pub fn sync(folder: StateFolder) { folder.without_blocking(() => folder.opened.sync()) }

pub fn forget(folder: StateFolder) { folder.opened.remove(saved_file) }

// Moves a file that can't be read out of the way, without replacing another, and returns its name.
pub fn set_aside(folder: StateFolder) -> Text {
  var number = 0
  loop {
    number += 1
    name = "firing.unreadable-{number}"
    folder.opened.rename_new(saved_file, name) catch io.Error { reason: :exists, .. } { continue }

    return name
  }
}

pub fn encode(firing: Firing) -> List<u8> { seal(bytes.encode(firing)) }

fn decode(saved: [u8]) -> Firing? {
  // Earlier builds saved just the firing's bytes, which never begin with the mark.
  if not saved.starts_with(mark) { return bytes.try_decode<Firing>(saved) }
  bytes.try_decode<Firing>(try unseal(saved))
}

pub fn seal(body: [u8]) -> List<u8> { concat([mark, checksum(body), body]) }

// Returns the body, or none if it has been damaged.
pub fn unseal(saved: [u8]) -> [u8]? {
  rest = try saved.strip_prefix(mark)
  body = try rest.slice(4, rest.size)
  if rest[..4] == checksum(body) { body } else { none }
}

fn checksum(body: [u8]) -> [u8; 4] { crc.crc32(0, body).be_bytes() }

claim every firing: Firing { decode(encode(firing)) == firing }
