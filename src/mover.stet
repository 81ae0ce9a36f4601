// Gets a `done` or a `delay` into the saved firing, or makes sure that it never will be.
import io
import tasks
import ./clocks { Change }
import ./firing { Firing }
import ./machine { RealLaptop }
import ./moves { Move }
import ./progress

// Only `unsure` may have changed anything.
pub type NotMoved = no_firing | rebooted | unsaved(reason: Text) | unsure(reason: Text)

// The firing with the move in it, and whether anything is giving its reminders.
pub data Moved { firing: Firing, is_stopped: Bool, clock_changes: List<Change> = [] }

pub fn make(folder: Path, edit laptop: RealLaptop, move: Move) -> Moved {
  if progress.load(folder) is none { fail NotMoved.no_firing }
  deliver(folder, edit laptop, move) catch io.Error(e) {
    tasks.uncanceled(forever, () => settle(folder, move, :unsaved(e.unquoted())))
  }
}

fn deliver(folder: Path, edit laptop: RealLaptop, move: Move) -> Moved {
  _lock = progress.lock(folder)
  tasks.uncanceled(forever, () => move_stopped(folder, edit laptop, move))
}

// The caller holds the lock. What an earlier run left running is left for `resume` to settle.
fn move_stopped(folder: Path, edit laptop: RealLaptop, move: Move) -> Moved {
  saved = progress.load(folder) else fail NotMoved.no_firing
  now = laptop.read_clocks()
  if now.boot != saved.last_reading.boot { fail NotMoved.rebooted }

  var firing = copy saved
  firing.advance(now)
  _ = firing.make_move(move)
  save(folder, move.id, saved, firing)

  // The next run compares the clocks with this save, so it couldn't tell of an earlier change.
  changes = clocks.changes_since_last_run(saved.last_reading, now)
  Moved {
    firing,
    is_stopped: true,
    clock_changes: changes.filter(change => change is :clock_set(_)),
  }
}

fn save(folder: Path, id: Int, before: Firing, after: Firing) {
  outcome = {
    progress.draft_move(folder, id, before, after)
    progress.commit_move(folder, id)
  } catch e {
    some(e)
  }

  progress.drop_drafts(folder, id) catch _ {}  // They do no harm.
  if outcome is some(trouble) { fail trouble }
}

// Something has gone wrong, and nothing can change the outcome any more. The saved firing says
// whether the move was made all the same.
fn settle(folder: Path, move: Move, take otherwise: NotMoved) -> Moved {
  {
    saved = progress.load(folder) else fail otherwise
    if saved.receipt_for(move.id) is none { fail otherwise }
    progress.sync(folder)
    Moved { firing: saved, is_stopped: not progress.is_locked(folder) }
  } catch io.Error(e) {
    fail NotMoved.unsure(e.unquoted())
  }
}
