// Gets a `done` or a `delay` into the saved firing, or makes sure that it never will be.
import io
import tasks
import ./clocks { Change }
import ./firing { Firing }
import ./machine { RealLaptop }
import ./mailbox { Answer }
import ./move_files
import ./move_save
import ./moves { Move }
import ./progress { StateFolder, save_limit }

// How long the running program has to answer.
const patience = 10s
const answer_interval = 20ms

// How long a sync gets to confirm a move that's in doubt. That's enough for a disk that's only
// slow, since the drafts' four syncs came within `save_limit`.
const confirm_limit = 2s

// Only `unsure` may have changed anything.
pub type NotMoved =
  | no_firing
  | rebooted
  | no_answer
  | interrupted
  | unsaved(reason: Text)
  | unsure(reason: Text)

// The firing with the move in it, and whether anything is giving its reminders.
pub data Moved { firing: Firing, is_stopped: Bool, clock_changes: List<Change> = [] }

pub fn make(folder: StateFolder, edit laptop: RealLaptop, move: Move) -> Moved {
  if progress.load(folder) is none { fail NotMoved.no_firing }
  deliver(folder, edit laptop, move) catch e {
    otherwise: NotMoved = match e {
      io.Error(failure) => :unsaved(failure.unquoted())
      NotMoved(:unsaved(reason)) => :unsaved(reason)
      NotMoved(:no_answer) => if tasks.is_canceled() { :interrupted } else { :no_answer }
      else => fail e
    }

    tasks.uncanceled(forever, () => settle(folder, move, otherwise))
  }
}

// Whichever program holds the lock makes the move, and that may change while this one waits.
fn deliver(folder: StateFolder, edit laptop: RealLaptop, move: Move) -> Moved {
  deadline = Clock.monotonic() + patience
  while Clock.monotonic() < deadline and not tasks.is_canceled() {
    if progress.try_lock(folder) is some(_lock) {
      return tasks.uncanceled(forever, () => move_stopped(folder, edit laptop, move))
    }

    match ask(folder, move, deadline) {
      some(:moved(firing)) => return Moved { firing, is_stopped: is_stopped(folder) }
      some(:wrong(why)) => fail why
      some(:trouble(reason)) => fail NotMoved.unsaved(reason)
      none => {}
    }
  }

  fail NotMoved.no_answer
}

// Returns the running program's answer, if it gives one. The request doesn't outlast this call.
fn ask(folder: StateFolder, move: Move, deadline: MonotonicTime) -> Answer? {
  request = mailbox.send(folder, move)
  answer = wait_for_answer(folder, request, deadline) catch _ { none }
  request.withdraw() catch e {
    if answer is none { fail NotMoved.unsure(e.unquoted()) }
  }

  answer
}

fn wait_for_answer(
  folder: StateFolder,
  request: mailbox.Request,
  deadline: MonotonicTime,
) -> Answer? {
  while tasks.sleep(answer_interval) is :woke {
    is_last_look = Clock.monotonic() >= deadline or not progress.is_locked(folder)
    answer = request.answer()
    if answer is not none or is_last_look { return answer }
  }

  none
}

// If that can't be told, it's safer to have the potter resume.
fn is_stopped(folder: StateFolder) -> Bool {
  not (progress.is_locked(folder) catch _ { false })
}

// The caller holds the lock. What an earlier run left running is left for `resume` to settle.
fn move_stopped(folder: StateFolder, edit laptop: RealLaptop, move: Move) -> Moved {
  saved = progress.load(folder) else fail NotMoved.no_firing
  now = laptop.read_clocks()
  if now.boot != saved.last_reading.boot { fail NotMoved.rebooted }

  var firing = copy saved
  firing.advance(now)
  _ = firing.make_move(move)
  outcome = tasks.limit_waits(
    save_limit,
    () => move_save.save(folder, move.id, saved, firing, :this_program),
  )
  move_files.drop_drafts(folder.opened, move.id) catch _ {}  // They do no harm.

  // `make` passes both failures to `settle`, once the lock is free.
  match outcome {
    :made => {}
    :in_doubt(e) => fail e  // The disk may yet confirm it.
    :not_made(e) => fail e  // A running program may have made it, and died before it answered.
  }

  // The next run compares the clocks with this save, so it couldn't tell of an earlier change.
  changes = clocks.changes_since_last_run(saved.last_reading, now)
  Moved {
    firing,
    is_stopped: true,
    clock_changes: changes.filter(change => change is :clock_set(_)),
  }
}

// Something has gone wrong, and nothing can change the outcome any more. The saved firing says
// whether the move was made all the same.
fn settle(folder: StateFolder, move: Move, take otherwise: NotMoved) -> Moved {
  {
    saved = progress.load(folder) else fail otherwise
    if saved.receipt_for(move.id) is none { fail otherwise }
    tasks.limit_waits(confirm_limit, () => progress.sync(folder))
    Moved { firing: saved, is_stopped: is_stopped(folder) }
  } catch io.Error(e) {
    fail NotMoved.unsure(e.unquoted())
  }
}
