// Saves a move, whether the firing is running or stopped.
//
// An ordinary save that fails may still have replaced the file, but a move that's refused must
// change nothing. So this first writes drafts of the firing, as it will be and as it was. A rename
// then makes the move, and another can take it back.
import io
import tasks
import ./firing { Firing }
import ./mailbox
import ./move_files
import ./progress { StateFolder, saved_file }

// Which program the potter gave the move to. Another one may withdraw it in the middle of the save.
pub type Sender = this_program | another_program

pub type Outcome =
  | made                // The saved firing has the move, and would outlast a power cut.
  | in_doubt(io.Error)  // The saved firing has the move, but a power cut might lose it.
  | not_made(io.Error)  // The saved firing is as it was.

// The caller holds the folder's lock, and sets the time limit. Drafts may be left behind.
pub fn save(
  folder: StateFolder,
  id: Int,
  before: Firing,
  after: Firing,
  sender: Sender,
) -> Outcome {
  claim result is :not_made(_) or commit(_, id) returned result

  // The mailbox relies on this order.
  claim before commit(_, committed) {
    sender is :this_program or last mailbox.is_wanted(_, committed) returned true
  }

  claim before mailbox.is_wanted(_, asked) { draft(_, asked, _, _) returned _ }

  folder.without_blocking(() => {
    draft(folder, id, before, after)
    if sender is :another_program and not mailbox.is_wanted(folder, id) {
      fail folder.error(:canceled)
    }
  }) catch e {
    return :not_made(e)
  }

  commit(folder, id)
}

// This doesn't touch the saved firing.
fn draft(folder: StateFolder, id: Int, before: Firing, after: Firing) {
  progress.check_in_place(folder)
  move_files.drop_drafts(folder.opened, id)
  folder.opened.stage(saved_file, progress.encode(before), at: move_files.old_draft(id))
  folder.opened.stage(saved_file, progress.encode(after), at: move_files.new_draft(id))
}

fn commit(folder: StateFolder, id: Int) -> Outcome {
  claim if result is not :not_made(_) { io.Folder.rename returned _ }
  claim if result is :made { io.Folder.sync returned _ }

  put_in_place(folder, move_files.new_draft(id)) catch e { return :not_made(e) }
  progress.sync(folder) catch e {
    // On a disk that has stalled, another rename would block the program.
    if e.reason is :busy { return :in_doubt(e) }
    put_in_place(folder, move_files.old_draft(id)) catch _ { return :in_doubt(e) }
    progress.sync(folder) catch _ {}
    return :not_made(e)
  }

  :made
}

// This has no time limit, since a rename that was given up might still happen.
fn put_in_place(folder: StateFolder, name: Str) {
  tasks.uncanceled(forever, () => folder.opened.rename(name, saved_file, durable: false))
}
