// Carries a move to the program that's running the firing, and its answer back. Both are files in
// the state folder, so only someone who can write there can ask.
//
// The sender keeps a lock on its request for as long as it wants the move made. To withdraw, it
// lets go and then removes the drafts. The running program writes the drafts, then looks for that
// lock, and then renames one. So however long either is held up, a withdrawn move can't be made
// later.
import bytes { Bytes }
import cores
import io
import queue { Queue }
import tasks
import ./firing { Firing }
import ./move_files
import ./moves { Move, WrongMove }
import ./progress { StateFolder }

// How often the running program looks for requests.
const interval = 250ms

// How long an answer may hold up the program's end. The sender can do without it.
const answer_limit = 1s

// `moved` is only said of a move that's safely on the disk. After `trouble`, the saved firing says
// whether it was made.
pub type Answer = moved(Firing) | wrong(WrongMove) | trouble(Text)

Answer is Bytes

pub type Request { folder: read StateFolder, id: Int, file: io.File }

pub fn send(folder: StateFolder, move: Move) -> Request {
  name = move_files.request(move.id)
  file = folder.opened.create_new(name, replacing: progress.saved_file)
  {
    file.lock()  // This comes first, since a whole request with no lock counts as withdrawn.
    file.add(bytes.encode(move))
  } catch e {
    folder.opened.remove(name, durable: false) catch _ {}
    fail e
  }

  Request { folder, id: move.id, file }
}

// One that's damaged counts as no answer, so the sender goes by the saved firing.
pub fn Request.answer(self) -> Answer? {
  contents = try read_if_there(@folder, move_files.answer(@id))
  bytes.try_decode<Answer>(try progress.unseal(contents))
}

// Once this has succeeded, the move is in the saved firing or never will be.
pub fn Request.withdraw(take self) {
  Request { folder, id, file } = take self
  _ = take file
  tasks.uncanceled(forever, () => clear_away(folder, id))
}

pub fn is_wanted(folder: StateFolder, id: Int) -> Bool {
  file = folder.opened.open(move_files.request(id)) catch io.Error { reason: :missing, .. } {
    return false
  }

  file.lock(0s, shared: true) catch io.Error { reason: :busy, .. } { return true }
  false
}

fn clear_away(folder: StateFolder, id: Int) {
  move_files.drop_drafts(folder.opened, id)
  folder.opened.remove(move_files.request(id), durable: false)
  folder.opened.remove(move_files.answer(id), durable: false)
}

fn read_if_there(folder: StateFolder, name: Str) -> List<u8>? {
  folder.opened.read(name) catch io.Error { reason: :missing, .. } { return none }
}

// These join the running program's loop to the task that listens.
pub shared port Moves = Queue<Move> { handle }
pub shared port Answers = Queue<Answer> { handle }

fn moves(take request: queue.Request<Move>) -> queue.Response<Move> { Moves.handle(request) }

fn answers(take request: queue.Request<Answer>) -> queue.Response<Answer> {
  Answers.handle(request)
}

// The move that this returns has to be answered before there's another.
pub fn wait_for_move(limit: Duration) -> Move? {
  if tasks.limit_waits(limit, () => queue.pop(moves)) is :ok(move) { move } else { none }
}

pub fn reply(take answer: Answer) {
  if not queue.try_put(answers, answer) { panic("each move has one answer") }
}

// Passes requests to `wait_for_move` until it's canceled. It has a task of its own, so that a disk
// that has hung holds up no reminder. If a file can't be read or written, the sender gives up.
pub fn listen(folder: StateFolder) {
  while tasks.sleep(interval) is :woke {
    waiting = cores.without_blocking(() => read_requests(folder)) catch _ { continue }
    for move in waiting {
      if not queue.put(moves, move) { return }
      :ok(answer) = queue.pop(answers) else return
      tasks.uncanceled(answer_limit, () => {
        cores.without_blocking(() => write_answer(folder, move.id, answer)) catch _ {}
      })
    }
  }
}

// Returns the moves that are waiting for an answer, in the order that they were said.
fn read_requests(folder: StateFolder) -> List<Move> {
  ids = move_files.list_ids(folder.opened)
  ids.filter_map(id => read_request(folder, id) catch _ { none }).sorted_by(move => move.said_at)
}

// Returns the move if it's waiting for an answer, and tidies up after a sender that has gone.
fn read_request(folder: StateFolder, id: Int) -> Move? {
  if read_if_there(folder, move_files.request(id)) is some(contents) {
    move = try bytes.try_decode<Move>(contents)  // It may still be being written.
    if is_wanted(folder, id) {
      return if folder.opened.exists(move_files.answer(id)) { none } else { move }
    }
  }

  clear_away(folder, id)
  none
}

fn write_answer(folder: StateFolder, id: Int, answer: Answer) {
  move_files.drop_drafts(folder.opened, id)  // This makes room, if the disk is full.
  folder.opened.stage(
    progress.saved_file,
    progress.seal(bytes.encode(answer)),
    at: move_files.answer(id),
    durable: false,
  )
}
