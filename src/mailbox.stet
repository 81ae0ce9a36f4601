// Carries a move to the program that's running the firing, and its answer back. Both are files in
// the state folder, so only someone who can write there can ask.
//
// The sender keeps a lock on its request for as long as it wants the move made. To withdraw, it
// lets go and then removes the drafts. The running program writes the drafts, then looks for that
// lock, and then renames one. So however long either is held up, a withdrawn move can't be made
// later.
import bytes { Bytes }
import cores
import io
import queue { Queue }
import tasks
import ./firing { Firing }
import ./moves { Move, WrongMove }
import ./progress

// How often the running program looks for requests.
const interval = 250ms

// How long an answer may hold up the program's end. The sender can do without it.
const answer_limit = 1s

const prefix = "firing.move-"

// `moved` is only said of a move that's safely on the disk. After `trouble`, the saved firing says
// whether it was made.
pub type Answer = moved(Firing) | wrong(WrongMove) | trouble(Text)

Answer is Bytes

fn request_file(folder: Path, id: Int) -> Path { "{folder}/firing.move-{id}" }
fn answer_file(folder: Path, id: Int) -> Path { "{folder}/firing.move-{id}.answer" }

pub type Request { folder: Path, id: Int, file: io.File }

pub fn send(folder: Path, move: Move) -> Request {
  path = request_file(folder, move.id)
  file = io.create_new(path, replacing: progress.saved_file(folder))
  {
    file.lock()  // This comes first, since a whole request with no lock counts as withdrawn.
    file.add(bytes.encode(move))
  } catch e {
    io.remove(path, durable: false) catch _ {}
    fail e
  }

  Request { folder, id: move.id, file }
}

// One that's damaged counts as no answer, so the sender goes by the saved firing.
pub fn Request.answer(self) -> Answer? {
  contents = try read_if_there(answer_file(@folder, @id))
  bytes.try_decode<Answer>(try progress.unseal(contents))
}

// Once this has succeeded, the move is in the saved firing or never will be.
pub fn Request.withdraw(take self) {
  Request { folder, id, file } = take self
  _ = take file
  tasks.uncanceled(forever, () => clear_away(folder, id))
}

pub fn is_wanted(folder: Path, id: Int) -> Bool {
  file = io.open(request_file(folder, id)) catch io.Error { reason: :missing, .. } { return false }
  file.lock(0s, shared: true) catch io.Error { reason: :busy, .. } { return true }
  false
}

fn clear_away(folder: Path, id: Int) {
  progress.drop_drafts(folder, id)
  io.remove(request_file(folder, id), durable: false)
  io.remove(answer_file(folder, id), durable: false)
}

fn read_if_there(path: Path) -> List<u8>? {
  io.read(path) catch io.Error { reason: :missing, .. } { return none }
}

// These join the running program's loop to the task that listens.
pub shared port Moves = Queue<Move> { handle }
pub shared port Answers = Queue<Answer> { handle }

fn moves(take request: queue.Request<Move>) -> queue.Response<Move> { Moves.handle(request) }

fn answers(take request: queue.Request<Answer>) -> queue.Response<Answer> {
  Answers.handle(request)
}

// The move that this returns has to be answered before there's another.
pub fn wait_for_move(limit: Duration) -> Move? {
  if tasks.limit_waits(limit, () => queue.pop(moves)) is :ok(move) { move } else { none }
}

pub fn reply(take answer: Answer) {
  if not queue.try_put(answers, answer) { panic("each move has one answer") }
}

// Passes requests to `wait_for_move` until it's canceled. It has a task of its own, so that a disk
// that has hung holds up no reminder. If a file can't be read or written, the sender gives up.
pub fn listen(folder: Path) {
  while tasks.sleep(interval) is :woke {
    waiting = cores.without_blocking(() => read_requests(folder)) catch _ { continue }
    for move in waiting {
      if not queue.put(moves, move) { return }
      :ok(answer) = queue.pop(answers) else return
      tasks.uncanceled(answer_limit, () => {
        cores.without_blocking(() => write_answer(folder, move.id, answer)) catch _ {}
      })
    }
  }
}

// Returns the moves that are waiting for an answer, in the order that they were said.
fn read_requests(folder: Path) -> List<Move> {
  var ids =
    io.list_names(folder).filter_map(name => (try name.strip_prefix(prefix)).cut('.').0.to_int())
  ids.dedup()  // A move may have several files.
  ids.filter_map(id => read_request(folder, id) catch _ { none }).sorted_by(move => move.said_at)
}

// Returns the move if it's waiting for an answer, and tidies up after a sender that has gone.
fn read_request(folder: Path, id: Int) -> Move? {
  if read_if_there(request_file(folder, id)) is some(contents) {
    move = try bytes.try_decode<Move>(contents)  // It may still be being written.
    if is_wanted(folder, id) {
      return if io.exists(answer_file(folder, id)) { none } else { move }
    }
  }

  clear_away(folder, id)
  none
}

fn write_answer(folder: Path, id: Int, answer: Answer) {
  progress.drop_drafts(folder, id)  // This makes room, if the disk is full.
  io.stage(
    progress.saved_file(folder),
    progress.seal(bytes.encode(answer)),
    at: answer_file(folder, id),
    durable: false,
  )
}
