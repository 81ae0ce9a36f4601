// Prints from a task of its own, so that a terminal that's paused or gone holds up no reminder.
import io
import queue { Queue }
import system
import tasks
import unix

pub shared port Backlog = Queue<Text> { handle }

pub fn new_backlog() -> Queue<Text> { Queue<Text>.new(system.no_limit) }

fn backlog(take request: queue.Request<Text>) -> queue.Response<Text> { Backlog.handle(request) }

pub fn show(take text: Text) {
  if not queue.try_put(backlog, text) { panic("the backlog has no limit, and is closed last") }
}

pub fn ring_bell() {
  if Terminal.is_terminal(:output) { show("\u{7}") }
}

pub fn close() { queue.close(backlog) }

// Prints what's shown until `close`, even after a signal.
pub fn keep_printing() {
  tasks.uncanceled(forever, () => {
    while queue.pop(backlog) is :ok(text) {
      // The commands still reach the potter. The summary at the end reports a broken output.
      io.write_stdout(text) catch _ {}
    }
  })
}
