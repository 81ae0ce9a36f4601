// Passes on what the commands print. If they wrote to this program's own streams, a terminal that's
// paused would block them and a pipe that's closed would kill them. So they write to pipes that are
// always read.
import exec
import io
import net { Conn, ConnId }
import queue { Queue }
import tasks

// An output that falls this far behind, which is at most 4 MB, loses what comes next.
const max_chunks = 1024
const chunk_size = 4096

// If a pipe is still open this long after the last command, something was left in the background.
const last_words = 200ms

pub type Stream = output | error

// A pipe to one of this program's streams.
pub type Relay { stream: Stream, reader: Conn, writer: Conn }

pub data NoPipe {}

pub fn Relay.open(stream: Stream) -> Relay {
  :ok(reader, writer) = Exec.pipe() else fail NoPipe {}
  Relay { stream, reader, writer }
}

// Where the commands are to write.
pub fn Relay.inlet(self) -> ConnId { @writer.id() }

// Runs `work`, and returns once what was written meanwhile has been passed on.
pub fn Relay.during(self, work: fn()) {
  (stream, source) = (@stream, @reader.id())
  Queue<List<u8>>.new(max_chunks).with_handle(chunks => {
    _ = tasks.all(
      () => {
        tasks.cancel_when(work, () => {
          _ = collect(source, chunks)
          _ = tasks.sleep(forever)  // Even a pipe that has failed mustn't cancel the firing.
        })

        Net.close(@writer)
        has_ended = tasks.uncanceled(last_words, () => collect(source, chunks))
        if not has_ended { as_cleanup(() => hand_over(stream, source)) }
        queue.close(chunks)
      },
      () => tasks.uncanceled(forever, () => pass_on(chunks, stream)),
    )
  })
}

// Reads until the task is canceled, or until no writer is left, in which case it returns true.
fn collect(
  source: ConnId,
  chunks: fn(take queue.Request<List<u8>>) -> queue.Response<List<u8>>,
) -> Bool {
  loop {
    var chunk = List<u8>()
    outcome = Net.read(source, edit chunk, chunk_size)
    if outcome is not :ok(_) { return outcome is :closed }
    _ = queue.try_put(chunks, chunk)

    // This gives `pass_on` a turn, so an output that keeps up loses nothing.
    _ = tasks.sleep(0s)
  }
}

// What can't be written is dropped. The summary at the end reports a broken output.
fn pass_on(chunks: fn(take queue.Request<List<u8>>) -> queue.Response<List<u8>>, stream: Stream) {
  match stream {
    :output => while queue.pop(chunks) is :ok(chunk) {
      io.write_stdout(chunk) catch _ {}
    }
    :error => {
      // Unlike `Stderr.write`, a write to this blocks no other task.
      :ok(errors) = Exec.standard_stream(:error) else return
      while queue.pop(chunks) is :ok(chunk) { _ = Net.write(errors, chunk) }
    }
  }
}

// An alarm that's left ringing would be killed if it printed after this program had ended. So this
// leaves a process to read the pipe for as long as it has a writer. If the output breaks, the
// second `cat` takes over.
fn hand_over(stream: Stream, source: ConnId) {
  base = exec.Start { input: :conn(source), input_permit: exec.any_input(), group: :new_session }
  (script, options) = match stream {
    :output => ("cat; cat > /dev/null", exec.Start { ..base, output: :inherit })
    :error => ("cat >&2; cat > /dev/null", exec.Start { ..base, error: :inherit })
  }

  _ = exec.start_detached(exec.any_program("/bin/sh", ["-c", script]), options)
}
