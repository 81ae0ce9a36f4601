// What the tests of several modules share.
import codec
import server/scenarios

with scenarios

// A schedule's command that the program has started on the simulated machine.
pub data Started { step: Text, command: Text, folder: Text, seconds_late: Text }

// Returns them in order. `Commands.start` passes the folder and the command as the shell's last two
// arguments.
pub fn started() -> List<Started> {
  List.filled_by(Exec.calls.size, index => {
    words = Exec.calls[index]
    Started {
      step: variable(index, "KILN_STEP"),
      command: words[words.size - 1],
      folder: words[words.size - 2],
      seconds_late: variable(index, "KILN_LATE_SECONDS"),
    }
  })
}

fn variable(index: Int, name: Str) -> Text {
  found = Exec.start_settings[index].env.first_where(one => one.name == name)
  found?.value else panic("every command is given it")
}

pub fn commands_run() -> Text { started().map(one => one.command).join(" ") }

pub fn seconds_late() -> Text { started().map(one => one.seconds_late).join(" ") }

// The hex may be spread over several lines.
pub fn from_hex(hex: Str) -> List<u8> {
  codec.from_hex(hex.replace("\n", "")) else panic("it's hex")
}
