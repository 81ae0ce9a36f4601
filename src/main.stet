// kiln COMMAND
//
// Runs a potter's reminders through a long firing. README.md describes the commands.
import cli
import io
import system
import ./parser
import ./report
import ./schedule { Schedule }

// Runs a potter's reminders through a long firing.
data Kiln { command: Action }

type Action =
  | check(schedule: cli.File)  // read a schedule and show its timetable

Kiln is cli.Cli { command as "COMMAND" }

// Why a command can't be carried out, in words for the potter.
data Refusal { message: Text }

fn read_schedule(file: cli.File) -> Schedule {
  parser.parse(io.read_text(file.path())) catch parser.Mistake(e) {
    fail Refusal { message: "{file.text()}:{e.line_number}: {e.problem}" }
  }
}

fn carry_out(action: Action) -> u8 {
  match action {
    :check(file) => io.write_stdout(report.timetable(read_schedule(file)))
  }

  0
}

fn main() -> u8 {
  kiln = cli.read<Kiln>("kiln") catch e { return cli.report(e) }
  carry_out(kiln.command) catch e {
    message = match e {
      Refusal(refusal) => refusal.message
      io.Error(failure) => failure.unquoted()
    }

    io.report(1, "kiln: {system.unquoted_line(message)}")
  }
}
