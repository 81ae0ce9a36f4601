// kiln COMMAND
//
// Runs a potter's reminders through a long firing. README.md describes the commands.
import cli
import io
import system
import zone { Zone }
import ./firing { Firing }
import ./machine { RealLaptop }
import ./parser
import ./rehearsal { Cue, PretendLaptop }
import ./report
import ./runner
import ./schedule { Schedule }

// Runs a potter's reminders through a long firing.
data Kiln { command: Action }

type Action =
  | check(schedule: cli.File)                // read a schedule and show its timetable
  | start(schedule: cli.File)                // begin a firing
  | rehearse(schedule: cli.File, Rehearsal)  // play a whole firing at once, on pretend clocks

data Rehearsal {
  sleeps: List<Cue>,  // pretend that the laptop sleeps, as in 1h:3h
  jumps: List<Cue>,   // pretend that the clock is set, as in 2h:+1h or 2h:-1h
  run: Bool,          // run the commands too
} where sleeps.all(cue => cue.length > 0s), "a sleep has to be longer than 0s"

Kiln is cli.Cli { command as "COMMAND" }
Rehearsal is cli.Cli { sleeps as "--sleep AT:LENGTH", jumps as "--jump AT:CHANGE" }

// Why a command can't be carried out, in words for the potter.
data Refusal { message: Text }

fn read_schedule(file: cli.File) -> Schedule {
  parser.parse(io.read_text(file.path())) catch parser.Mistake(e) {
    fail Refusal { message: "{file.text()}:{e.line_number}: {e.problem}" }
  }
}

// The time zone only labels the messages, so a bad one mustn't stop a firing.
fn local_zone() -> Zone {
  zone.local(system.time_zone()) catch e {
    Log.line("kiln: times are shown in UTC: {e}")
    Zone.new_utc()
  }
}

// Commands run in the schedule's folder, wherever this program is started.
fn folder_of(file: cli.File) -> Text {
  path = io.real_path(file.path())
  "{path.cut_last('/').0}/"
}

fn rehearse(file: cli.File, rehearsal: Rehearsal) -> u8 {
  var laptop = PretendLaptop.new(Clock.now(), rehearsal.sleeps, rehearsal.jumps)
  firing = Firing.begin(read_schedule(file), folder_of(file), laptop.read_clocks())
  options = runner.Options { zone: local_zone(), runs_commands: rehearsal.run, tick: forever }
  conclude(runner.run(laptop, firing, options, [:rehearsal_began]))
}

fn start(file: cli.File) -> u8 {
  plan = read_schedule(file)
  var laptop = RealLaptop.open()
  firing = Firing.begin(plan, folder_of(file), laptop.read_clocks())
  options = runner.Options { zone: local_zone(), runs_commands: true, tick: machine.tick }
  conclude(runner.run(laptop, firing, options, [:began]))
}

// Prints how a firing went, and returns the exit code.
fn conclude(firing: Firing) -> u8 {
  io.write_stdout(report.summary(firing))
  if firing.has_failed_command() { 3 } else { 0 }
}

fn check(file: cli.File) -> u8 {
  io.write_stdout(report.timetable(read_schedule(file)))
  0
}

fn carry_out(action: Action) -> u8 {
  match action {
    :check(file) => check(file)
    :start(file) => start(file)
    :rehearse(file, rehearsal) => rehearse(file, rehearsal)
  }
}

fn main() -> u8 {
  kiln = cli.read<Kiln>("kiln") catch e { return cli.report(e) }
  carry_out(kiln.command) catch e {
    message = match e {
      Refusal(refusal) => refusal.message
      machine.BadUptime(_) => "/proc/uptime doesn't hold an uptime"
      io.Error(failure) => failure.unquoted()
    }

    io.report(1, "kiln: {system.unquoted_line(message)}")
  }
}
