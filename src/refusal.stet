// Tells the potter why a command can't be carried out.
import io
import settings
import system
import ./firing { WrongElapsed }
import ./machine
import ./mover { NotMoved }
import ./moves { WrongMove }
import ./parser
import ./progress
import ./relay
import ./spans

// The reasons that main finds itself. Each other module has its own.
pub type Refusal =
  | no_firing
  | no_home
  | bad_schedule(file: Text, parser.Mistake)
  | different_schedule(title: Text)

// Returns the command's exit code. If it fails, this says why and returns 1.
pub fn explain(
  command: fn() -> u8 fails Refusal | WrongElapsed | WrongMove | NotMoved | progress.InUse | progress.Damaged | machine.BadUptime | relay.NoPipe | settings.Invalid | io.Error,
) -> u8 {
  command() catch e {
    message: Text = match e {
      Refusal(:no_firing) | NotMoved(:no_firing) => "no firing has been started"
      Refusal(:no_home) => "HOME isn't set, so name a folder with --state"
      Refusal(:bad_schedule(file, mistake)) => "{file}:{mistake.line_number}: {mistake.problem}"
      Refusal(:different_schedule(title)) =>
        "{title} is under way, on a different schedule. Resume it or abandon it"
      WrongElapsed(:not_rebooted) => "the laptop hasn't restarted, so leave out --elapsed"
      WrongElapsed(:too_short(least)) => "the firing began at least {spans.text(least)} ago"
      WrongElapsed(:already_counted(counted)) => "the firing has already been resumed and has reached {spans.text(counted)}, so it can't go back"
      WrongMove(:no_such_step(name)) => "this firing has no step named {name}"
      WrongMove(:before_start) => "that would be before the firing began"
      WrongMove(:skips_essential(name)) => "that would skip {name}, which is essential"
      NotMoved(:rebooted) => "the laptop has restarted since the firing last ran, so it can't be moved until it has run again"
      NotMoved(:no_answer) => "the running program didn't answer within 10s, so nothing has moved"
      NotMoved(:interrupted) => "it was interrupted, so nothing has moved"
      NotMoved(:unsaved(reason)) => "the change can't be saved, so nothing has moved: {reason}"
      NotMoved(:unsure(reason)) =>
        "the change may or may not have been saved, so look at `kiln status`: {reason}"
      progress.InUse(_) => "another kiln is running this firing"
      progress.Damaged(_) => "the saved firing can't be read. Abandon it to begin another"
      machine.BadUptime(_) => "/proc/uptime doesn't hold an uptime"
      relay.NoPipe(_) => "no pipe could be opened for the commands' output"
      settings.Invalid(invalid) => "{invalid}"
      io.Error(failure) => failure.unquoted()
    }

    io.report(1, "kiln: {system.unquoted_line(message)}")
  }
}
