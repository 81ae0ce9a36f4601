// The program's own output.
import server/scenarios { start_command }
import /src/helpers { commands_run }
import ./harness { launch, with_laptop }

with scenarios

test "the reminders go on when nothing reads the output" {
  with_laptop((edit kernel) => {
    kiln = launch("start tiles.kiln")
    kiln.close_output()
    kernel.run_for(8)
    expect commands_run() == "light gas off" and kiln.exit_code() == 1
  })
}

test "a terminal's bell rings when there's something to do" {
  with_laptop((edit kernel) => {
    logged = start_command("--state other start tiles.kiln")
    kiln = start_command("start tiles.kiln", has_terminal: true)
    kernel.run_for(8)
    expect kiln.terminal_output().count("\u{7}") == 3
    expect logged.exit_code() == 0 and not logged.stdout().contains("\u{7}")
  })
}
