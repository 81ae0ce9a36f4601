// What `status` and `abandon` say and do.
import exec { Script }
import server/scenarios { CommandResult, read_file_bytes, run_command, write_file }
import /src/helpers { commands_run }
import ./harness { launch, saved_bytes, saved_file, with_laptop }

with scenarios

test "status says whether anything is giving the reminders, and changes nothing" {
  with_laptop((edit kernel) => {
    expect launch("status").stderr() == "kiln: no firing has been started\n"
    kiln = launch("start tiles.kiln")
    expect not launch("status").stdout().contains("Stopped")
    kiln.signal(:kill)
    kernel.run_for(5)
    saved = saved_bytes()
    expect launch("status").stdout().ends_with("""
        Stopped Time runs on, with no reminders until you resume.
        Next    off (off, essential, in 3s, at 09:00)

      Test tiles: under way
      0s  light  given
      4s  gas    overdue
      8s  off    to come

      """)
    expect read_file_bytes(saved_file) == saved and commands_run() == "light"
  })
}

test "abandon forgets a firing that nothing is running, and names its essential steps" {
  with_laptop((edit _kernel) => {
    kiln = launch("start tiles.kiln")
    expect run_command("abandon").stderr == "kiln: another kiln is running this firing\n"
    kiln.signal(:kill)
    expect run_command("abandon").stdout
      == "Test tiles is forgotten.\n  Left    off (off, essential, no reminder will come)\n"
    expect launch("start tiles.kiln").stdout().contains("Begun")
  })
}

test "status and abandon never count an essential step as given before its command has worked" {
  with_laptop((edit _kernel) => {
    (script, outcome) = each(
      (Script { steps: [:sleep(1h)] }, "its command was started"),
      (Script { code: 7 }, "its command failed, and will be tried again"),
      (Script {}, "given"),
    )
    Exec.register("/bin/sh", script, ["off"])
    write_file("off.kiln", "run off\nstep off at 0s\nessential\nstep look at 1h\nstale after 1h")
    launch("start off.kiln").signal(:kill)
    expect run_command("status").stdout.contains("off   {outcome}\n")
    expect run_command("abandon").stdout.contains("Left    off") == (outcome != "given")
  })
}

test "abandon doesn't name an essential step that's done" {
  with_laptop((edit _kernel) => {
    launch("start tiles.kiln").signal(:kill)
    expect run_command("done off").stdout.contains("  Missed  gas (gas, skipped)\n")
    expect run_command("abandon").stdout == "Test tiles is forgotten.\n"
  })
}

test "a firing that ended with a failure goes on saying so, until it's abandoned" {
  with_laptop((edit kernel) => {
    stuck = "step stuck at 0s\nrun stuck\nstale after 1m"
    write_file("s.kiln", "firing Tiles\n{stuck}\nstep off at 3s\nrun off\nessential")
    Exec.register("/bin/sh", Script { steps: [:sleep(1m)] }, ["stuck"])
    kiln = launch("--state s start s.kiln")
    kernel.run_for(3)
    expect kiln.exit_code() == 3 and commands_run() == "stuck off"

    expect run_command("--state s resume") == CommandResult {
      exit_code: 3,
      stdout: "Tiles: no reminders are left\n0s  stuck  its command FAILED\n3s  off    given\n",
    }

    expect run_command("--state s abandon") == CommandResult { stdout: "Tiles is forgotten.\n" }
    expect run_command("--state s delay off 10m")
      == CommandResult { exit_code: 1, stderr: "kiln: no firing has been started\n" }
  })
}
