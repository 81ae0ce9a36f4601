// These tests run the real main on a simulated machine.
import server/scenarios { CommandResult, run_command, write_file }

const tiles = """
  firing Test tiles
  step light at 0s
    say Light the burners
    run light
    stale after 10s
  step gas at 10s
    say Turn up the gas
    run gas
    stale after 1h
    replaced by off
  step off after 10s
    say Shut off the kiln
    run off
    essential
  """

fn with_kiln(scene: fn()) {
  scenarios.run(main, autostart: false, files: [("tiles.kiln", tiles)], scene)
}

test "check shows the timetable" with scenarios {
  with_kiln(() => {
    expect run_command("check tiles.kiln").stdout == """
      Test tiles
       0s  light  Light the burners  stale after 10s
      10s  gas    Turn up the gas    stale after 1h, replaced by off
      20s  off    Shut off the kiln  essential

      """
  })
}

test "a schedule that's wrong or missing is refused" with scenarios {
  with_kiln(() => {
    write_file("bad.kiln", "\nstep off at 1h\nessential")
    expect run_command("check bad.kiln")
      == CommandResult { exit_code: 1, stderr: "kiln: bad.kiln:2: step off needs a `run` line\n" }
    expect run_command("check x")
      == CommandResult { exit_code: 1, stderr: "kiln: x: no such file or folder\n" }
    expect run_command("check").exit_code == 2
  })
}
