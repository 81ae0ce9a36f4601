// These tests run the real main on a simulated machine.
import exec { Script }
import server/scenarios { CommandResult, run_command, write_file }
import ./helpers { commands_run, seconds_late, started }
import ./spans

with scenarios

const tiles = """
  firing Test tiles
  step light at 0s
    say Light the burners
    run light
    stale after 10s
  step gas at 10s
    say Turn up the gas
    run gas
    stale after 1h
    replaced by off
  step off after 10s
    say Shut off the kiln
    run off
    essential
  """

fn with_kiln(scene: fn()) {
  scenarios.run(main, autostart: false, files: [("tiles.kiln", tiles)], () => {
    Exec.register("/bin/sh", Script {})
    scene()
  })
}

test "check shows the timetable" {
  with_kiln(() => {
    expect run_command("check tiles.kiln").stdout == """
      Test tiles
       0s  light  Light the burners  stale after 10s
      10s  gas    Turn up the gas    stale after 1h, replaced by off
      20s  off    Shut off the kiln  essential

      """
  })
}

test "check ends a step's row with its repeats, or gives the line of one that's wrong" {
  with_kiln(() => {
    source = """
      firing Cone 10
      run true
      step gas-medium at 2h
        say Turn the gas up
        repeat 1 times every 90s
        stale after 3h
        replaced by soak
      step soak at 8h
        say Begin the soak
        stale after 20m
      step shut-off after 30m
        say Shut off the kiln
        essential
        repeat 99 times every 2m
      """
    write_file("s.kiln", source)
    expect run_command("check s.kiln").stdout == """
      Cone 10
         2h  gas-medium  Turn the gas up    stale after 3h, replaced by soak, repeat 1 times every 1m30s
         8h  soak        Begin the soak     stale after 20m
      8h30m  shut-off    Shut off the kiln  essential, repeat 99 times every 2m

      """

    write_file("s.kiln", source.replace("99", "100"))
    expect run_command("check s.kiln") == CommandResult {
      exit_code: 1,
      stderr: "kiln: s.kiln:14: the count has to be from 1 to 99\n",
    }
  })
}

const replaced_gas = """
  firing Cone 10
  run true
  step gas at 8h
    say Turn the gas up
    essential
    stale after 5m
    replaced by off
    repeat 3 times every 20m
  step off after 30m
    say Shut off the kiln
    essential
  """

test "check doesn't show when an essential step is stale or replaced" {
  with_kiln(() => {
    write_file("s.kiln", replaced_gas)
    expect run_command("check s.kiln") == CommandResult {
      stdout: """
        Cone 10
           8h  gas  Turn the gas up    essential, repeat 3 times every 20m
        8h30m  off  Shut off the kiln  essential

        """,
    }
  })
}

test "a schedule that's wrong or missing is refused" {
  with_kiln(() => {
    write_file("bad.kiln", "\nstep off at 1h\nessential")
    expect run_command("check bad.kiln")
      == CommandResult { exit_code: 1, stderr: "kiln: bad.kiln:2: step off needs a `run` line\n" }
    expect run_command("check x")
      == CommandResult { exit_code: 1, stderr: "kiln: x: no such file or folder\n" }
    expect run_command("check").exit_code == 2
  })
}

const glaze: [u8] = embed "../schedules/cone-10.kiln"

// Returns what a rehearsal prints. It begins on a Monday at 09:00.
fn rehearsed(cues: Str) -> Text {
  write_file("glaze.kiln", glaze)
  result = run_command("rehearse glaze.kiln {cues}")
  expect result.exit_code == 0 and result.stderr == "" and commands_run() == ""
  result.stdout
}

test "after three hours asleep, it says how long, what to do and what was missed" {
  with_kiln(() => {
    expect rehearsed("--sleep 90m:3h").contains("""
      Mon 13:30:00, 4h30m into the firing
        Away    The laptop slept for 3h.
        DO NOW  Turn the gas up to high (gas-high, 30m late)
        Missed  Turn the gas up to medium (gas-medium, due 2h30m ago, replaced by gas-high)
        Missed  Check cone 012 (cones-012, due 1h ago, stale)
        Next    Check cone 10, and begin the soak (soak, in 3h30m, at 17:00)
      """)
  })
}

test "setting the clock during a hold only changes the time that's shown" {
  with_kiln(() => {
    expect rehearsed("--jump 8h10m:-1h").contains("""
      Mon 16:10:00, 8h10m into the firing
        Clock   The clock was set back 1h. No hold has changed.
        Next    Shut off the kiln (shut-off, essential, in 20m, at 16:30)

      Mon 16:30:00, 8h30m into the firing
        DO NOW  Shut off the kiln (shut-off, essential)
      """)
  })
}

test "sleeps that overlap are one, and a jump inside them is seen on waking" {
  with_kiln(() => {
    expect rehearsed("--sleep 30m:1h --jump 20m:+2h --sleep 10m:30m --sleep 40m:1m").contains("""
      Mon 12:30:00, 1h30m into the firing
        Away    The laptop slept for 1h20m.
        Clock   The clock was set forward 2h. No hold has changed.
        Now     Nothing needs doing.
      """)
  })
}

test "after a week asleep, only the essential step is given" {
  with_kiln(() => {
    expect rehearsed("--sleep 1m:7d").ends_with("""
      Cone 10 reduction: no reminders are left
         0s  light       given
         2h  gas-medium  missed: replaced by gas-high
      3h30m  cones-012   missed: stale
         4h  gas-high    missed: stale
         8h  soak        missed: stale
      8h30m  shut-off    given

      """)
  })
}

test "a cue that makes no sense is refused" {
  with_kiln(() => {
    for cue in ["--sleep 1h", "--sleep 1h:-1h", "--jump=-1h:1h", "--jump 1h:soon"] {
      expect run_command("rehearse tiles.kiln {cue}").exit_code == 2
    }
  })
}

type TenMinutes = Int where 1 <= it <= 55

// A step of cone-10.kiln, with its times in minutes.
data ModelStep { name: Text, at: Int, stale_after: Int? = none, replaced_at: Int? = none }

test "sleeps decide what's given as a simple model says, and jumps decide nothing" (
  sleeps: List<(TenMinutes, TenMinutes)>,
  jumps: List<(TenMinutes, i16)>,
) {
  var cues = ""
  for (at, length) in sleeps { cues += " --sleep {at * 10}m:{length * 10}m" }
  for (at, minutes) in jumps { cues += " --jump {at * 10}m:{minutes}m" }

  var expected = List<Text>()
  for step in [
    ModelStep { name: "light", at: 0, stale_after: 15 },
    ModelStep { name: "gas-medium", at: 120, stale_after: 180, replaced_at: 240 },
    ModelStep { name: "cones-012", at: 210, stale_after: 20 },
    ModelStep { name: "gas-high", at: 240, stale_after: 120 },
    ModelStep { name: "soak", at: 480, stale_after: 20 },
    ModelStep { name: "shut-off", at: 510 },
  ] {
    var minute = step.at
    while sleeps.any(((at, length)) => at * 10 <= minute < (at + length) * 10) { minute += 10 }
    is_stale = step.stale_after is some(limit) and minute >= step.at + limit
    is_replaced = step.replaced_at is some(at) and minute >= at
    expected.push(
      if is_stale or is_replaced {
        "Missed {step.name}"
      } else {
        "DO {step.name} at {spans.text(minute * 1m)}"
      }
    )
  }

  with_kiln(() => {
    var seen = List<Text>(), now = ""
    for line in rehearsed(cues).lines() {
      name = (line.cut_last('(').1 else "").trim_suffix(")").cut(',').0
      match line.words().list() {
        [_, _, time, "into", ..] => now = time
        ["DO", ..] => seen.push("DO {name} at {now}")
        ["Missed", ..] => seen.push("Missed {name}")
        else => {}
      }
    }

    expect seen.sorted() == expected.sorted()
  })
}

const hang = Script { steps: [:sleep(24h)], ignores_signals: true }

test "with --run, a rehearsal runs the commands that still matter" {
  with_kiln(() => {
    expect run_command("rehearse tiles.kiln --run --sleep 5s:1h").exit_code == 0
    expect commands_run() == "light off"
    expect Exec.start_settings[1].env.map(variable => variable.value)
      == ["off", "Shut off the kiln", "3585"]
  })
}

test "a command that hangs is stopped before the next, which comes on time" {
  with_kiln(() => {
    Exec.register("/bin/sh", hang, ["light"])
    result = run_command("rehearse tiles.kiln --run")
    expect result.exit_code == 3 and Exec.signals.has(:kill)

    // It ignores SIGTERM, so it's killed just after 9.5s, which is rounded when it's shown.
    expect result.stdout.contains("""
      Mon 09:00:09, 10s into the firing
        Trouble The command for light ran out of time, and was stopped.
        Next    Turn up the gas (gas, in 0s, at 09:00)

      Mon 09:00:10, 10s into the firing
        DO NOW  Turn up the gas (gas)
      """)
  })
}

const shut_off = "step off at 1h\nrun off\nessential\n"

test "a rehearsal gives an essential command up when its tenth attempt fails" {
  with_kiln(() => {
    Exec.register("/bin/sh", Script { code: 7 }, ["off"])
    result = run_command("rehearse tiles.kiln --run")
    expect result.exit_code == 3 and commands_run() == "light gas{" off".repeat(10)}"
    expect seconds_late() == "0 0 0 10 20 80 140 200 260 320 380 440"
    expect result.stdout.count("The command for off exited with code 7. It will be tried again.")
      == 9
    expect result.stdout.ends_with("off    its command FAILED\n")
  })
}

test "an essential command is tried until it works, and a sleep counts towards the wait" {
  with_kiln(() => {
    (failures, cues, expected) = each(
      (2, "", "0 10 20"),
      (3, "", "0 10 20 80"),
      (9, "", "0 10 20 80 140 200 260 320 380 440"),
      (3, "--sleep 1h30s:20s", "0 10 20 80"),
      (3, "--sleep 1h30s:3h", "0 10 20 10830"),
      (4, "--sleep 1h30s:3h", "0 10 20 10830 10890"),
      (3, "--jump 1h30s:+2h", "0 10 20 80"),
    )
    write_file("off.kiln", shut_off)
    for _ in 0..failures { Exec.register_once("/bin/sh", Script { code: 7 }, ["off"]) }
    expect run_command("rehearse off.kiln --run {cues}").exit_code == 0
    expect seconds_late() == expected
  })
}

test "a step keeps its time while an essential one is being tried again" {
  with_kiln(() => {
    write_file("off.kiln", "{shut_off}step router after 1m40s\nrun router\nstale after 5s")
    for _ in 0..4 { Exec.register_once("/bin/sh", Script { code: 7 }, ["off"]) }
    expect run_command("rehearse off.kiln --run").exit_code == 0
    expect commands_run() == "off off off off router off" and seconds_late() == "0 10 20 80 0 140"
  })
}

test "an ordinary command isn't stopped because an essential one is about to be tried again" {
  with_kiln(() => {
    write_file("off.kiln", "{shut_off}step damper after 1m18s\nrun damper\nstale after 1h")
    for _ in 0..3 { Exec.register_once("/bin/sh", Script { code: 7 }, ["off"]) }
    Exec.register("/bin/sh", Script { steps: [:sleep(5s)] }, ["damper"])
    result = run_command("rehearse off.kiln --run")
    expect result.stdout.ends_with("damper  given\n") and result.exit_code == 0
    expect seconds_late() == "0 10 20 0 80"
  })
}

test "an ordinary command that fails isn't tried again" {
  with_kiln(() => {
    write_file("gas.kiln", "step gas at 1h\nrun gas\nstale after 1h")
    Exec.register("/bin/sh", Script { code: 7 }, ["gas"])
    expect run_command("rehearse gas.kiln --run").exit_code == 3 and commands_run() == "gas"
  })
}

test "a command that was running when the laptop slept is stopped on waking" {
  with_kiln(() => {
    Exec.register("/bin/sh", Script { steps: [:sleep(5s)] }, ["light"])
    expect run_command("rehearse tiles.kiln --run --sleep 1s:1h").stdout.contains("""
      Mon 10:00:01, 1h1s into the firing
        Trouble The command for light ran out of time, and was stopped.
      """)
  })
}

test "a short sleep takes only its own length from a command's time" {
  with_kiln(() => {
    Exec.register("/bin/sh", Script { steps: [:sleep(24h)] }, ["gas"])
    expect run_command("rehearse tiles.kiln --run --sleep 11s:3s").stdout.contains("""
       19s into the firing
        Trouble The command for gas ran out of time, and was stopped.
      """)
  })
}

test "an essential command that hangs gets its whole timeout each time, and delays nothing" {
  with_kiln(() => {
    write_file("tiles.kiln", "{tiles}\nstep damper after 5s\nrun damper\nstale after 1s")
    Exec.register("/bin/sh", Script { steps: [:sleep(24h)] }, ["off"])
    result = run_command("rehearse tiles.kiln --run")
    expect result.exit_code == 3 and commands_run() == "light gas off damper{" off".repeat(9)}"
    expect result.stdout.contains(" 25s into the firing\n  DO NOW  damper")
    for time in ["50s", "1m30s", "2m10s", "3m40s", "12m40s"] {
      expect result.stdout.contains(
        " {time} into the firing\n  Trouble The command for off ran out"
      )
    }
  })
}

test "an essential step is shown and tried again even if no shell can be started" {
  with_kiln(() => {
    Exec.register("/bin/sh", Script { runnable: false }, ["off"])
    result = run_command("rehearse tiles.kiln --run")
    expect result.exit_code == 3 and result.stdout.count("DO NOW  Shut off the kiln") == 10
    expect result.stdout.count("The command for off couldn't be started") == 10
  })
}

test "an essential step that's waiting to be tried again is shown on waking" {
  with_kiln(() => {
    Exec.register_once("/bin/sh", Script { code: 7 }, ["off"])
    expect run_command("rehearse tiles.kiln --run --sleep 22s:5s").stdout.contains("""
        Away    The laptop slept for 5s.
        DO NOW  Shut off the kiln (off, essential, 7s late)
      """)
  })
}

test "waking after an essential command has been given up doesn't say that all is well" {
  with_kiln(() => {
    write_file("tiles.kiln", "{tiles}\nstep unload after 1d\nrun unload\nstale after 1h")
    Exec.register("/bin/sh", Script { code: 7 }, ["off"])
    expect run_command("rehearse tiles.kiln --run --sleep 8m20s:3h").stdout.contains(
      """
          Away    The laptop slept for 3h.
          Unsure  Shut off the kiln (off, essential, due 3h8m ago, its command failed)
          Next    unload
        """.trim_end()
    )
  })
}

test "a rehearsal reaches a step that's further off than `forever`" {
  with_kiln(() => {
    write_file("slow.kiln", "step off at 100y\nrun off\nessential")
    expect run_command("rehearse slow.kiln").stdout.ends_with("876000h  off  given\n")
  })
}

test "an essential step that a sleep interrupts is shown again, and its command carries on" {
  with_kiln(() => {
    Exec.register("/bin/sh", Script { steps: [:sleep(5s)] }, ["off"])
    result = run_command("rehearse tiles.kiln --run --sleep 21s:1h")
    expect result.exit_code == 0 and commands_run() == "light gas off"
    expect result.stdout.contains("""
        Away    The laptop slept for 1h.
        DO NOW  Shut off the kiln (off, essential, 1h1s late)
      """)
  })
}

// Returns each command that was started, with how many seconds late it was.
fn lateness() -> Text {
  started().map(one => "{one.step}+{one.seconds_late}").join(" ")
}

test "the steps follow done and delay, through sleeps and clock changes" {
  with_kiln(() => {
    (cues, expected) = each(
      (
        "--sleep 7h:1h15m --sleep 8h40m:20m --jump 8h20m:+1h --done 8h16m:soak",
        "gas-medium+0 cones-012+0 gas-high+0 soak+900 shut-off+840",
      ),
      ("--sleep 7h20m:40m --done 3h:gas-high", "gas-medium+0 soak+0 shut-off+1800"),
      (
        "--sleep 8h25m:35m --sleep 9h10m:50m --delay 8h5m:soak:40m --done 9h5m:soak",
        "gas-medium+0 cones-012+0 gas-high+0 soak+0 soak+900 shut-off+1500",
      ),
      (
        "--done 3h35m:gas-medium:1h35m --done 3h40m:gas-medium --done 9h50m:soak:45m",
        "gas-medium+0 cones-012+0 cones-012+0 gas-high+0 soak+0 shut-off+900",
      ),
      (
        "--sleep 4h5m:10m --sleep 9h55m:10m --sleep 10h40m:20m --delay 1h:soak:2h --delay 3h:gas-high:10m --delay 10h35m:shut-off:10m",
        "gas-medium+0 cones-012+0 gas-high+300 soak+300 shut-off+0 shut-off+900",
      ),
      (
        "--sleep 1h30m:3h --delay 1h:gas-high:1h --delay 1h10m:cones-012:30m",
        "gas-medium+9000 gas-high+0 soak+0 shut-off+0",
      ),
    )
    write_file("glaze.kiln", glaze)
    expect run_command("rehearse glaze.kiln --run {cues}").exit_code == 0
    expect lateness() == "light+0 {expected}"
  })
}

const damper =
  "step damper at 1h\nrun damper\nessential\nstep vent after 10m\nrun vent\nstale after 1h"

test "an essential step that's done isn't tried again" {
  with_kiln(() => {
    write_file("damper.kiln", damper)
    Exec.register("/bin/sh", Script { code: 1 }, ["damper"])
    expect run_command("rehearse damper.kiln --run --sleep 1h5m:15m --done 1h2m:damper").exit_code
      == 0
    expect lateness() == "damper+0 damper+10 damper+20 damper+80 vent+480"
  })
}

test "a move that's refused ends a rehearsal with 1" {
  with_kiln(() => {
    write_file("damper.kiln", damper)
    for (cue, why) in [
      ("--done 30m:vent", "that would skip damper, which is essential"),
      ("--done 30m:damper:31m", "that would be before the firing began"),
      ("--delay 30m:door:1m", "this firing has no step named door"),
    ] {
      result = run_command("rehearse damper.kiln --run {cue} --delay 2h:vent:1m")
      expect result.exit_code == 1 and result.stderr == "kiln: {why}\n" and commands_run() == ""
      expect not result.stdout.contains("Stopped")
    }
  })
}

test "a move is shown in a bulletin, and the table has the new times" {
  with_kiln(() => {
    expect rehearsed("--done 3h:gas-high --done 8h15m:soak --delay 8h20m:shut-off:15m")
      .ends_with("""
        Mon 17:15:00, 8h15m into the firing
          Done    Check cone 10, and begin the soak (soak, at 8h15m)
          Next    Shut off the kiln (shut-off, essential, in 30m, at 17:45)

        Mon 17:20:00, 8h20m into the firing
          Delayed Shut off the kiln (shut-off, essential, to 9h)
          Next    Shut off the kiln (shut-off, essential, in 40m, at 18:00)

        Mon 18:00:00, 9h into the firing
          DO NOW  Shut off the kiln (shut-off, essential)

        Cone 10 reduction: no reminders are left
           0s  light       given
           2h  gas-medium  given
        3h30m  cones-012   missed: skipped
           3h  gas-high    done
        8h15m  soak        done
           9h  shut-off    given

        """)
    expect rehearsed("--done 3h:gas-high").contains("""
        Done    Turn the gas up to high (gas-high, at 3h)
        Missed  Check cone 012 (cones-012, skipped)
        Next    Check cone 10
      """)
  })
}

test "a move comes after the reminders that are due with it, and after a sleep that it falls in" {
  with_kiln(() => {
    (cues, expected, table_end) = each(
      ("--done 10s:gas", "light+0 gas+0 off+0", "10s  gas    done\n20s  off    given\n"),
      ("--sleep 0s:3s --done 0s:gas", "light+0 off+0", "3s  gas    done\n13s  off    given\n"),
      (
        "--sleep 5s:7s --done 5s:gas",
        "light+0 gas+2 off+0",
        "12s  gas    done\n22s  off    given\n",
      ),
      ("--sleep 1s:4s --delay 3s:off:2s --done 2s:gas", "light+0 off+0", "17s  off    given\n"),
      ("--delay 1h:off:5s", "light+0 gas+0 off+0 off+0", "1h5s  off    given\n"),
    )
    result = run_command("rehearse tiles.kiln --run {cues}")
    expect result.exit_code == 0 and lateness() == expected and result.stdout.ends_with(table_end)
  })
}

test "a move that makes no sense is a wrong command line" {
  with_kiln(() => {
    for cue in [
      "--done 1h",
      "--done 1h:",
      "--done=-1h:gas",
      "--done 1h:gas:-1s",
      "--done 1h:gas:high",
      "--done 1h:gas:high:1m",
      "--delay 1h:gas",
      "--delay 1h:gas:999ms",
      "--delay 1h:gas:high:1m",
      "--done 1h:gas --done 60m:off",
      "--done 1h:gas --delay 1h:off:1m",
    ] {
      expect run_command("rehearse tiles.kiln {cue}").exit_code == 2
    }
  })
}

test "two moves at the same time are refused for that, however it's written" {
  with_kiln(() => {
    result = rehearse_source(replaced_gas, "--done 8h:gas --delay 480m:off:10m")
    expect result.exit_code == 2 and result.stdout == "" and result.stderr.contains("the same AT")
  })
}

test "a command is stopped if its step is done or comes afresh, and that's no failure" {
  with_kiln(() => {
    Exec.register_once("/bin/sh", hang, ["off"])
    (cue, expected) = each(
      ("--done 22s:off", "off+0"),
      ("--delay 22s:off:1s", "off+0 off+0"),
      ("--done 22s:gas", "off+0 off+0"),
      ("--done 22s:gas:9990ms", "off+0 off+0"),  // It comes again before the first has gone.
    )
    result = run_command("rehearse tiles.kiln --run {cue}")
    expect result.exit_code == 0 and not result.stdout.contains("Trouble")
    expect lateness() == "light+0 gas+0 {expected}" and Exec.signals.has(:kill)
  })
}

test "a command carries on if its step stays as it was" {
  with_kiln(() => {
    Exec.register("/bin/sh", Script { steps: [:sleep(5s)] }, ["off"])
    result = run_command("rehearse tiles.kiln --run --done 22s:gas:10s")
    expect result.stdout.ends_with("12s  gas    done\n20s  off    given\n")
    expect commands_run() == "light gas off" and not Exec.signals.has(:term)
  })
}

test "an ordinary command that hangs makes room for the next step at its new time" {
  with_kiln(() => {
    write_file("tiles.kiln", tiles.replace("gas at 10s", "gas at 20s"))
    Exec.register("/bin/sh", Script { steps: [:sleep(24h)] }, ["light"])
    (cue, stopped_at) =
      each(("--done 3s:gas", "12s"), ("--delay 3s:gas:5s", "24s"), ("--delay 3s:gas:1h", "30s"))
    expect run_command("rehearse tiles.kiln --run {cue}").stdout
      .contains(" {stopped_at} into the firing\n  Trouble The command for light ran out")
  })
}

test "a move that's said on waking gives no more time to a command that has run out of it" {
  with_kiln(() => {
    write_file("tiles.kiln", "timeout 1h\n{tiles}")
    Exec.register("/bin/sh", Script { steps: [:sleep(24h)] }, ["light"])
    expect run_command("rehearse tiles.kiln --run --sleep 1s:14s --delay 5s:off:1m").stdout
      .contains(" 15s into the firing\n  Trouble The command for light ran out")
  })
}

const repeating = """
  step soak at 8h
    run soak
    stale after 20m
    repeat 3 times every 2m
  step shut-off at 8h30m
    run shut-off
    essential
    repeat 3 times every 2m
  """

const all_soaks = "soak+0 soak+120 soak+240 soak+360"
const all_shut_offs = "shut-off+0 shut-off+120 shut-off+240 shut-off+360"

fn rehearse_source(source: Str, cues: Str = "") -> CommandResult {
  write_file("s.kiln", source)
  run_command("rehearse s.kiln {cues}")
}

test "a repeat is shown as usual, and changes neither Next nor the table" {
  with_kiln(() => {
    result = rehearse_source(repeating, each("", "--run"))
    expect result.exit_code == 0 and result.stdout.count("DO NOW") == 8
    expect result.stdout.contains("""
      Mon 17:02:00, 8h2m into the firing
        DO NOW  soak (soak, 2m late)
        Next    shut-off (shut-off, essential, in 28m, at 17:30)
      """)
    expect result.stdout.ends_with("""
      Mon 17:36:00, 8h36m into the firing
        DO NOW  shut-off (shut-off, essential, 6m late)

      Firing: no reminders are left
         8h  soak      given
      8h30m  shut-off  given

      """)
  })
}

test "repeats keep their times around another step, wherever the clock is set" {
  with_kiln(() => {
    source =
      repeating.replace("step shut", "step peep at 8h3m\nrun peep\nstale after 5m\nstep shut")
    expect rehearse_source(source, "--run --jump 8h1m:-1h").exit_code == 0
    expect lateness() == "soak+0 soak+120 peep+0 soak+240 soak+360 {all_shut_offs}"
  })
}

test "the turns that pass during a sleep make one reminder, and later ones keep their times" {
  with_kiln(() => {
    (cues, expected) = each(
      ("--sleep 8h1m:4m --sleep 8h20m:1h", "soak+0 soak+300 soak+360 shut-off+3000"),
      ("--sleep 7h:1h2m --sleep 8h31m:7d", "soak+120 soak+240 soak+360 shut-off+0 shut-off+604860"),
      ("--sleep 7h:1h20m", all_shut_offs),  // A step that's missed has no repeats.
    )
    result = rehearse_source(repeating, "--run {cues}")
    expect result.exit_code == 0 and lateness() == expected
    expect result.stdout.count("DO NOW") == Exec.calls.size
  })
}

test "a repeat that's stale or replaced is reported and not run, and is the last" {
  with_kiln(() => {
    (lines, cues, soaks, why) = each(
      ("stale after 4m", "", "soak+0 soak+120", "stale"),
      ("stale after 20m", "--sleep 8h1m:19m", "soak+0", "stale"),
      (
        "stale after 1h\nreplaced by shut-off",
        "--sleep 8h1m:29m",
        "soak+0",
        "replaced by shut-off",
      ),
    )
    result = rehearse_source(repeating.replace("stale after 20m", lines), "--run {cues}")
    expect result.exit_code == 0 and lateness() == "{soaks} {all_shut_offs}"
    expect result.stdout.contains("  Missed  soak (soak, a repeat, {why})\n")
    expect result.stdout.count("Missed") == 1 and result.stdout.contains("soak      given")
  })
}

test "a repeat's failure is reported, but isn't retried and doesn't change the exit code" {
  with_kiln(() => {
    does_soak_work = each(true, false)
    Exec.register("/bin/sh", Script { code: 7 })
    Exec.register_once("/bin/sh", Script {}, ["shut-off"])
    if does_soak_work { Exec.register_once("/bin/sh", Script {}, ["soak"]) }

    result = rehearse_source(repeating, "--run")
    expect lateness() == "{all_soaks} {all_shut_offs}"
    expect result.exit_code == if does_soak_work { 0 } else { 3 }
    expect result.stdout.count("The command for shut-off exited with code 7.\n") == 3
    expect result.stdout.ends_with("shut-off  given\n")
  })
}

test "a repeat neither waits for a command nor cuts one short, and the last one gets its time" {
  with_kiln(() => {
    Exec.register("/bin/sh", Script { steps: [:sleep(20s)] })
    result = rehearse_source(repeating.replace("every 2m", "every 3s"), "--run")
    expect lateness() == "soak+0 soak+3 soak+6 soak+9 shut-off+0 shut-off+3 shut-off+6 shut-off+9"
    expect result.exit_code == 0 and not result.stdout.contains("Trouble")
    expect not Exec.signals.has(:term)
  })
}

test "a repeat's command that hangs is stopped before the next step" {
  with_kiln(() => {
    Exec.register("/bin/sh", Script { steps: [:sleep(24h)] }, ["soak"])
    Exec.register_once("/bin/sh", Script {}, ["soak"])
    result = rehearse_source(repeating.replace("8h30m", "8h6m10s"), "--run")
    expect result.stdout.contains(" 8h6m9s into the firing\n  Trouble The command for soak ran out")
    expect result.exit_code == 0 and lateness() == "{all_soaks} {all_shut_offs}"
  })
}

test "a rehearsal ends though its repeats go past the last time that the clocks can hold" {
  with_kiln(() => {
    expect rehearse_source("{shut_off}repeat 99 times every 9000y").stdout.ends_with("off  given\n")
  })
}

test "the repeats that fall while an essential step is being retried are dropped" {
  with_kiln(() => {
    (failures, seconds, repeat, expected) = each(
      (3, 0s, "4 times every 30s", "0 10 20 80 90 120"),
      (1, 0s, "2 times every 10s", "0 10 20"),  // The first falls at the retry's very moment.
      (3, 0s, "2 times every 30s", "0 10 20 80"),
      (1, 8s, "5 times every 7s", "0 7 18 28 35"),  // The first attempt isn't a retry.
      (10, 0s, "2 times every 5m", "0 10 20 80 140 200 260 320 380 440 600"),
    )
    Exec.register("/bin/sh", Script { steps: [:sleep(seconds)] })
    for _ in 0..failures {
      Exec.register_once("/bin/sh", Script { steps: [:sleep(seconds)], code: 7 }, ["off"])
    }

    result = rehearse_source("{shut_off}repeat {repeat}", "--run")
    expect seconds_late() == expected and result.exit_code == if failures == 10 { 3 } else { 0 }
  })
}

test "another step's repeats aren't dropped meanwhile" {
  with_kiln(() => {
    for _ in 0..3 { Exec.register_once("/bin/sh", Script { code: 7 }, ["off"]) }
    vent = "step vent after 5s\nrun vent\nstale after 1h\nrepeat 2 times every 30s"
    expect rehearse_source("{shut_off}{vent}", "--run").exit_code == 0
    expect lateness() == "off+0 vent+0 off+10 off+20 vent+30 vent+60 off+80"
  })
}

test "done ends the repeats of its step and those above, and a step that comes afresh has them all" {
  with_kiln(() => {
    (cues, expected) = each(
      ("--done 4h15m:soak --done 4h48m:shut-off", "shut-off+0 shut-off+120"),
      ("--done 4h15m:gas --done 8h18m:soak", "soak+0 soak+120 {all_shut_offs}"),
      ("--done 4h15m:gas:15m --delay 8h3m:soak:20m", "soak+0 soak+120 {all_soaks} {all_shut_offs}"),
      ("--delay 4h15m:soak:1h", "gas+1200 gas+1800 gas+2400 gas+3000 {all_soaks} {all_shut_offs}"),
      // The shut-off comes afresh if its new time is still ahead, and otherwise stays as it was.
      ("--done 4h15m:soak --done 4h48m:soak:29m", "shut-off+0 shut-off+120 {all_shut_offs}"),
      ("--done 4h15m:soak --done 4h48m:soak:31m", all_shut_offs),
    )
    gas = "step gas at 4h\nrun gas\nstale after 2h\nrepeat 5 times every 10m\n"
    expect rehearse_source("{gas}{repeating}", "--run {cues}").exit_code == 0
    expect lateness() == "gas+0 gas+600 {expected}"
  })
}

test "a repeat's command is stopped just if its step is done or comes afresh" {
  with_kiln(() => {
    Exec.register("/bin/sh", Script { steps: [:sleep(10s)] })
    (cue, is_stopped) = each(
      ("--done 8h2m5s:soak", true),
      ("--delay 8h2m5s:soak:1m", true),
      ("--delay 8h2m5s:shut-off:1m", false),
      ("--done 8h2m5s:shut-off", false),
    )
    result = rehearse_source(repeating, "--run {cue}")
    expect result.exit_code == 0 and not result.stdout.contains("Trouble")
    expect Exec.signals.has(:term) == is_stopped
  })
}

test "an essential step's repeats end once its replacement is due, but not once it's stale" {
  with_kiln(() => {
    (cues, failures, expected) = each(
      ("", 0, "gas+0 gas+1200 off+0"),
      ("--delay 8h10m:off:30m", 0, "gas+0 gas+1200 gas+2400 off+0"),  // One falls at that moment.
      ("--sleep 8h10m:20m", 0, "gas+0 off+0"),
      ("--sleep 7h50m:45m", 2, "gas+2100 off+300 gas+2110 gas+2120"),
    )
    for _ in 0..failures { Exec.register_once("/bin/sh", Script { code: 7 }, ["gas"]) }
    source = """
      step gas at 8h
        run gas
        essential
        {each("", "stale after 5m")}
        replaced by off
        repeat {each(3, 4)} times every 20m
      step off at 8h30m
        run off
        essential
      """
    result = rehearse_source(source, "--run {cues}")
    expect result.exit_code == 0 and lateness() == expected
    expect result.stdout.contains("  Missed  gas (gas, essential, a repeat, replaced by off)\n")
    expect result.stdout.count("Missed") == 1 and result.stdout.contains("gas  given")
  })
}
