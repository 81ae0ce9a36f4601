// Commands that fail or hang, and trying an essential one again.
import exec { Script }
import unix
import server/scenarios { run_command, set_disk_fault, wait, write_file }
import /src/helpers { commands_run, started }
import ./harness {
  Length, TimedStep, TimedSteps, launch, let_uptime_run, register_timed, state_folder, tiles,
  with_laptop,
}

with scenarios

// Fires the steps after an essential `off`, and returns what became of them: when each command
// started, and which were stopped.
fn beside_shut_off(steps: [TimedStep], off: Script, is_disk_stalled: Bool) -> List<Text> {
  var events = List<Text>()
  with_laptop((edit _kernel) => {
    Exec.register("/bin/sh", off, ["off"])
    write_file(
      "timed.kiln",
      "timeout 1m\nstep off at 0s\nrun off\nessential\n{register_timed(steps)}",
    )
    earlier_starts = started().size
    kiln = launch("start timed.kiln")
    let_uptime_run()
    if is_disk_stalled { set_disk_fault(:stalled(state_folder)) }
    wait(4m)
    set_disk_fault(:ok)
    kiln.signal(:kill)

    for one in started()[earlier_starts..] {
      if one.step != "off" { events.push("{one.step} started {one.seconds_late}s late") }
    }

    for line in kiln.stdout().lines() {
      if line.contains("The command for s") { events.push(line) }
    }
  })

  events
}

test "commands that hang don't delay others that are due with them" {
  with_laptop((edit kernel) => {
    write_file("tiles.kiln", tiles.replace("replaced by off", "").replace("after 3s", "after 1h"))
    Exec.register("/bin/sh", Script { steps: [:sleep(24h)], ignores_signals: true })
    _ = launch("start tiles.kiln")
    kernel.sleep_for(10m)
    wait(1s)
    expect commands_run() == "light gas off"
  })
}

test "the shut-off comes through though the network is down for 25s as it falls due" {
  with_laptop((edit kernel) => {
    Exec.register("/bin/sh", Script { code: 7 }, ["off"])
    kiln = launch("start tiles.kiln")
    kernel.run_for(8 + 25)
    Exec.register("/bin/sh", Script {}, ["off"])
    kernel.run_for(54)
    expect commands_run() == "light gas off off off" and kiln.exit_code() is none
    kernel.run_for(1)
    expect commands_run() == "light gas off off off off" and kiln.exit_code() == 0
  })
}

test "a real firing keeps trying past the tenth attempt, until it's stopped and abandoned" {
  with_laptop((edit kernel) => {
    Exec.register("/bin/sh", Script { code: 7 }, ["off"])
    kiln = launch("start tiles.kiln")
    for _ in 0..15 {
      kernel.sleep_for(1h)
      kernel.run_for(1)
    }

    expect commands_run() == "light{" off".repeat(15)}" and kiln.exit_code() is none
    expect kiln.stdout().count("DO NOW  off") == 15
    expect kiln.stdout().count("It will be tried again.") == 15
    kiln.signal(:int)
    expect kiln.wait_for_exit(1s) is not none
    expect run_command("abandon").stdout.contains("Left    off")
    expect launch("resume").stderr() == "kiln: no firing has been started\n"
  })
}

test "resume and start go on trying, with one attempt if any fell due while it was stopped" {
  with_laptop((edit kernel) => {
    Exec.register("/bin/sh", Script { code: 7 }, ["off"])
    first = launch("start tiles.kiln")
    kernel.run_for(8 + 20)
    first.signal(each(unix.SignalKind.kill, :int))

    (stopped_for, attempts, next_in) = each((50s, 3, 10), (3h, 4, 60))
    kernel.sleep_for(stopped_for)
    second = launch(each("resume", "start tiles.kiln"))
    kernel.run_for(next_in - 1)
    expect commands_run() == "light gas{" off".repeat(attempts)}"
    Exec.register("/bin/sh", Script {}, ["off"])
    kernel.run_for(1)
    expect commands_run() == "light gas{" off".repeat(attempts + 1)}" and second.exit_code() == 0
  })
}

test "an interrupted command is run again only if it's essential" {
  with_laptop((edit kernel) => {
    for name in ["light", "off"] {
      Exec.register_once("/bin/sh", Script { steps: [:sleep(1h)] }, [name])
    }

    signal: unix.SignalKind = each(:kill, :int, :term, :hup)
    first = launch("start tiles.kiln")
    first.signal(signal)
    expect first.wait_for_exit(2s) is not none
    expect first.stdout().contains("Stopped") == (signal != :kill)

    second = launch("resume")
    expect second.stdout().contains("Unsure  light (light, due 0s ago, interrupted)")
    kernel.run_for(8)
    second.signal(signal)
    expect second.wait_for_exit(2s) is not none
    expect launch("resume").exit_code() == 0 and commands_run() == "light gas off off"
  })
}

test "other steps go the same way, whether an essential command works or keeps failing" (
  steps: TimedSteps,
  fails_after: Length,
  is_disk_stalled: Bool,
) {
  set_time_limit(120s)
  undisturbed = beside_shut_off(steps, Script {}, is_disk_stalled)
  expect undisturbed.count(event => event.contains("started")) == steps.size

  failing = Script { steps: [:sleep(fails_after * 1s)], code: 7 }
  expect beside_shut_off(steps, failing, is_disk_stalled) == undisturbed
}
