// These tests run real firings through the real main, on a simulated laptop.
import exec { Script }
import unix
import server/scenarios {
  move_clock, power_loss, remove_file, run_command, set_disk_fault, start_command, wait, write_file,
}
import ./helpers { commands_run, from_hex, seconds_late, started }
import ./live/harness {
  Kernel, Length, TimedStep, TimedSteps, launch, let_uptime_run, register_timed, saved_file,
  state_folder, tiles, with_laptop,
}

with scenarios

test "each command runs at its time, wherever the clock is set" {
  with_laptop((edit kernel) => {
    kiln = launch("start tiles.kiln")
    move_clock(each(5h, -5h))
    kernel.run_for(3)
    expect commands_run() == "light"
    kernel.run_for(1)
    expect commands_run() == "light gas"
    kernel.run_for(3)
    expect commands_run() == "light gas"
    kernel.run_for(1)
    expect commands_run() == "light gas off" and kiln.wait_for_exit(1s) == 0
    expect kiln.stdout().count("The clock was set") == 1 and not kiln.stdout().contains("slept")
  })
}

test "waking is noticed within a second" {
  with_laptop((edit kernel) => {
    kiln = launch("start tiles.kiln")
    kernel.sleep_for(3h)
    kernel.run_for(1)
    expect kiln.exit_code() == 0 and commands_run() == "light off"
    expect kiln.stdout().contains("The laptop slept for 3h.")
      and not kiln.stdout().contains("Clock")
    expect kiln.stdout().contains("Missed  gas")
  })
}

test "a firing carries on if /proc/uptime can't be read, but doesn't begin" {
  with_laptop((edit _kernel) => {
    kiln = launch("start tiles.kiln")
    remove_file("/proc/uptime")
    wait(7s)
    expect commands_run() == "light gas"
    expect kiln.wait_for_exit(2s) == 0 and commands_run() == "light gas off"
    expect launch("start tiles.kiln").stderr() == "kiln: /proc/uptime: no such file or folder\n"
  })
}

test "after a power cut, it counts from the clock as it was last set" {
  with_laptop((edit kernel) => {
    _ = launch("start tiles.kiln")
    move_clock(-6h)
    kernel.run_for(1)
    power_loss()
    remove_file("tiles.kiln")
    move_clock(2h)
    kernel = Kernel.boot("second")
    second = launch("resume")
    expect second.stdout().contains("The laptop restarted. By its clock, 2h")
    expect second.exit_code() == 0 and commands_run() == "light off"
  })
}

test "an interrupted command is run again only if it's essential" {
  with_laptop((edit kernel) => {
    for name in ["light", "off"] {
      Exec.register_once("/bin/sh", Script { steps: [:sleep(1h)] }, [name])
    }

    signal: unix.SignalKind = each(:kill, :int, :term, :hup)
    first = launch("start tiles.kiln")
    first.signal(signal)
    expect first.wait_for_exit(2s) is not none
    expect first.stdout().contains("Stopped") == (signal != :kill)

    second = launch("resume")
    expect second.stdout().contains("Unsure  light (light, due 0s ago, interrupted)")
    kernel.run_for(8)
    second.signal(signal)
    expect second.wait_for_exit(2s) is not none
    expect launch("resume").exit_code() == 0 and commands_run() == "light gas off off"
  })
}

test "the shut-off comes through though the network is down for 25s as it falls due" {
  with_laptop((edit kernel) => {
    Exec.register("/bin/sh", Script { code: 7 }, ["off"])
    kiln = launch("start tiles.kiln")
    kernel.run_for(8 + 25)
    Exec.register("/bin/sh", Script {}, ["off"])
    kernel.run_for(54)
    expect commands_run() == "light gas off off off" and kiln.exit_code() is none
    kernel.run_for(1)
    expect commands_run() == "light gas off off off off" and kiln.exit_code() == 0
  })
}

test "a real firing keeps trying past the tenth attempt, until it's stopped and abandoned" {
  with_laptop((edit kernel) => {
    Exec.register("/bin/sh", Script { code: 7 }, ["off"])
    kiln = launch("start tiles.kiln")
    for _ in 0..15 {
      kernel.sleep_for(1h)
      kernel.run_for(1)
    }

    expect commands_run() == "light{" off".repeat(15)}" and kiln.exit_code() is none
    expect kiln.stdout().count("DO NOW  off") == 15
    expect kiln.stdout().count("It will be tried again.") == 15
    kiln.signal(:int)
    expect kiln.wait_for_exit(1s) is not none
    expect run_command("abandon").stdout.contains("Left    off")
    expect launch("resume").stderr() == "kiln: no firing has been started\n"
  })
}

test "resume and start go on trying, with one attempt if any fell due while it was stopped" {
  with_laptop((edit kernel) => {
    Exec.register("/bin/sh", Script { code: 7 }, ["off"])
    first = launch("start tiles.kiln")
    kernel.run_for(8 + 20)
    first.signal(each(unix.SignalKind.kill, :int))

    (stopped_for, attempts, next_in) = each((50s, 3, 10), (3h, 4, 60))
    kernel.sleep_for(stopped_for)
    second = launch(each("resume", "start tiles.kiln"))
    kernel.run_for(next_in - 1)
    expect commands_run() == "light gas{" off".repeat(attempts)}"
    Exec.register("/bin/sh", Script {}, ["off"])
    kernel.run_for(1)
    expect commands_run() == "light gas{" off".repeat(attempts + 1)}" and second.exit_code() == 0
  })
}

// A build that stopped at three attempts saved these, for `off` at 0s and `look` at 2m.
const saved_after_two_failures = """
  4b494c4ec4e55462866c2db36caa8dc1958dd62df046466972696e67462f686572652f1a80969800
  a202c74a4bddc24e9d1b002d310103887e14162cdf30ad42828bebd9edd97af61b80c3c901436f66
  66436f66660060436f6666e001c072e8887e14162cdf30ad42828bebd9edd97af61b80c3c901446c
  6f6f6b446c6f6f6b1b000e270760446c6f6f6b1b00a493d600841c004171338acce31c80889e2a01
  4566697273741ec65da33ea168061a88599b
  """

const saved_after_giving_up = """
  4b494c4ee9172e85866c2db36caa8dc1958dd62df046466972696e67462f686572652f1b002d3101
  00a202c74a4bddc0182f887e14162cdf30ad42828bebd9edd97af61b80c3c901436f6666436f6666
  0060436f6666e001c072e8887e14162cdf30ad42828bebd9edd97af61b80c3c901446c6f6f6b446c
  6f6f6b1b000e270760446c6f6f6b1b00a493d600841c004171338acce31c001f372b014566697273
  741e3a633d3fa168061b385f3501
  """

test "a step that an earlier build gave up stays given up, and one that it was trying goes on" {
  with_laptop((edit kernel) => {
    (hex, expected, exit_code) =
      each((saved_after_giving_up, "look", 3), (saved_after_two_failures, "off off look", 0))
    write_file(saved_file, from_hex(hex))
    Exec.register_once("/bin/sh", Script { code: 7 }, ["off"])
    kernel.sleep_for(30s)
    kiln = launch("resume")
    kernel.run_for(90)
    expect commands_run() == expected and kiln.exit_code() == exit_code
  })
}

test "the reminders go on when nothing reads the output" {
  with_laptop((edit kernel) => {
    kiln = launch("start tiles.kiln")
    kiln.close_output()
    kernel.run_for(8)
    expect commands_run() == "light gas off" and kiln.exit_code() == 1
  })
}

test "a terminal's bell rings when there's something to do" {
  with_laptop((edit kernel) => {
    logged = start_command("--state other start tiles.kiln")
    kiln = start_command("start tiles.kiln", has_terminal: true)
    kernel.run_for(8)
    expect kiln.terminal_output().count("\u{7}") == 3
    expect logged.exit_code() == 0 and not logged.stdout().contains("\u{7}")
  })
}

test "after a reboot with a wrong clock, the potter can say how far the firing has got" {
  with_laptop((edit kernel) => {
    write_file("tiles.kiln", tiles.replace("4s", "4h"))
    launch("start tiles.kiln").signal(:kill)
    expect run_command("resume --elapsed 3h").stderr.contains("the laptop hasn't restarted")

    move_clock(1000h)
    kernel = Kernel.boot("second")
    expect run_command("resume --elapsed 1h").stderr
      == "kiln: the firing began at least 1h23m20s ago\n"
    expect launch("resume --elapsed 4h30m").stdout().contains("""
        Away    It's been 4h30m since the last save.
        DO NOW  gas (gas, 30m late)
      """)
    expect commands_run() == "light gas"
  })
}

test "after a reboot with a clock that went back, it says so and counts the new uptime" {
  with_laptop((edit kernel) => {
    write_file("tiles.kiln", tiles.replace("4s", "4h"))
    launch("start tiles.kiln").signal(:kill)
    move_clock(-1000h)
    kernel = Kernel.boot("second", uptime: 600)
    expect launch("resume").stdout().contains("""
       10m into the firing
        Resumed Test tiles.
        Away    The laptop restarted, and its clock went back. At least 10m has passed.
        Now     Nothing needs doing.
      """)
  })
}

test "the potter can put the time right after she has seen that the reboot's clock was wrong" {
  with_laptop((edit kernel) => {
    write_file("tiles.kiln", tiles.replace("4s", "4h"))
    launch("start tiles.kiln").signal(:kill)
    move_clock(-1000h)
    kernel = Kernel.boot("second", uptime: 600)
    launch("resume").signal(:kill)

    kiln = launch("resume --elapsed 4h30m")
    expect kiln.stderr() == "" and kiln.stdout().contains("""
        Moved   The firing is moved on by 4h20m, as you asked.
        DO NOW  gas (gas, 30m late)
      """)
    kiln.signal(:kill)
    expect run_command("resume --elapsed 4h").stderr
      == "kiln: the firing has already been resumed and has reached 4h30m, so it can't go back\n"
    expect commands_run() == "light gas"
  })
}

test "a reminder that goes stale because the laptop sleeps during a save isn't run" {
  with_laptop((edit kernel) => {
    kiln = launch("start tiles.kiln")
    kernel.run_for(3)
    set_disk_fault(:slow(1s))
    kernel.run_for(1)  // It has taken up `gas`, and is saving that.
    expect commands_run() == "light"
    kernel.sleep_for(3h)
    set_disk_fault(:ok)
    expect kiln.wait_for_exit(20s) == 0 and commands_run() == "light off"
    expect kiln.stdout().contains("Missed  gas")
  })
}

// Fires the steps after an essential `off`, and returns what became of them: when each command
// started, and which were stopped.
fn beside_shut_off(steps: [TimedStep], off: Script, is_disk_stalled: Bool) -> List<Text> {
  var events = List<Text>()
  with_laptop((edit _kernel) => {
    Exec.register("/bin/sh", off, ["off"])
    write_file(
      "timed.kiln",
      "timeout 1m\nstep off at 0s\nrun off\nessential\n{register_timed(steps)}",
    )
    earlier_starts = started().size
    kiln = launch("start timed.kiln")
    let_uptime_run()
    if is_disk_stalled { set_disk_fault(:stalled(state_folder)) }
    wait(4m)
    set_disk_fault(:ok)
    kiln.signal(:kill)

    for one in started()[earlier_starts..] {
      if one.step != "off" { events.push("{one.step} started {one.seconds_late}s late") }
    }

    for line in kiln.stdout().lines() {
      if line.contains("The command for s") { events.push(line) }
    }
  })

  events
}

test "other steps go the same way, whether an essential command works or keeps failing" (
  steps: TimedSteps,
  fails_after: Length,
  is_disk_stalled: Bool,
) {
  set_time_limit(120s)
  undisturbed = beside_shut_off(steps, Script {}, is_disk_stalled)
  expect undisturbed.count(event => event.contains("started")) == steps.size

  failing = Script { steps: [:sleep(fails_after * 1s)], code: 7 }
  expect beside_shut_off(steps, failing, is_disk_stalled) == undisturbed
}

test "commands that hang don't delay others that are due with them" {
  with_laptop((edit kernel) => {
    write_file("tiles.kiln", tiles.replace("replaced by off", "").replace("after 3s", "after 1h"))
    Exec.register("/bin/sh", Script { steps: [:sleep(24h)], ignores_signals: true })
    _ = launch("start tiles.kiln")
    kernel.sleep_for(10m)
    wait(1s)
    expect commands_run() == "light gas off"
  })
}

// The last build without repeats saved this for tiles.kiln, after `delay gas 2s`.
const saved_before_repeats = """
  4b494c4ee1e90370876c2db36cba78aa8dc1958dd62df04a546573742074696c6573462f68657265
  2fa105503bad42d85da1a099cbc109bf1a80841e1a808d5b1fef4eae5f1c54107101401a40420f00
  a303c74a53654bddc082a6e0887e14162cdf30ad42828bebd9edd97af61b80c3c901456c69676874
  456c696768740060456c696768741ac0c62d00c072e81a808d5b887e14162cdf30ad42828bebd9ed
  d97af61b80c3c90143676173436761731a00093da102df30ad42436f66661a00127a436761731b00
  a493d600c072e81a809698887e14162cdf30ad42828bebd9edd97af61b80c3c901436f6666436f66
  661a00127a60436f6666e001841c004171338acce31c4034152a014566697273741eb699273ea168
  061a08921f
  """

test "a firing that was saved before there were repeats continues, and doesn't gain any" {
  with_laptop((edit kernel) => {
    write_file(saved_file, from_hex(saved_before_repeats))
    write_file("more.kiln", "{tiles}\nrepeat 3 times every 1s")
    kernel.run_for(1)
    expect run_command("start more.kiln").stderr.contains("on a different schedule")
    kiln = launch(each("resume", "start tiles.kiln"))
    kernel.run_for(8)
    expect commands_run() == "gas"
    kernel.run_for(1)
    expect commands_run() == "gas off" and kiln.exit_code() == 0
  })
}

test "a restart gives no repeat again, even one whose command it cut off" {
  with_laptop((edit kernel) => {
    kind = each("essential", "stale after 1h")
    write_file("off.kiln", "step off at 0s\nrun off\n{kind}\nrepeat 4 times every 3s")
    Exec.register("/bin/sh", Script { steps: [:sleep(1h)] })
    Exec.register_once("/bin/sh", Script {})
    first = launch("start off.kiln")
    kernel.run_for(3)
    first.signal(each(unix.SignalKind.kill, :int))
    expect first.wait_for_exit(2s) is not none
    expect run_command("status").stdout.ends_with("Firing: under way\n0s  off  given\n")

    launch("resume").signal(:kill)
    expect seconds_late() == "0 3"
    Exec.register("/bin/sh", Script {})
    kernel.run_for(7)
    second = launch(each("resume", "start off.kiln"))
    kernel.run_for(2)
    expect seconds_late() == "0 3 10 12" and second.exit_code() == 0
  })
}

test "a step that was interrupted still has its repeats, and each rings the bell" {
  with_laptop((edit kernel) => {
    write_file("gas.kiln", "step gas at 0s\nrun gas\nstale after 1h\nrepeat 2 times every 2s")
    Exec.register_once("/bin/sh", Script { steps: [:sleep(1h)] })
    launch("start gas.kiln").signal(:kill)
    kiln = start_command("resume", has_terminal: true)
    kernel.run_for(4)
    expect seconds_late() == "0 2 4" and kiln.exit_code() == 0
    expect kiln.terminal_output().count("\u{7}") == 2
    expect kiln.terminal_output().contains("gas  interrupted")
  })
}

test "a sleep during the save of a step or a repeat makes one reminder, or none if it's stale" {
  with_laptop((edit kernel) => {
    (saved_at, asleep, expected) = each((4, 1m, 1), (8, 1m, 2), (4, 1h, 0), (8, 1h, 1))
    write_file("gas.kiln", "step gas at 4s\nrun gas\nstale after 1h\nrepeat 5 times every 4s")
    kiln = launch("start gas.kiln")
    kernel.run_for(saved_at - 1)
    set_disk_fault(:slow(1s))
    kernel.run_for(1)
    expect Exec.calls.size == saved_at / 4 - 1
    kernel.sleep_for(asleep)
    set_disk_fault(:ok)
    expect kiln.wait_for_exit(20s) == 0 and Exec.calls.size == expected
  })
}
