// These tests run real firings through the real main, on a simulated laptop.
import exec { Script }
import io
import unix
import server/scenarios {
  main_host, move_clock, power_loss, read_file, read_file_bytes, remove_file, run_command,
  set_disk_fault, start_command, wait, write_file,
}
import ./helpers { commands_run, from_hex, seconds_late, started }
import ./live/harness {
  Kernel, Length, TimedStep, TimedSteps, cannot_save, launch, let_uptime_run, register_timed,
  saved_bytes, saved_file, state_folder, tiles, with_laptop,
}

with scenarios

test "each command runs at its time, wherever the clock is set" {
  with_laptop((edit kernel) => {
    kiln = launch("start tiles.kiln")
    move_clock(each(5h, -5h))
    kernel.run_for(3)
    expect commands_run() == "light"
    kernel.run_for(1)
    expect commands_run() == "light gas"
    kernel.run_for(3)
    expect commands_run() == "light gas"
    kernel.run_for(1)
    expect commands_run() == "light gas off" and kiln.wait_for_exit(1s) == 0
    expect kiln.stdout().count("The clock was set") == 1 and not kiln.stdout().contains("slept")
  })
}

test "waking is noticed within a second" {
  with_laptop((edit kernel) => {
    kiln = launch("start tiles.kiln")
    kernel.sleep_for(3h)
    kernel.run_for(1)
    expect kiln.exit_code() == 0 and commands_run() == "light off"
    expect kiln.stdout().contains("The laptop slept for 3h.")
      and not kiln.stdout().contains("Clock")
    expect kiln.stdout().contains("Missed  gas")
  })
}

test "a firing carries on if /proc/uptime can't be read, but doesn't begin" {
  with_laptop((edit _kernel) => {
    kiln = launch("start tiles.kiln")
    remove_file("/proc/uptime")
    wait(7s)
    expect commands_run() == "light gas"
    expect kiln.wait_for_exit(2s) == 0 and commands_run() == "light gas off"
    expect launch("start tiles.kiln").stderr() == "kiln: /proc/uptime: no such file or folder\n"
  })
}

test "after a kill, the same command continues the firing, wherever the clock is set" {
  with_laptop((edit kernel) => {
    first = launch("start tiles.kiln")
    kernel.run_for(1)
    first.signal(:kill)
    move_clock(9h)
    kernel.run_for(2)
    second = launch("start tiles.kiln")
    expect second.stdout().contains("""
       3s into the firing
        Resumed Test tiles.
        Note    No new firing has begun. For that, stop this one, abandon it and start again.
        Away    It's been 3s since the last save.
        Clock   The clock was set forward 9h1s. No hold has changed.
        Now     Nothing needs doing.
      """)
    kernel.run_for(5)
    expect second.exit_code() == 0 and commands_run() == "light gas off"
  })
}

test "after a power cut, it counts from the clock as it was last set" {
  with_laptop((edit kernel) => {
    _ = launch("start tiles.kiln")
    move_clock(-6h)
    kernel.run_for(1)
    power_loss()
    remove_file("tiles.kiln")
    move_clock(2h)
    kernel = Kernel.boot("second")
    second = launch("resume")
    expect second.stdout().contains("The laptop restarted. By its clock, 2h")
    expect second.exit_code() == 0 and commands_run() == "light off"
  })
}

test "with no news, progress is saved every 30s" {
  with_laptop((edit kernel) => {
    (seconds, unsaved) = each((29, 29), (30, 0), (59, 29), (60, 0))
    write_file("tiles.kiln", tiles.replace("4s", "4h"))
    kiln = launch("start tiles.kiln")
    kernel.run_for(seconds)
    kiln.signal(:kill)
    expect run_command("status").stdout.contains("It's been {unsaved}s since the last save.")
  })
}

test "a missed reminder is saved as missed at once" {
  with_laptop((edit kernel) => {
    write_file("tiles.kiln", tiles.replace("after 4s", "after 4h"))
    kiln = launch("start tiles.kiln")
    kernel.sleep_for(3h)
    kernel.run_for(1)
    kiln.signal(:kill)
    expect run_command("status").stdout.contains("gas    missed: stale")
  })
}

test "a signal saves the firing before it ends the program" {
  with_laptop((edit kernel) => {
    kiln = launch("start tiles.kiln")
    kernel.run_for(3)
    kiln.signal(:term)
    expect kiln.wait_for_exit(1s) is not none
    expect run_command("status").stdout.contains("It's been 0s since the last save.")
  })
}

test "a signal that comes during a save doesn't lose the reminder that's being saved" {
  with_laptop((edit kernel) => {
    kiln = launch("start tiles.kiln")
    kernel.run_for(3)
    set_disk_fault(:slow(1s))
    kernel.run_for(1)
    expect commands_run() == "light"
    kiln.signal(:term)
    set_disk_fault(:ok)
    expect kiln.wait_for_exit(5s) is not none and commands_run() == "light gas"
    expect kiln.stdout().contains("DO NOW  gas") and not kiln.stdout().contains("Trouble")
  })
}

test "an interrupted command is run again only if it's essential" {
  with_laptop((edit kernel) => {
    for name in ["light", "off"] {
      Exec.register_once("/bin/sh", Script { steps: [:sleep(1h)] }, [name])
    }

    signal: unix.SignalKind = each(:kill, :int, :term, :hup)
    first = launch("start tiles.kiln")
    first.signal(signal)
    expect first.wait_for_exit(2s) is not none
    expect first.stdout().contains("Stopped") == (signal != :kill)

    second = launch("resume")
    expect second.stdout().contains("Unsure  light (light, due 0s ago, interrupted)")
    kernel.run_for(8)
    second.signal(signal)
    expect second.wait_for_exit(2s) is not none
    expect launch("resume").exit_code() == 0 and commands_run() == "light gas off off"
  })
}

test "the shut-off comes through though the network is down for 25s as it falls due" {
  with_laptop((edit kernel) => {
    Exec.register("/bin/sh", Script { code: 7 }, ["off"])
    kiln = launch("start tiles.kiln")
    kernel.run_for(8 + 25)
    Exec.register("/bin/sh", Script {}, ["off"])
    kernel.run_for(54)
    expect commands_run() == "light gas off off off" and kiln.exit_code() is none
    kernel.run_for(1)
    expect commands_run() == "light gas off off off off" and kiln.exit_code() == 0
  })
}

test "a real firing keeps trying past the tenth attempt, until it's stopped and abandoned" {
  with_laptop((edit kernel) => {
    Exec.register("/bin/sh", Script { code: 7 }, ["off"])
    kiln = launch("start tiles.kiln")
    for _ in 0..15 {
      kernel.sleep_for(1h)
      kernel.run_for(1)
    }

    expect commands_run() == "light{" off".repeat(15)}" and kiln.exit_code() is none
    expect kiln.stdout().count("DO NOW  off") == 15
    expect kiln.stdout().count("It will be tried again.") == 15
    kiln.signal(:int)
    expect kiln.wait_for_exit(1s) is not none
    expect run_command("abandon").stdout.contains("Left    off")
    expect launch("resume").stderr() == "kiln: no firing has been started\n"
  })
}

test "resume and start go on trying, with one attempt if any fell due while it was stopped" {
  with_laptop((edit kernel) => {
    Exec.register("/bin/sh", Script { code: 7 }, ["off"])
    first = launch("start tiles.kiln")
    kernel.run_for(8 + 20)
    first.signal(each(unix.SignalKind.kill, :int))

    (stopped_for, attempts, next_in) = each((50s, 3, 10), (3h, 4, 60))
    kernel.sleep_for(stopped_for)
    second = launch(each("resume", "start tiles.kiln"))
    kernel.run_for(next_in - 1)
    expect commands_run() == "light gas{" off".repeat(attempts)}"
    Exec.register("/bin/sh", Script {}, ["off"])
    kernel.run_for(1)
    expect commands_run() == "light gas{" off".repeat(attempts + 1)}" and second.exit_code() == 0
  })
}

// A build that stopped at three attempts saved these, for `off` at 0s and `look` at 2m.
const saved_after_two_failures = """
  4b494c4ec4e55462866c2db36caa8dc1958dd62df046466972696e67462f686572652f1a80969800
  a202c74a4bddc24e9d1b002d310103887e14162cdf30ad42828bebd9edd97af61b80c3c901436f66
  66436f66660060436f6666e001c072e8887e14162cdf30ad42828bebd9edd97af61b80c3c901446c
  6f6f6b446c6f6f6b1b000e270760446c6f6f6b1b00a493d600841c004171338acce31c80889e2a01
  4566697273741ec65da33ea168061a88599b
  """

const saved_after_giving_up = """
  4b494c4ee9172e85866c2db36caa8dc1958dd62df046466972696e67462f686572652f1b002d3101
  00a202c74a4bddc0182f887e14162cdf30ad42828bebd9edd97af61b80c3c901436f6666436f6666
  0060436f6666e001c072e8887e14162cdf30ad42828bebd9edd97af61b80c3c901446c6f6f6b446c
  6f6f6b1b000e270760446c6f6f6b1b00a493d600841c004171338acce31c001f372b014566697273
  741e3a633d3fa168061b385f3501
  """

test "a step that an earlier build gave up stays given up, and one that it was trying goes on" {
  with_laptop((edit kernel) => {
    (hex, expected, exit_code) =
      each((saved_after_giving_up, "look", 3), (saved_after_two_failures, "off off look", 0))
    write_file(saved_file, from_hex(hex))
    Exec.register_once("/bin/sh", Script { code: 7 }, ["off"])
    kernel.sleep_for(30s)
    kiln = launch("resume")
    kernel.run_for(90)
    expect commands_run() == expected and kiln.exit_code() == exit_code
  })
}

test "resume never begins a firing, and start begins another once the last is over" {
  with_laptop((edit kernel) => {
    expect launch("resume").stderr() == "kiln: no firing has been started\n"
    _ = launch("start tiles.kiln")
    kernel.run_for(8)
    expect launch("resume").stdout().starts_with("Test tiles: no reminders are left")
    expect commands_run() == "light gas off"
    expect launch("start tiles.kiln").stdout().contains("Begun")
  })
}

fn command_folders() -> Text { started().map(one => one.folder).join(" ") }

const note =
  "  Note    No new firing has begun. For that, stop this one, abandon it and start again.\n"

test "start says that it began nothing when it continues last week's firing" {
  with_laptop((edit kernel) => {
    launch("start tiles.kiln").signal(:int)
    kernel.run_for(1)
    kernel.sleep_for(24h * 7)
    kiln = launch("start tiles.kiln")
    expect kiln.exit_code() == 0 and commands_run() == "light off"
    expect kiln.stdout().contains("  Resumed Test tiles.\n{note}  Away ")
  })
}

type Launch = start | resume | resume_by_hand | abandon
type Absence = moment | seconds | week | reboot
data Visit { launch: Launch, then: Absence }
type Visits = List<Visit> where it.size <= 6

test "every start says whether it began a firing, and nothing else says that it didn't" (
  visits: Visits,
) {
  set_time_limit(120s)
  with_laptop((edit kernel) => {
    for index, visit in visits {
      is_under_way = run_command("status").stdout.contains("Test tiles: under way")
      kiln = launch(match visit.launch {
        :start => "start tiles.kiln"
        :resume => "resume"
        :resume_by_hand => "resume --elapsed 2000h"
        :abandon => "abandon"
      })

      if visit.then is :seconds { kernel.run_for(5) }
      kiln.signal(:kill)
      if visit.then is :week { kernel.sleep_for(24h * 7) }
      if visit.then is :reboot { kernel = Kernel.boot("boot {index}", uptime: 1) }

      output = kiln.stdout()
      has_continued = visit.launch is :start and is_under_way
      expect output.contains("Begun") == (visit.launch is :start and not is_under_way)
      expect output.contains("  Resumed Test tiles.\n{note}") == has_continued
      expect output.count("No new firing") == if has_continued { 1 } else { 0 }
    }
  })
}

test "a firing that's under way isn't replaced by another schedule" {
  with_laptop((edit _kernel) => {
    launch("start tiles.kiln").signal(:kill)
    (was, now) = each(("after 4s", "after 5s"), ("run gas", "run air"), ("Test tiles", "Mugs"))
    write_file("tiles.kiln", tiles.replace(was, now))
    expect launch("start tiles.kiln").stderr().contains("under way, on a different schedule")
    expect launch("--state other start tiles.kiln").stdout().contains("Begun")
  })
}

test "start continues a firing in the schedule's new folder, and a later resume stays there" {
  with_laptop((edit kernel) => {
    write_file("/old/s.kiln", tiles)
    launch("start /old/s.kiln").signal(:int)
    kernel.run_for(2)
    remove_file("/old/s.kiln")
    write_file("/new/s.kiln", tiles)

    second = launch("start /new/s.kiln")
    expect second.stdout().contains(" 2s into the firing\n  Resumed")
    seconds = each(0, 3)
    kernel.run_for(seconds)
    second.signal(each(unix.SignalKind.kill, :int))
    third = launch("resume")
    kernel.run_for(6 - seconds)
    expect third.exit_code() == 0 and commands_run() == "light gas off"
    expect command_folders() == "/old/ /new/ /new/"
  })
}

test "a start that's refused changes nothing" {
  with_laptop((edit kernel) => {
    write_file("/old/s.kiln", tiles)
    write_file("/new/s.kiln", tiles)
    write_file("/new/other.kiln", tiles.replace("run gas", "run air"))
    first = launch("start /old/s.kiln")
    saved = saved_bytes()
    expect start_command("start /new/s.kiln").wait_for_exit(2s) == 1  // It's still running.
    first.signal(:kill)
    expect run_command("start /new/other.kiln").exit_code == 1
    remove_file("/proc/uptime")  // The right schedule is then refused too.
    expect run_command("start /new/s.kiln").exit_code == 1
    expect read_file_bytes(saved_file) == saved

    kernel.publish()
    _ = launch("resume")
    kernel.run_for(8)
    expect command_folders() == "/old/ /old/ /old/"
  })
}

test "of several copies that start at once, only one gives the reminders" {
  with_laptop((edit kernel) => {
    copies = List.filled_by(3, _ => start_command("start tiles.kiln"))
    kernel.run_for(8)
    expect copies.filter_map(process => process.exit_code()).sorted() == [0, 1, 1]
    expect commands_run() == "light gas off"
  })
}

test "of several copies that resume at once, only one does, and the firing can't be abandoned" {
  with_laptop((edit kernel) => {
    launch("start tiles.kiln").signal(:kill)
    copies = ["resume", "resume", "start tiles.kiln"].map(arguments => start_command(arguments))
    kernel.run_for(2)
    expect run_command("abandon").exit_code == 1
    kernel.run_for(6)
    expect copies.filter_map(process => process.exit_code()).sorted() == [0, 1, 1]
    expect commands_run() == "light gas off"
  })
}

test "a status that's under way doesn't keep a firing from resuming" {
  with_laptop((edit kernel) => {
    launch("start tiles.kiln").signal(:kill)
    _ = start_command("status")
    wait(each(0..30) * 1ms)
    kiln = launch("resume")
    kernel.run_for(1)
    expect kiln.stdout().contains("Resumed")
  })
}

test "status says whether anything is giving the reminders, and changes nothing" {
  with_laptop((edit kernel) => {
    expect launch("status").stderr() == "kiln: no firing has been started\n"
    kiln = launch("start tiles.kiln")
    expect not launch("status").stdout().contains("Stopped")
    kiln.signal(:kill)
    kernel.run_for(5)
    saved = saved_bytes()
    expect launch("status").stdout().ends_with("""
        Stopped Time runs on, with no reminders until you resume.
        Next    off (off, essential, in 3s, at 09:00)

      Test tiles: under way
      0s  light  given
      4s  gas    overdue
      8s  off    to come

      """)
    expect read_file_bytes(saved_file) == saved and commands_run() == "light"
  })
}

test "abandon forgets a firing that nothing is running, and names its essential steps" {
  with_laptop((edit _kernel) => {
    kiln = launch("start tiles.kiln")
    expect run_command("abandon").stderr == "kiln: another kiln is running this firing\n"
    kiln.signal(:kill)
    expect run_command("abandon").stdout
      == "Test tiles is forgotten.\n  Left    off (off, essential, no reminder will come)\n"
    expect launch("start tiles.kiln").stdout().contains("Begun")
  })
}

test "status and abandon never count an essential step as given before its command has worked" {
  with_laptop((edit _kernel) => {
    (script, outcome) = each(
      (Script { steps: [:sleep(1h)] }, "its command was started"),
      (Script { code: 7 }, "its command failed, and will be tried again"),
      (Script {}, "given"),
    )
    Exec.register("/bin/sh", script, ["off"])
    write_file("off.kiln", "run off\nstep off at 0s\nessential\nstep look at 1h\nstale after 1h")
    launch("start off.kiln").signal(:kill)
    expect run_command("status").stdout.contains("off   {outcome}\n")
    expect run_command("abandon").stdout.contains("Left    off") == (outcome != "given")
  })
}

test "a damaged firing is kept until it's abandoned" {
  with_laptop((edit _kernel) => {
    launch("start tiles.kiln").signal(:kill)
    saved = saved_bytes()
    write_file(saved_file, saved[..saved.size / 2])
    expect run_command(each("start tiles.kiln", "resume", "status")).stderr
      .contains("can't be read")
    expect run_command("abandon").exit_code == 0 and read_file_bytes(saved_file) is none
  })
}

test "a saved firing whose shut-off has been damaged isn't resumed" {
  with_laptop((edit kernel) => {
    launch("start tiles.kiln").signal(:kill)
    saved = saved_bytes()
    write_file(saved_file, saved.replace("off", "ofg"))
    kiln = launch("resume")
    kernel.run_for(8)
    expect kiln.stderr().contains("can't be read") and commands_run() == "light"
  })
}

test "abandon doesn't destroy a file of the potter's that happens to be named firing" {
  with_laptop((edit _kernel) => {
    for notes in ["Cone 10 flat at 17:20", "Cone 9 only"] {
      write_file("{state_folder}/firing", notes)
      expect run_command("start tiles.kiln").stderr.contains("Abandon it")
      expect run_command("abandon").exit_code == 0
    }

    expect read_file("{state_folder}/firing.unreadable-1") == "Cone 10 flat at 17:20"
    expect read_file("{state_folder}/firing.unreadable-2") == "Cone 9 only"
  })
}

test "the reminders go on when nothing reads the output" {
  with_laptop((edit kernel) => {
    kiln = launch("start tiles.kiln")
    kiln.close_output()
    kernel.run_for(8)
    expect commands_run() == "light gas off" and kiln.exit_code() == 1
  })
}

test "a terminal's bell rings when there's something to do" {
  with_laptop((edit kernel) => {
    logged = start_command("--state other start tiles.kiln")
    kiln = start_command("start tiles.kiln", has_terminal: true)
    kernel.run_for(8)
    expect kiln.terminal_output().count("\u{7}") == 3
    expect logged.exit_code() == 0 and not logged.stdout().contains("\u{7}")
  })
}

test "after a reboot with a wrong clock, the potter can say how far the firing has got" {
  with_laptop((edit kernel) => {
    write_file("tiles.kiln", tiles.replace("4s", "4h"))
    launch("start tiles.kiln").signal(:kill)
    expect run_command("resume --elapsed 3h").stderr.contains("the laptop hasn't restarted")

    move_clock(1000h)
    kernel = Kernel.boot("second")
    expect run_command("resume --elapsed 1h").stderr
      == "kiln: the firing began at least 1h23m20s ago\n"
    expect launch("resume --elapsed 4h30m").stdout().contains("""
        Away    It's been 4h30m since the last save.
        DO NOW  gas (gas, 30m late)
      """)
    expect commands_run() == "light gas"
  })
}

test "after a reboot with a clock that went back, it says so and counts the new uptime" {
  with_laptop((edit kernel) => {
    write_file("tiles.kiln", tiles.replace("4s", "4h"))
    launch("start tiles.kiln").signal(:kill)
    move_clock(-1000h)
    kernel = Kernel.boot("second", uptime: 600)
    expect launch("resume").stdout().contains("""
       10m into the firing
        Resumed Test tiles.
        Away    The laptop restarted, and its clock went back. At least 10m has passed.
        Now     Nothing needs doing.
      """)
  })
}

test "the potter can put the time right after she has seen that the reboot's clock was wrong" {
  with_laptop((edit kernel) => {
    write_file("tiles.kiln", tiles.replace("4s", "4h"))
    launch("start tiles.kiln").signal(:kill)
    move_clock(-1000h)
    kernel = Kernel.boot("second", uptime: 600)
    launch("resume").signal(:kill)

    kiln = launch("resume --elapsed 4h30m")
    expect kiln.stderr() == "" and kiln.stdout().contains("""
        Moved   The firing is moved on by 4h20m, as you asked.
        DO NOW  gas (gas, 30m late)
      """)
    kiln.signal(:kill)
    expect run_command("resume --elapsed 4h").stderr
      == "kiln: the firing has already been resumed and has reached 4h30m, so it can't go back\n"
    expect commands_run() == "light gas"
  })
}

test "a reminder that goes stale because the laptop sleeps during a save isn't run" {
  with_laptop((edit kernel) => {
    kiln = launch("start tiles.kiln")
    kernel.run_for(3)
    set_disk_fault(:slow(1s))
    kernel.run_for(1)  // It has taken up `gas`, and is saving that.
    expect commands_run() == "light"
    kernel.sleep_for(3h)
    set_disk_fault(:ok)
    expect kiln.wait_for_exit(20s) == 0 and commands_run() == "light off"
    expect kiln.stdout().contains("Missed  gas")
  })
}

// Fires the steps after an essential `off`, and returns what became of them: when each command
// started, and which were stopped.
fn beside_shut_off(steps: [TimedStep], off: Script, is_disk_stalled: Bool) -> List<Text> {
  var events = List<Text>()
  with_laptop((edit _kernel) => {
    Exec.register("/bin/sh", off, ["off"])
    write_file(
      "timed.kiln",
      "timeout 1m\nstep off at 0s\nrun off\nessential\n{register_timed(steps)}",
    )
    earlier_starts = started().size
    kiln = launch("start timed.kiln")
    let_uptime_run()
    if is_disk_stalled { set_disk_fault(:stalled(state_folder)) }
    wait(4m)
    set_disk_fault(:ok)
    kiln.signal(:kill)

    for one in started()[earlier_starts..] {
      if one.step != "off" { events.push("{one.step} started {one.seconds_late}s late") }
    }

    for line in kiln.stdout().lines() {
      if line.contains("The command for s") { events.push(line) }
    }
  })

  events
}

test "other steps go the same way, whether an essential command works or keeps failing" (
  steps: TimedSteps,
  fails_after: Length,
  is_disk_stalled: Bool,
) {
  set_time_limit(120s)
  undisturbed = beside_shut_off(steps, Script {}, is_disk_stalled)
  expect undisturbed.count(event => event.contains("started")) == steps.size

  failing = Script { steps: [:sleep(fails_after * 1s)], code: 7 }
  expect beside_shut_off(steps, failing, is_disk_stalled) == undisturbed
}

test "commands that hang don't delay others that are due with them" {
  with_laptop((edit kernel) => {
    write_file("tiles.kiln", tiles.replace("replaced by off", "").replace("after 3s", "after 1h"))
    Exec.register("/bin/sh", Script { steps: [:sleep(24h)], ignores_signals: true })
    _ = launch("start tiles.kiln")
    kernel.sleep_for(10m)
    wait(1s)
    expect commands_run() == "light gas off"
  })
}

test "abandon doesn't name an essential step that's done" {
  with_laptop((edit _kernel) => {
    launch("start tiles.kiln").signal(:kill)
    expect run_command("done off").stdout.contains("  Missed  gas (gas, skipped)\n")
    expect run_command("abandon").stdout == "Test tiles is forgotten.\n"
  })
}

// The last build without repeats saved this for tiles.kiln, after `delay gas 2s`.
const saved_before_repeats = """
  4b494c4ee1e90370876c2db36cba78aa8dc1958dd62df04a546573742074696c6573462f68657265
  2fa105503bad42d85da1a099cbc109bf1a80841e1a808d5b1fef4eae5f1c54107101401a40420f00
  a303c74a53654bddc082a6e0887e14162cdf30ad42828bebd9edd97af61b80c3c901456c69676874
  456c696768740060456c696768741ac0c62d00c072e81a808d5b887e14162cdf30ad42828bebd9ed
  d97af61b80c3c90143676173436761731a00093da102df30ad42436f66661a00127a436761731b00
  a493d600c072e81a809698887e14162cdf30ad42828bebd9edd97af61b80c3c901436f6666436f66
  661a00127a60436f6666e001841c004171338acce31c4034152a014566697273741eb699273ea168
  061a08921f
  """

test "a firing that was saved before there were repeats continues, and doesn't gain any" {
  with_laptop((edit kernel) => {
    write_file(saved_file, from_hex(saved_before_repeats))
    write_file("more.kiln", "{tiles}\nrepeat 3 times every 1s")
    kernel.run_for(1)
    expect run_command("start more.kiln").stderr.contains("on a different schedule")
    kiln = launch(each("resume", "start tiles.kiln"))
    kernel.run_for(8)
    expect commands_run() == "gas"
    kernel.run_for(1)
    expect commands_run() == "gas off" and kiln.exit_code() == 0
  })
}

test "a restart gives no repeat again, even one whose command it cut off" {
  with_laptop((edit kernel) => {
    kind = each("essential", "stale after 1h")
    write_file("off.kiln", "step off at 0s\nrun off\n{kind}\nrepeat 4 times every 3s")
    Exec.register("/bin/sh", Script { steps: [:sleep(1h)] })
    Exec.register_once("/bin/sh", Script {})
    first = launch("start off.kiln")
    kernel.run_for(3)
    first.signal(each(unix.SignalKind.kill, :int))
    expect first.wait_for_exit(2s) is not none
    expect run_command("status").stdout.ends_with("Firing: under way\n0s  off  given\n")

    launch("resume").signal(:kill)
    expect seconds_late() == "0 3"
    Exec.register("/bin/sh", Script {})
    kernel.run_for(7)
    second = launch(each("resume", "start off.kiln"))
    kernel.run_for(2)
    expect seconds_late() == "0 3 10 12" and second.exit_code() == 0
  })
}

test "a step that was interrupted still has its repeats, and each rings the bell" {
  with_laptop((edit kernel) => {
    write_file("gas.kiln", "step gas at 0s\nrun gas\nstale after 1h\nrepeat 2 times every 2s")
    Exec.register_once("/bin/sh", Script { steps: [:sleep(1h)] })
    launch("start gas.kiln").signal(:kill)
    kiln = start_command("resume", has_terminal: true)
    kernel.run_for(4)
    expect seconds_late() == "0 2 4" and kiln.exit_code() == 0
    expect kiln.terminal_output().count("\u{7}") == 2
    expect kiln.terminal_output().contains("gas  interrupted")
  })
}

test "a sleep during the save of a step or a repeat makes one reminder, or none if it's stale" {
  with_laptop((edit kernel) => {
    (saved_at, asleep, expected) = each((4, 1m, 1), (8, 1m, 2), (4, 1h, 0), (8, 1h, 1))
    write_file("gas.kiln", "step gas at 4s\nrun gas\nstale after 1h\nrepeat 5 times every 4s")
    kiln = launch("start gas.kiln")
    kernel.run_for(saved_at - 1)
    set_disk_fault(:slow(1s))
    kernel.run_for(1)
    expect Exec.calls.size == saved_at / 4 - 1
    kernel.sleep_for(asleep)
    set_disk_fault(:ok)
    expect kiln.wait_for_exit(20s) == 0 and Exec.calls.size == expected
  })
}

test "start begins a new firing once the last one's repeats have all fallen, and resume gives them" {
  with_laptop((edit kernel) => {
    kernel.stop_bisque(signal: each(unix.SignalKind.int, :kill))
    (stopped_for, arguments, said, given) = each(
      (4s, "start s.kiln", "Begun   Bisque", " light"),
      (4s, "start tiles.kiln", "Begun   Test tiles", " light"),
      (4s, "resume", "Resumed Bisque", " off"),
      (3s, "start s.kiln", "No new firing has begun", " off"),
      (3s, "start tiles.kiln", "on a different schedule", ""),
    )
    kernel.sleep_for(stopped_for)
    second = launch(arguments)
    expect (second.stdout() + second.stderr()).contains(said)
    expect commands_run() == "light off{given}"
  })
}

test "a command that was cut off only keeps start from beginning if its step is essential" {
  with_laptop((edit kernel) => {
    (kind, said) = each(("essential", "Resumed"), ("stale after 1h", "Begun"))
    write_file("s.kiln", "step off at 0s\nrun off\n{kind}\n{each("", "repeat 2 times every 1m")}")
    Exec.register_once("/bin/sh", Script { steps: [:sleep(1h)] })
    launch("start s.kiln").signal(:kill)
    kernel.sleep_for(2m)
    if each(false, true) { kernel = Kernel.boot("second", uptime: 1) }
    expect launch("start s.kiln").stdout().contains(said)
  })
}

test "a signal during a new firing's first save leaves it saved just if it says that it began" {
  with_laptop((edit _kernel) => {
    main_host().run_function(() => io.make_folders("/home/ann/.local/state/kiln"))
    set_disk_fault(:slow(1s))
    kiln = start_command("start tiles.kiln")
    (moment, begins) = each((500ms, false), (1500ms, false), (2500ms, true))
    wait(moment)
    kiln.signal(:int)
    expect kiln.wait_for_exit(10s) is not none and kiln.stdout().contains("Begun") == begins
    expect (read_file_bytes(saved_file) is not none) == begins
    set_disk_fault(:ok)
  })
}

test "a firing whose state folder was removed goes on, and leaves the next one there alone" {
  with_laptop((edit kernel) => {
    write_file("two.kiln", "firing Two\nstep off at 1h\nrun two\nessential")
    one = launch("start tiles.kiln")
    main_host().run_function(() => io.remove_tree("/home/ann/.local/state/kiln"))
    launch("start two.kiln").signal(:kill)
    expect run_command("delay off 10m").exit_code == 0

    kernel.run_for(8)
    expect run_command("status").stdout.ends_with("Two: under way\n1h10m  off  to come\n")
    expect commands_run() == "light gas off" and one.exit_code() == 0
    expect one.stdout().count(cannot_save) == 1
  })
}

// What's going on in the first firing as its folder is replaced.
type Activity = running | running_and_moving | moving
type Twentieths = Int where 0 <= it <= 30

test "whenever another folder takes a firing's place, each firing keeps to its own" (
  activity: Activity,
  moment: Twentieths,
  is_removed: Bool,
  is_two_running: Bool,
) {
  set_time_limit(120s)
  with_laptop((edit kernel) => {
    gas = "step gas at 0s\nrun gas\nstale after 1h\nrepeat 1 times every 1s"
    write_file("one.kiln", "firing One\n{gas}\nstep off at 1m\nrun off\nessential")
    write_file("two.kiln", "firing Two\nstep off at 5h\nrun two\nessential")
    launch("--state next start two.kiln").signal(:kill)
    one = launch("--state s start one.kiln")
    if activity is :moving { one.signal(:kill) }

    // The slow disk lets the change of folders fall inside a save.
    kernel.sleep_for(1s)
    set_disk_fault(:slow(100ms))
    if activity is not :running { _ = start_command("--state s delay off 1m") }
    wait(20ms + moment * 50ms)
    main_host().run_function(() => {
      io.rename("s", "aside", durable: false)
      io.rename("next", "s", durable: false)
      if is_removed { io.remove_tree("aside", durable: false) }
    })

    if is_two_running { _ = launch("--state s resume") }
    movers = ["1h", "2h"].map(time => start_command("--state s delay off {time}"))
    for mover in movers {
      expect mover.wait_for_exit(5s) == 0 and mover.stdout().contains("Two: under way")
    }

    set_disk_fault(:ok)
    kernel.sleep_for(2m)
    kernel.run_for(1)
    expect run_command("--state s status").stdout.ends_with("Two: under way\n8h  off  to come\n")
    if activity is not :moving {
      expect commands_run() == "gas gas off" and one.exit_code() == 0
      expect one.stdout().count(cannot_save) == 1
    }
  })
}
