// These tests run real firings through the real main, on a simulated laptop.
import exec { Script }
import file_details
import io
import time
import unix
import server/scenarios {
  CommandResult, main_host, move_clock, power_loss, read_file, read_file_bytes, remove_file,
  run_command, set_disk_fault, start_command, wait, write_file,
}
import ./helpers { commands_run, from_hex, seconds_late, started }
import ./live/harness {
  Kernel, Length, TimedStep, TimedSteps, cannot_save, launch, let_uptime_run, register_timed,
  row_of, saved_bytes, saved_file, state_files, state_folder, tiles, with_laptop, words_after,
}

with scenarios

test "each command runs at its time, wherever the clock is set" {
  with_laptop((edit kernel) => {
    kiln = launch("start tiles.kiln")
    move_clock(each(5h, -5h))
    kernel.run_for(3)
    expect commands_run() == "light"
    kernel.run_for(1)
    expect commands_run() == "light gas"
    kernel.run_for(3)
    expect commands_run() == "light gas"
    kernel.run_for(1)
    expect commands_run() == "light gas off" and kiln.wait_for_exit(1s) == 0
    expect kiln.stdout().count("The clock was set") == 1 and not kiln.stdout().contains("slept")
  })
}

test "waking is noticed within a second" {
  with_laptop((edit kernel) => {
    kiln = launch("start tiles.kiln")
    kernel.sleep_for(3h)
    kernel.run_for(1)
    expect kiln.exit_code() == 0 and commands_run() == "light off"
    expect kiln.stdout().contains("The laptop slept for 3h.")
      and not kiln.stdout().contains("Clock")
    expect kiln.stdout().contains("Missed  gas")
  })
}

test "a firing carries on if /proc/uptime can't be read, but doesn't begin" {
  with_laptop((edit _kernel) => {
    kiln = launch("start tiles.kiln")
    remove_file("/proc/uptime")
    wait(7s)
    expect commands_run() == "light gas"
    expect kiln.wait_for_exit(2s) == 0 and commands_run() == "light gas off"
    expect launch("start tiles.kiln").stderr() == "kiln: /proc/uptime: no such file or folder\n"
  })
}

test "after a kill, the same command continues the firing, wherever the clock is set" {
  with_laptop((edit kernel) => {
    first = launch("start tiles.kiln")
    kernel.run_for(1)
    first.signal(:kill)
    move_clock(9h)
    kernel.run_for(2)
    second = launch("start tiles.kiln")
    expect second.stdout().contains("""
       3s into the firing
        Resumed Test tiles.
        Note    No new firing has begun. For that, stop this one, abandon it and start again.
        Away    It's been 3s since the last save.
        Clock   The clock was set forward 9h1s. No hold has changed.
        Now     Nothing needs doing.
      """)
    kernel.run_for(5)
    expect second.exit_code() == 0 and commands_run() == "light gas off"
  })
}

test "after a power cut, it counts from the clock as it was last set" {
  with_laptop((edit kernel) => {
    _ = launch("start tiles.kiln")
    move_clock(-6h)
    kernel.run_for(1)
    power_loss()
    remove_file("tiles.kiln")
    move_clock(2h)
    kernel = Kernel.boot("second")
    second = launch("resume")
    expect second.stdout().contains("The laptop restarted. By its clock, 2h")
    expect second.exit_code() == 0 and commands_run() == "light off"
  })
}

test "with no news, progress is saved every 30s" {
  with_laptop((edit kernel) => {
    (seconds, unsaved) = each((29, 29), (30, 0), (59, 29), (60, 0))
    write_file("tiles.kiln", tiles.replace("4s", "4h"))
    kiln = launch("start tiles.kiln")
    kernel.run_for(seconds)
    kiln.signal(:kill)
    expect run_command("status").stdout.contains("It's been {unsaved}s since the last save.")
  })
}

test "a missed reminder is saved as missed at once" {
  with_laptop((edit kernel) => {
    write_file("tiles.kiln", tiles.replace("after 4s", "after 4h"))
    kiln = launch("start tiles.kiln")
    kernel.sleep_for(3h)
    kernel.run_for(1)
    kiln.signal(:kill)
    expect run_command("status").stdout.contains("gas    missed: stale")
  })
}

test "a signal saves the firing before it ends the program" {
  with_laptop((edit kernel) => {
    kiln = launch("start tiles.kiln")
    kernel.run_for(3)
    kiln.signal(:term)
    expect kiln.wait_for_exit(1s) is not none
    expect run_command("status").stdout.contains("It's been 0s since the last save.")
  })
}

test "a signal that comes during a save doesn't lose the reminder that's being saved" {
  with_laptop((edit kernel) => {
    kiln = launch("start tiles.kiln")
    kernel.run_for(3)
    set_disk_fault(:slow(1s))
    kernel.run_for(1)
    expect commands_run() == "light"
    kiln.signal(:term)
    set_disk_fault(:ok)
    expect kiln.wait_for_exit(5s) is not none and commands_run() == "light gas"
    expect kiln.stdout().contains("DO NOW  gas") and not kiln.stdout().contains("Trouble")
  })
}

test "an interrupted command is run again only if it's essential" {
  with_laptop((edit kernel) => {
    for name in ["light", "off"] {
      Exec.register_once("/bin/sh", Script { steps: [:sleep(1h)] }, [name])
    }

    signal: unix.SignalKind = each(:kill, :int, :term, :hup)
    first = launch("start tiles.kiln")
    first.signal(signal)
    expect first.wait_for_exit(2s) is not none
    expect first.stdout().contains("Stopped") == (signal != :kill)

    second = launch("resume")
    expect second.stdout().contains("Unsure  light (light, due 0s ago, interrupted)")
    kernel.run_for(8)
    second.signal(signal)
    expect second.wait_for_exit(2s) is not none
    expect launch("resume").exit_code() == 0 and commands_run() == "light gas off off"
  })
}

test "the shut-off comes through though the network is down for 25s as it falls due" {
  with_laptop((edit kernel) => {
    Exec.register("/bin/sh", Script { code: 7 }, ["off"])
    kiln = launch("start tiles.kiln")
    kernel.run_for(8 + 25)
    Exec.register("/bin/sh", Script {}, ["off"])
    kernel.run_for(54)
    expect commands_run() == "light gas off off off" and kiln.exit_code() is none
    kernel.run_for(1)
    expect commands_run() == "light gas off off off off" and kiln.exit_code() == 0
  })
}

test "a real firing keeps trying past the tenth attempt, until it's stopped and abandoned" {
  with_laptop((edit kernel) => {
    Exec.register("/bin/sh", Script { code: 7 }, ["off"])
    kiln = launch("start tiles.kiln")
    for _ in 0..15 {
      kernel.sleep_for(1h)
      kernel.run_for(1)
    }

    expect commands_run() == "light{" off".repeat(15)}" and kiln.exit_code() is none
    expect kiln.stdout().count("DO NOW  off") == 15
    expect kiln.stdout().count("It will be tried again.") == 15
    kiln.signal(:int)
    expect kiln.wait_for_exit(1s) is not none
    expect run_command("abandon").stdout.contains("Left    off")
    expect launch("resume").stderr() == "kiln: no firing has been started\n"
  })
}

test "resume and start go on trying, with one attempt if any fell due while it was stopped" {
  with_laptop((edit kernel) => {
    Exec.register("/bin/sh", Script { code: 7 }, ["off"])
    first = launch("start tiles.kiln")
    kernel.run_for(8 + 20)
    first.signal(each(unix.SignalKind.kill, :int))

    (stopped_for, attempts, next_in) = each((50s, 3, 10), (3h, 4, 60))
    kernel.sleep_for(stopped_for)
    second = launch(each("resume", "start tiles.kiln"))
    kernel.run_for(next_in - 1)
    expect commands_run() == "light gas{" off".repeat(attempts)}"
    Exec.register("/bin/sh", Script {}, ["off"])
    kernel.run_for(1)
    expect commands_run() == "light gas{" off".repeat(attempts + 1)}" and second.exit_code() == 0
  })
}

// A build that stopped at three attempts saved these, for `off` at 0s and `look` at 2m.
const saved_after_two_failures = """
  4b494c4ec4e55462866c2db36caa8dc1958dd62df046466972696e67462f686572652f1a80969800
  a202c74a4bddc24e9d1b002d310103887e14162cdf30ad42828bebd9edd97af61b80c3c901436f66
  66436f66660060436f6666e001c072e8887e14162cdf30ad42828bebd9edd97af61b80c3c901446c
  6f6f6b446c6f6f6b1b000e270760446c6f6f6b1b00a493d600841c004171338acce31c80889e2a01
  4566697273741ec65da33ea168061a88599b
  """

const saved_after_giving_up = """
  4b494c4ee9172e85866c2db36caa8dc1958dd62df046466972696e67462f686572652f1b002d3101
  00a202c74a4bddc0182f887e14162cdf30ad42828bebd9edd97af61b80c3c901436f6666436f6666
  0060436f6666e001c072e8887e14162cdf30ad42828bebd9edd97af61b80c3c901446c6f6f6b446c
  6f6f6b1b000e270760446c6f6f6b1b00a493d600841c004171338acce31c001f372b014566697273
  741e3a633d3fa168061b385f3501
  """

test "a step that an earlier build gave up stays given up, and one that it was trying goes on" {
  with_laptop((edit kernel) => {
    (hex, expected, exit_code) =
      each((saved_after_giving_up, "look", 3), (saved_after_two_failures, "off off look", 0))
    write_file(saved_file, from_hex(hex))
    Exec.register_once("/bin/sh", Script { code: 7 }, ["off"])
    kernel.sleep_for(30s)
    kiln = launch("resume")
    kernel.run_for(90)
    expect commands_run() == expected and kiln.exit_code() == exit_code
  })
}

test "resume never begins a firing, and start begins another once the last is over" {
  with_laptop((edit kernel) => {
    expect launch("resume").stderr() == "kiln: no firing has been started\n"
    _ = launch("start tiles.kiln")
    kernel.run_for(8)
    expect launch("resume").stdout().starts_with("Test tiles: no reminders are left")
    expect commands_run() == "light gas off"
    expect launch("start tiles.kiln").stdout().contains("Begun")
  })
}

fn command_folders() -> Text { started().map(one => one.folder).join(" ") }

const note =
  "  Note    No new firing has begun. For that, stop this one, abandon it and start again.\n"

test "start says that it began nothing when it continues last week's firing" {
  with_laptop((edit kernel) => {
    launch("start tiles.kiln").signal(:int)
    kernel.run_for(1)
    kernel.sleep_for(24h * 7)
    kiln = launch("start tiles.kiln")
    expect kiln.exit_code() == 0 and commands_run() == "light off"
    expect kiln.stdout().contains("  Resumed Test tiles.\n{note}  Away ")
  })
}

type Launch = start | resume | resume_by_hand | abandon
type Absence = moment | seconds | week | reboot
data Visit { launch: Launch, then: Absence }
type Visits = List<Visit> where it.size <= 6

test "every start says whether it began a firing, and nothing else says that it didn't" (
  visits: Visits,
) {
  set_time_limit(120s)
  with_laptop((edit kernel) => {
    for index, visit in visits {
      is_under_way = run_command("status").stdout.contains("Test tiles: under way")
      kiln = launch(match visit.launch {
        :start => "start tiles.kiln"
        :resume => "resume"
        :resume_by_hand => "resume --elapsed 2000h"
        :abandon => "abandon"
      })

      if visit.then is :seconds { kernel.run_for(5) }
      kiln.signal(:kill)
      if visit.then is :week { kernel.sleep_for(24h * 7) }
      if visit.then is :reboot { kernel = Kernel.boot("boot {index}", uptime: 1) }

      output = kiln.stdout()
      has_continued = visit.launch is :start and is_under_way
      expect output.contains("Begun") == (visit.launch is :start and not is_under_way)
      expect output.contains("  Resumed Test tiles.\n{note}") == has_continued
      expect output.count("No new firing") == if has_continued { 1 } else { 0 }
    }
  })
}

test "a firing that's under way isn't replaced by another schedule" {
  with_laptop((edit _kernel) => {
    launch("start tiles.kiln").signal(:kill)
    (was, now) = each(("after 4s", "after 5s"), ("run gas", "run air"), ("Test tiles", "Mugs"))
    write_file("tiles.kiln", tiles.replace(was, now))
    expect launch("start tiles.kiln").stderr().contains("under way, on a different schedule")
    expect launch("--state other start tiles.kiln").stdout().contains("Begun")
  })
}

test "start continues a firing in the schedule's new folder, and a later resume stays there" {
  with_laptop((edit kernel) => {
    write_file("/old/s.kiln", tiles)
    launch("start /old/s.kiln").signal(:int)
    kernel.run_for(2)
    remove_file("/old/s.kiln")
    write_file("/new/s.kiln", tiles)

    second = launch("start /new/s.kiln")
    expect second.stdout().contains(" 2s into the firing\n  Resumed")
    seconds = each(0, 3)
    kernel.run_for(seconds)
    second.signal(each(unix.SignalKind.kill, :int))
    third = launch("resume")
    kernel.run_for(6 - seconds)
    expect third.exit_code() == 0 and commands_run() == "light gas off"
    expect command_folders() == "/old/ /new/ /new/"
  })
}

test "a start that's refused changes nothing" {
  with_laptop((edit kernel) => {
    write_file("/old/s.kiln", tiles)
    write_file("/new/s.kiln", tiles)
    write_file("/new/other.kiln", tiles.replace("run gas", "run air"))
    first = launch("start /old/s.kiln")
    saved = saved_bytes()
    expect start_command("start /new/s.kiln").wait_for_exit(2s) == 1  // It's still running.
    first.signal(:kill)
    expect run_command("start /new/other.kiln").exit_code == 1
    remove_file("/proc/uptime")  // The right schedule is then refused too.
    expect run_command("start /new/s.kiln").exit_code == 1
    expect read_file_bytes(saved_file) == saved

    kernel.publish()
    _ = launch("resume")
    kernel.run_for(8)
    expect command_folders() == "/old/ /old/ /old/"
  })
}

test "of several copies that start at once, only one gives the reminders" {
  with_laptop((edit kernel) => {
    copies = List.filled_by(3, _ => start_command("start tiles.kiln"))
    kernel.run_for(8)
    expect copies.filter_map(process => process.exit_code()).sorted() == [0, 1, 1]
    expect commands_run() == "light gas off"
  })
}

test "of several copies that resume at once, only one does, and the firing can't be abandoned" {
  with_laptop((edit kernel) => {
    launch("start tiles.kiln").signal(:kill)
    copies = ["resume", "resume", "start tiles.kiln"].map(arguments => start_command(arguments))
    kernel.run_for(2)
    expect run_command("abandon").exit_code == 1
    kernel.run_for(6)
    expect copies.filter_map(process => process.exit_code()).sorted() == [0, 1, 1]
    expect commands_run() == "light gas off"
  })
}

test "a status that's under way doesn't keep a firing from resuming" {
  with_laptop((edit kernel) => {
    launch("start tiles.kiln").signal(:kill)
    _ = start_command("status")
    wait(each(0..30) * 1ms)
    kiln = launch("resume")
    kernel.run_for(1)
    expect kiln.stdout().contains("Resumed")
  })
}

test "status says whether anything is giving the reminders, and changes nothing" {
  with_laptop((edit kernel) => {
    expect launch("status").stderr() == "kiln: no firing has been started\n"
    kiln = launch("start tiles.kiln")
    expect not launch("status").stdout().contains("Stopped")
    kiln.signal(:kill)
    kernel.run_for(5)
    saved = saved_bytes()
    expect launch("status").stdout().ends_with("""
        Stopped Time runs on, with no reminders until you resume.
        Next    off (off, essential, in 3s, at 09:00)

      Test tiles: under way
      0s  light  given
      4s  gas    overdue
      8s  off    to come

      """)
    expect read_file_bytes(saved_file) == saved and commands_run() == "light"
  })
}

test "abandon forgets a firing that nothing is running, and names its essential steps" {
  with_laptop((edit _kernel) => {
    kiln = launch("start tiles.kiln")
    expect run_command("abandon").stderr == "kiln: another kiln is running this firing\n"
    kiln.signal(:kill)
    expect run_command("abandon").stdout
      == "Test tiles is forgotten.\n  Left    off (off, essential, no reminder will come)\n"
    expect launch("start tiles.kiln").stdout().contains("Begun")
  })
}

test "status and abandon never count an essential step as given before its command has worked" {
  with_laptop((edit _kernel) => {
    (script, outcome) = each(
      (Script { steps: [:sleep(1h)] }, "its command was started"),
      (Script { code: 7 }, "its command failed, and will be tried again"),
      (Script {}, "given"),
    )
    Exec.register("/bin/sh", script, ["off"])
    write_file("off.kiln", "run off\nstep off at 0s\nessential\nstep look at 1h\nstale after 1h")
    launch("start off.kiln").signal(:kill)
    expect run_command("status").stdout.contains("off   {outcome}\n")
    expect run_command("abandon").stdout.contains("Left    off") == (outcome != "given")
  })
}

test "a damaged firing is kept until it's abandoned" {
  with_laptop((edit _kernel) => {
    launch("start tiles.kiln").signal(:kill)
    saved = saved_bytes()
    write_file(saved_file, saved[..saved.size / 2])
    expect run_command(each("start tiles.kiln", "resume", "status")).stderr
      .contains("can't be read")
    expect run_command("abandon").exit_code == 0 and read_file_bytes(saved_file) is none
  })
}

test "a saved firing whose shut-off has been damaged isn't resumed" {
  with_laptop((edit kernel) => {
    launch("start tiles.kiln").signal(:kill)
    saved = saved_bytes()
    write_file(saved_file, saved.replace("off", "ofg"))
    kiln = launch("resume")
    kernel.run_for(8)
    expect kiln.stderr().contains("can't be read") and commands_run() == "light"
  })
}

test "abandon doesn't destroy a file of the potter's that happens to be named firing" {
  with_laptop((edit _kernel) => {
    for notes in ["Cone 10 flat at 17:20", "Cone 9 only"] {
      write_file("{state_folder}/firing", notes)
      expect run_command("start tiles.kiln").stderr.contains("Abandon it")
      expect run_command("abandon").exit_code == 0
    }

    expect read_file("{state_folder}/firing.unreadable-1") == "Cone 10 flat at 17:20"
    expect read_file("{state_folder}/firing.unreadable-2") == "Cone 9 only"
  })
}

test "the reminders go on when nothing reads the output" {
  with_laptop((edit kernel) => {
    kiln = launch("start tiles.kiln")
    kiln.close_output()
    kernel.run_for(8)
    expect commands_run() == "light gas off" and kiln.exit_code() == 1
  })
}

test "a terminal's bell rings when there's something to do" {
  with_laptop((edit kernel) => {
    logged = start_command("--state other start tiles.kiln")
    kiln = start_command("start tiles.kiln", has_terminal: true)
    kernel.run_for(8)
    expect kiln.terminal_output().count("\u{7}") == 3
    expect logged.exit_code() == 0 and not logged.stdout().contains("\u{7}")
  })
}

test "after a reboot with a wrong clock, the potter can say how far the firing has got" {
  with_laptop((edit kernel) => {
    write_file("tiles.kiln", tiles.replace("4s", "4h"))
    launch("start tiles.kiln").signal(:kill)
    expect run_command("resume --elapsed 3h").stderr.contains("the laptop hasn't restarted")

    move_clock(1000h)
    kernel = Kernel.boot("second")
    expect run_command("resume --elapsed 1h").stderr
      == "kiln: the firing began at least 1h23m20s ago\n"
    expect launch("resume --elapsed 4h30m").stdout().contains("""
        Away    It's been 4h30m since the last save.
        DO NOW  gas (gas, 30m late)
      """)
    expect commands_run() == "light gas"
  })
}

test "after a reboot with a clock that went back, it says so and counts the new uptime" {
  with_laptop((edit kernel) => {
    write_file("tiles.kiln", tiles.replace("4s", "4h"))
    launch("start tiles.kiln").signal(:kill)
    move_clock(-1000h)
    kernel = Kernel.boot("second", uptime: 600)
    expect launch("resume").stdout().contains("""
       10m into the firing
        Resumed Test tiles.
        Away    The laptop restarted, and its clock went back. At least 10m has passed.
        Now     Nothing needs doing.
      """)
  })
}

test "the potter can put the time right after she has seen that the reboot's clock was wrong" {
  with_laptop((edit kernel) => {
    write_file("tiles.kiln", tiles.replace("4s", "4h"))
    launch("start tiles.kiln").signal(:kill)
    move_clock(-1000h)
    kernel = Kernel.boot("second", uptime: 600)
    launch("resume").signal(:kill)

    kiln = launch("resume --elapsed 4h30m")
    expect kiln.stderr() == "" and kiln.stdout().contains("""
        Moved   The firing is moved on by 4h20m, as you asked.
        DO NOW  gas (gas, 30m late)
      """)
    kiln.signal(:kill)
    expect run_command("resume --elapsed 4h").stderr
      == "kiln: the firing has already been resumed and has reached 4h30m, so it can't go back\n"
    expect commands_run() == "light gas"
  })
}

test "a reminder that goes stale because the laptop sleeps during a save isn't run" {
  with_laptop((edit kernel) => {
    kiln = launch("start tiles.kiln")
    kernel.run_for(3)
    set_disk_fault(:slow(1s))
    kernel.run_for(1)  // It has taken up `gas`, and is saving that.
    expect commands_run() == "light"
    kernel.sleep_for(3h)
    set_disk_fault(:ok)
    expect kiln.wait_for_exit(20s) == 0 and commands_run() == "light off"
    expect kiln.stdout().contains("Missed  gas")
  })
}

// Fires the steps after an essential `off`, and returns what became of them: when each command
// started, and which were stopped.
fn beside_shut_off(steps: [TimedStep], off: Script, is_disk_stalled: Bool) -> List<Text> {
  var events = List<Text>()
  with_laptop((edit _kernel) => {
    Exec.register("/bin/sh", off, ["off"])
    write_file(
      "timed.kiln",
      "timeout 1m\nstep off at 0s\nrun off\nessential\n{register_timed(steps)}",
    )
    earlier_starts = started().size
    kiln = launch("start timed.kiln")
    let_uptime_run()
    if is_disk_stalled { set_disk_fault(:stalled(state_folder)) }
    wait(4m)
    set_disk_fault(:ok)
    kiln.signal(:kill)

    for one in started()[earlier_starts..] {
      if one.step != "off" { events.push("{one.step} started {one.seconds_late}s late") }
    }

    for line in kiln.stdout().lines() {
      if line.contains("The command for s") { events.push(line) }
    }
  })

  events
}

test "other steps go the same way, whether an essential command works or keeps failing" (
  steps: TimedSteps,
  fails_after: Length,
  is_disk_stalled: Bool,
) {
  set_time_limit(120s)
  undisturbed = beside_shut_off(steps, Script {}, is_disk_stalled)
  expect undisturbed.count(event => event.contains("started")) == steps.size

  failing = Script { steps: [:sleep(fails_after * 1s)], code: 7 }
  expect beside_shut_off(steps, failing, is_disk_stalled) == undisturbed
}

test "commands that hang don't delay others that are due with them" {
  with_laptop((edit kernel) => {
    write_file("tiles.kiln", tiles.replace("replaced by off", "").replace("after 3s", "after 1h"))
    Exec.register("/bin/sh", Script { steps: [:sleep(24h)], ignores_signals: true })
    _ = launch("start tiles.kiln")
    kernel.sleep_for(10m)
    wait(1s)
    expect commands_run() == "light gas off"
  })
}

const stopped = "  Stopped Time runs on, with no reminders until you resume.\n"

test "done moves a stopped firing and runs nothing, and the hold is kept after a restart" {
  with_laptop((edit kernel) => {
    write_file("tiles.kiln", tiles.replace("4s", "1m"))
    launch("start tiles.kiln").signal(:kill)
    kernel.sleep_for(3m)
    move_clock(1h)
    expect run_command("done gas --ago 50s") == CommandResult {
      stdout: """
        Mon 10:03:00, 3m into the firing
          Clock   The clock was set forward 1h. No hold has changed.
          Done    gas (gas, at 2m10s)
        {stopped}  Next    off (off, essential, in 10s, at 10:03)

        Test tiles: under way
           0s  light  given
        2m10s  gas    done
        3m10s  off    to come

        """,
    }

    expect commands_run() == "light"

    kiln = launch(each("resume", "start tiles.kiln"))
    kernel.run_for(9)
    expect commands_run() == "light"
    kernel.run_for(1)
    expect commands_run() == "light off" and kiln.exit_code() == 0
  })
}

test "a finished firing can be moved, and needs resuming only if a step comes afresh" {
  with_laptop((edit kernel) => {
    _ = launch("start tiles.kiln")
    kernel.run_for(8)
    expect not run_command("done off").stdout.contains("Stopped")
    expect run_command("delay off 3s").stdout
      .contains("Delayed off (off, essential, to 11s)\n{stopped}")
    kiln = launch(each("resume", "start tiles.kiln"))
    kernel.run_for(3)
    expect commands_run() == "light gas off off" and kiln.exit_code() == 0
  })
}

test "abandon doesn't name an essential step that's done" {
  with_laptop((edit _kernel) => {
    launch("start tiles.kiln").signal(:kill)
    expect run_command("done off").stdout.contains("  Missed  gas (gas, skipped)\n")
    expect run_command("abandon").stdout == "Test tiles is forgotten.\n"
  })
}

test "a move that's refused says why, and changes nothing" {
  with_laptop((edit kernel) => {
    expect run_command("done gas").stderr == "kiln: no firing has been started\n"
    write_file("tiles.kiln", "{tiles}\nstep unload after 1d\nrun unload\nstale after 1h")
    launch("start tiles.kiln").signal(:kill)
    saved = saved_bytes()
    for (arguments, exit_code, why) in [
      ("delay air 1m", 1, "no step named air"),
      ("done gas --ago 1s", 1, "before the firing began"),
      ("done unload", 1, "would skip off, which is essential"),
      ("delay gas 999ms", 2, "at least 1s"),
      ("done gas --ago=-1s", 2, "has to be a length of time"),
    ] {
      result = run_command(arguments)
      expect result.exit_code == exit_code and result.stderr.contains(why) and result.stdout == ""
    }

    kernel = Kernel.boot("second", uptime: 1)
    result = run_command("delay gas 1m")
    expect result.exit_code == 1 and result.stderr.contains("the laptop has restarted")
    expect read_file_bytes(saved_file) == saved and state_files() == [saved_file]

    launch("resume").signal(:kill)
    expect run_command("delay gas 1m").exit_code == 0
  })
}

test "a move that exits with 0 outlasts a power cut, even if it couldn't be shown" {
  with_laptop((edit _kernel) => {
    launch("start tiles.kiln").signal(:kill)
    mover = start_command("delay gas 1h")
    mover.close_output()
    expect mover.wait_for_exit(1s) == 0
    power_loss()
    expect run_command("status").stdout.contains("1h8s  off")
  })
}

test "a running firing follows within a second, and shows the same bulletin" {
  with_laptop((edit kernel) => {
    kiln = launch("start tiles.kiln")
    kernel.run_for(2)
    wait(each(0..10) * 100ms)
    mover = start_command("done gas")
    expect mover.wait_for_exit(1s) == 0
    (bulletin, some(steps)) = mover.stdout().cut_text("\n\n") else panic("it has two parts")
    expect bulletin.contains("  Done    gas (gas, at 2s)\n  Next    off (off, essential, in 4s")
    expect kiln.stdout().ends_with("{bulletin}\n\n")
    expect steps == "Test tiles: under way\n0s  light  given\n2s  gas    done\n6s  off    to come\n"
    expect state_files() == [saved_file]

    kernel.run_for(3)
    expect commands_run() == "light"
    kernel.run_for(1)
    expect commands_run() == "light off" and kiln.exit_code() == 0
  })
}

test "a running firing refuses a wrong move, and goes on" {
  with_laptop((edit kernel) => {
    kiln = launch("start tiles.kiln")
    expect run_command("done air")
      == CommandResult { exit_code: 1, stderr: "kiln: this firing has no step named air\n" }
    kernel.run_for(8)
    expect commands_run() == "light gas off" and kiln.exit_code() == 0
  })
}

test "done stops a shut-off that hangs, and ends the firing with no failure" {
  with_laptop((edit kernel) => {
    Exec.register("/bin/sh", Script { steps: [:sleep(1h)] }, ["off"])
    kiln = launch("start tiles.kiln")
    kernel.run_for(9)
    result = run_command("done off")
    expect result.stdout.ends_with("9s  off    done\n") and not result.stdout.contains("Stopped")
    expect kiln.wait_for_exit(1s) == 0 and not kiln.stdout().contains("Trouble")
    expect Exec.signals.has(:term)
  })
}

test "a move that a frozen program doesn't answer is never made" {
  with_laptop((edit kernel) => {
    kiln = launch("start tiles.kiln")
    kiln.signal(:stop)
    mover = start_command("done off")
    expect mover.wait_for_exit(9900ms) is none
    ending: unix.SignalKind? = each(none, some(unix.SignalKind.int), some(unix.SignalKind.kill))
    if ending is some(signal) { mover.signal(signal) }
    expect mover.wait_for_exit(200ms) is some(code) and code != 0
    if ending is none {
      expect mover.exit_code() == 1 and mover.stderr().contains("within 10s")
    }

    kiln.signal(:cont)
    kernel.run_for(8)
    expect commands_run() == "light gas off" and state_files() == [saved_file]
  })
}

// This has no checksum, and decodes to a firing in which a move has a negative time.
const garbled_answer = """
  c1411e876c2db36cba78aa8dc1958dd62df04a546573742074696c6573462f686572652fa105503b
  ad42d85da1a099cbc109bf1c00904e5a033c00998b5a031fbfffc0468c2e620301400000a3044318
  c74a53654bdd00c082a6e0897e14162cdf30ad42b171828bebd9edd97af61b80c3c901456c696768
  74456c6967687400e060456c696768741ac0c62d0000c072e803897e14162cdf30ad42b171828beb
  d9edd97af61b80c3c90143676173436761731a00093de0a102df30ad42436f66661a00127a436761
  731b00a493d60000c072e81c00a2c85a03897e14162cdf30ad42b171828bebd9edd97af61b80c3c9
  01436f6666436f66661a00127ae060436f6666e001841c004171338acce3014566697273741e5ea1
  68061a08b704
  """

test "a move whose answer is damaged goes by the saved firing" {
  with_laptop((edit _kernel) => {
    write_file("tiles.kiln", tiles.replace("4s", "4h"))
    kiln = launch("start tiles.kiln")
    kiln.signal(:stop)
    mover = launch("delay gas 1h")
    mover.signal(:stop)
    kiln.signal(:cont)
    wait(1s)

    path =
      state_files().first_where(name => name.ends_with(".answer")) else panic("it has answered")
    answer = read_file_bytes(path) else panic("it was listed")
    garbled = from_hex(garbled_answer)
    write_file(
      path,
      if each(true, false) { garbled } else { answer.replace("Test tiles", "Test tilez") },
    )
    mover.signal(:cont)
    expect mover.wait_for_exit(11s) == 0 and mover.stdout().contains("Test tiles: under way")
    expect row_of("off") == "9h off to come"
  })
}

test "whenever the running program is frozen or killed, a move is made just if it exits with 0" {
  set_time_limit(120s)
  with_laptop((edit _kernel) => {
    kiln = launch("start tiles.kiln")
    set_disk_fault(:slow(100ms), optional: true)
    mover = start_command("delay gas 1h")
    wait(each(0..12) * 50ms)
    signal: unix.SignalKind = each(:stop, :kill, :term)
    kiln.signal(signal)
    exit_code = mover.wait_for_exit(11s)
    expect exit_code == 0 or (exit_code == 1 and signal == :stop)

    kiln.signal(:cont)
    wait(2s)
    set_disk_fault(:ok)
    expect row_of("off") == if exit_code == 0 { "1h8s off to come" } else { "8s off to come" }
  })
}

fn set_folder_mode(mode: Int) {
  main_host().run_function(() => {
    file_details.set_metadata(io.Folder.open_to_edit("/home/ann/.local/state"), "kiln", mode: mode)
  })
}

test "someone who can only read the state folder can't move a firing" {
  with_laptop((edit kernel) => {
    kiln = launch("start tiles.kiln")
    if each(false, true) { kiln.signal(:kill) }
    set_folder_mode(0o500)
    result = run_command("done off")
    expect result.exit_code == 1 and result.stderr.contains("the change can't be saved")
    set_folder_mode(0o700)
    kernel.run_for(1)
    expect row_of("off") == "8s off to come"
  })
}

test "several moves at once each take effect once, whoever is running the firing" {
  with_laptop((edit _kernel) => {
    kiln = launch("start tiles.kiln")
    (is_stopped, is_resumed) = each((false, false), (true, false), (true, true))
    if is_stopped { kiln.signal(:kill) }
    set_disk_fault(:slow(20ms))
    movers = ["1h", "2h", "4h"].map(time => start_command("delay gas {time}"))
    if is_resumed { _ = start_command("resume") }
    for mover in movers {
      expect mover.wait_for_exit(5s) == 0
      if not is_resumed { expect mover.stdout().contains(stopped) == is_stopped }
    }

    set_disk_fault(:ok)
    expect row_of("off") == "7h8s off to come" and state_files() == [saved_file]
  })
}

test "moves that have had to wait are made in the order that they were said" {
  with_laptop((edit kernel) => {
    write_file("tiles.kiln", tiles.replace("4s", "1h"))
    kiln = launch("start tiles.kiln")
    kiln.signal(:stop)
    movers = List.filled_by(5, _ => {
      kernel.run_for(1)
      launch("done gas")
    })

    kiln.signal(:cont)
    for mover in movers { expect mover.wait_for_exit(1s) == 0 }
    expect words_after("Done    gas (gas, at", kiln.stdout()) == ["1s)", "2s)", "3s)", "4s)", "5s)"]
  })
}

test "a hold counts from when done was said, though the lid closes before it's heard" {
  with_laptop((edit kernel) => {
    write_file("tiles.kiln", tiles.replace("4s", "1h"))
    kiln = launch("start tiles.kiln")
    kernel.run_for(5)
    kiln.signal(:stop)
    mover = launch("done gas")
    kernel.sleep_for(20m)
    kiln.signal(:cont)
    expect mover.wait_for_exit(2s) == 0 and row_of("off") == "1h5s off to come"
  })
}

// The last build without repeats saved this for tiles.kiln, after `delay gas 2s`.
const saved_before_repeats = """
  4b494c4ee1e90370876c2db36cba78aa8dc1958dd62df04a546573742074696c6573462f68657265
  2fa105503bad42d85da1a099cbc109bf1a80841e1a808d5b1fef4eae5f1c54107101401a40420f00
  a303c74a53654bddc082a6e0887e14162cdf30ad42828bebd9edd97af61b80c3c901456c69676874
  456c696768740060456c696768741ac0c62d00c072e81a808d5b887e14162cdf30ad42828bebd9ed
  d97af61b80c3c90143676173436761731a00093da102df30ad42436f66661a00127a436761731b00
  a493d600c072e81a809698887e14162cdf30ad42828bebd9edd97af61b80c3c901436f6666436f66
  661a00127a60436f6666e001841c004171338acce31c4034152a014566697273741eb699273ea168
  061a08921f
  """

test "a firing that was saved before there were repeats continues, and doesn't gain any" {
  with_laptop((edit kernel) => {
    write_file(saved_file, from_hex(saved_before_repeats))
    write_file("more.kiln", "{tiles}\nrepeat 3 times every 1s")
    kernel.run_for(1)
    expect run_command("start more.kiln").stderr.contains("on a different schedule")
    kiln = launch(each("resume", "start tiles.kiln"))
    kernel.run_for(8)
    expect commands_run() == "gas"
    kernel.run_for(1)
    expect commands_run() == "gas off" and kiln.exit_code() == 0
  })
}

test "a restart gives no repeat again, even one whose command it cut off" {
  with_laptop((edit kernel) => {
    kind = each("essential", "stale after 1h")
    write_file("off.kiln", "step off at 0s\nrun off\n{kind}\nrepeat 4 times every 3s")
    Exec.register("/bin/sh", Script { steps: [:sleep(1h)] })
    Exec.register_once("/bin/sh", Script {})
    first = launch("start off.kiln")
    kernel.run_for(3)
    first.signal(each(unix.SignalKind.kill, :int))
    expect first.wait_for_exit(2s) is not none
    expect run_command("status").stdout.ends_with("Firing: under way\n0s  off  given\n")

    launch("resume").signal(:kill)
    expect seconds_late() == "0 3"
    Exec.register("/bin/sh", Script {})
    kernel.run_for(7)
    second = launch(each("resume", "start off.kiln"))
    kernel.run_for(2)
    expect seconds_late() == "0 3 10 12" and second.exit_code() == 0
  })
}

test "a step that was interrupted still has its repeats, and each rings the bell" {
  with_laptop((edit kernel) => {
    write_file("gas.kiln", "step gas at 0s\nrun gas\nstale after 1h\nrepeat 2 times every 2s")
    Exec.register_once("/bin/sh", Script { steps: [:sleep(1h)] })
    launch("start gas.kiln").signal(:kill)
    kiln = start_command("resume", has_terminal: true)
    kernel.run_for(4)
    expect seconds_late() == "0 2 4" and kiln.exit_code() == 0
    expect kiln.terminal_output().count("\u{7}") == 2
    expect kiln.terminal_output().contains("gas  interrupted")
  })
}

test "a sleep during the save of a step or a repeat makes one reminder, or none if it's stale" {
  with_laptop((edit kernel) => {
    (saved_at, asleep, expected) = each((4, 1m, 1), (8, 1m, 2), (4, 1h, 0), (8, 1h, 1))
    write_file("gas.kiln", "step gas at 4s\nrun gas\nstale after 1h\nrepeat 5 times every 4s")
    kiln = launch("start gas.kiln")
    kernel.run_for(saved_at - 1)
    set_disk_fault(:slow(1s))
    kernel.run_for(1)
    expect Exec.calls.size == saved_at / 4 - 1
    kernel.sleep_for(asleep)
    set_disk_fault(:ok)
    expect kiln.wait_for_exit(20s) == 0 and Exec.calls.size == expected
  })
}

test "start begins a new firing once the last one's repeats have all fallen, and resume gives them" {
  with_laptop((edit kernel) => {
    kernel.stop_bisque(signal: each(unix.SignalKind.int, :kill))
    (stopped_for, arguments, said, given) = each(
      (4s, "start s.kiln", "Begun   Bisque", " light"),
      (4s, "start tiles.kiln", "Begun   Test tiles", " light"),
      (4s, "resume", "Resumed Bisque", " off"),
      (3s, "start s.kiln", "No new firing has begun", " off"),
      (3s, "start tiles.kiln", "on a different schedule", ""),
    )
    kernel.sleep_for(stopped_for)
    second = launch(arguments)
    expect (second.stdout() + second.stderr()).contains(said)
    expect commands_run() == "light off{given}"
  })
}

test "a command that was cut off only keeps start from beginning if its step is essential" {
  with_laptop((edit kernel) => {
    (kind, said) = each(("essential", "Resumed"), ("stale after 1h", "Begun"))
    write_file("s.kiln", "step off at 0s\nrun off\n{kind}\n{each("", "repeat 2 times every 1m")}")
    Exec.register_once("/bin/sh", Script { steps: [:sleep(1h)] })
    launch("start s.kiln").signal(:kill)
    kernel.sleep_for(2m)
    if each(false, true) { kernel = Kernel.boot("second", uptime: 1) }
    expect launch("start s.kiln").stdout().contains(said)
  })
}

test "a signal during a new firing's first save leaves it saved just if it says that it began" {
  with_laptop((edit _kernel) => {
    main_host().run_function(() => io.make_folders("/home/ann/.local/state/kiln"))
    set_disk_fault(:slow(1s))
    kiln = start_command("start tiles.kiln")
    (moment, begins) = each((500ms, false), (1500ms, false), (2500ms, true))
    wait(moment)
    kiln.signal(:int)
    expect kiln.wait_for_exit(10s) is not none and kiln.stdout().contains("Begun") == begins
    expect (read_file_bytes(saved_file) is not none) == begins
    set_disk_fault(:ok)
  })
}

test "a firing whose state folder was removed goes on, and leaves the next one there alone" {
  with_laptop((edit kernel) => {
    write_file("two.kiln", "firing Two\nstep off at 1h\nrun two\nessential")
    one = launch("start tiles.kiln")
    main_host().run_function(() => io.remove_tree("/home/ann/.local/state/kiln"))
    launch("start two.kiln").signal(:kill)
    expect run_command("delay off 10m").exit_code == 0

    kernel.run_for(8)
    expect run_command("status").stdout.ends_with("Two: under way\n1h10m  off  to come\n")
    expect commands_run() == "light gas off" and one.exit_code() == 0
    expect one.stdout().count(cannot_save) == 1
  })
}

// What's going on in the first firing as its folder is replaced.
type Activity = running | running_and_moving | moving
type Twentieths = Int where 0 <= it <= 30

test "whenever another folder takes a firing's place, each firing keeps to its own" (
  activity: Activity,
  moment: Twentieths,
  is_removed: Bool,
  is_two_running: Bool,
) {
  set_time_limit(120s)
  with_laptop((edit kernel) => {
    gas = "step gas at 0s\nrun gas\nstale after 1h\nrepeat 1 times every 1s"
    write_file("one.kiln", "firing One\n{gas}\nstep off at 1m\nrun off\nessential")
    write_file("two.kiln", "firing Two\nstep off at 5h\nrun two\nessential")
    launch("--state next start two.kiln").signal(:kill)
    one = launch("--state s start one.kiln")
    if activity is :moving { one.signal(:kill) }

    // The slow disk lets the change of folders fall inside a save.
    kernel.sleep_for(1s)
    set_disk_fault(:slow(100ms))
    if activity is not :running { _ = start_command("--state s delay off 1m") }
    wait(20ms + moment * 50ms)
    main_host().run_function(() => {
      io.rename("s", "aside", durable: false)
      io.rename("next", "s", durable: false)
      if is_removed { io.remove_tree("aside", durable: false) }
    })

    if is_two_running { _ = launch("--state s resume") }
    movers = ["1h", "2h"].map(time => start_command("--state s delay off {time}"))
    for mover in movers {
      expect mover.wait_for_exit(5s) == 0 and mover.stdout().contains("Two: under way")
    }

    set_disk_fault(:ok)
    kernel.sleep_for(2m)
    kernel.run_for(1)
    expect run_command("--state s status").stdout.ends_with("Two: under way\n8h  off  to come\n")
    if activity is not :moving {
      expect commands_run() == "gas gas off" and one.exit_code() == 0
      expect one.stdout().count(cannot_save) == 1
    }
  })
}

type Minutes = Int where 1 <= it <= 8
type Hold = Int where 0 <= it <= 4
type Distance = Int where 1 <= it <= 3

// `replaced_by` says how far down the schedule the replacement is.
data DrawnStep {
  hold: Hold,
  stale_after: Minutes,
  replaced_by: Distance?,
  is_essential: Bool,
  repeat: DrawnRepeat?,
}

data DrawnRepeat { times: Minutes, gap: Distance }
type DrawnSteps = List<DrawnStep> where it.size <= 6

type Position = Int where 0 <= it <= 5

// `done` was this many minutes and a half ago. If `is_stopped`, the program is killed first.
data DrawnMove { step: Position, is_done: Bool, minutes: Hold, is_stopped: Bool }

type Event =
  | sleep(Minutes)
  | set_clock(hours: i8)
  | kill(Minutes)
  | power_cut(Minutes)
  | move(DrawnMove)

type Events = List<Event> where it.size <= 6

// Its times are in minutes from the start.
data ModelStep {
  name: Text,
  drawn: DrawnStep,
  planned: Int,
  at: Int,
  replacement: Int?,
  is_waiting: Bool = true,
  repeats: List<Int> = [],  // The times of those that are still to come.
}

// Writes the schedule, which ends with a step that keeps the program running.
fn write_schedule(drawn: [DrawnStep]) -> List<ModelStep> {
  times = List.filled_by(drawn.size, index => drawn[..=index].sum(step => step.hold))
  var source = "", steps = List<ModelStep>()
  for index, step in drawn {
    source.add("step s{index} after {step.hold}m\nrun s{index}\nstale after {step.stale_after}m\n")
    later = min(index + (step.replaced_by else 0), drawn.size - 1)
    replacement: Int? = if times[later] > times[index] { later } else { none }
    if replacement is not none { source.add("replaced by s{later}\n") }
    if step.is_essential { source.add("essential\n") }
    if step.repeat is some(repeat) {
      source.add("repeat {repeat.times} times every {repeat.gap}m\n")
    }

    steps.push(ModelStep {
      name: "s{index}",
      drawn: step,
      planned: times[index],
      at: times[index],
      replacement,
    })
  }

  write_file("drawn.kiln", "{source}step end after 1d\nrun end\nessential")
  steps
}

// What the potter should have been given and told so far.
data Model { steps: List<ModelStep>, now: Int = 0, given: List<Text> = [], missed: List<Text> = [] }

// The program next looks at the clocks after this long.
fn Model.look_after(edit self, minutes: Int) {
  @now += minutes
  for index in 0..@steps.size {
    if @steps[index].repeats.any(at => at <= @now) { @remind(index, is_repeat: true) }
  }

  for index in 0..@steps.size {
    step = @steps[index]
    if not step.is_waiting or step.at > @now { continue }
    if step.drawn.repeat is some(repeat) {
      @steps[index].repeats =
        List.filled_by(repeat.times, turn => step.at + (turn + 1) * repeat.gap)
    }

    @steps[index].is_waiting = false
    @remind(index, is_repeat: false)
  }
}

fn Model.remind(edit self, index: Int, is_repeat: Bool) {
  step = @steps[index]
  is_stale = @now >= step.at + step.drawn.stale_after
  is_replaced = step.replacement is some(later) and @now >= @steps[later].at
  is_missed = if step.drawn.is_essential {
    is_repeat and is_replaced
  } else {
    is_stale or is_replaced
  }

  if is_missed {
    @missed.push(step.name)
    @steps[index].repeats = []
  } else {
    @given.push(step.name)
    @steps[index].repeats = step.repeats.filter(at => at > @now)
  }
}

// Returns the command line for a move. It's said half a minute after `now`, and puts each step on a
// whole minute.
fn Model.command_for(self, move: DrawnMove) -> Text {
  if move.is_done { return "done s{move.step} --ago {move.minutes}m30s" }
  is_waiting = @steps.get(move.step) is some(step) and step.is_waiting
  "delay s{move.step} {if is_waiting { "{move.minutes + 1}m" } else { "{move.minutes}m30s" }}"
}

// Returns false if the move is refused.
fn Model.follow(edit self, move: DrawnMove) -> Bool {
  if move.step >= @steps.size { return false }
  moved = copy @steps[move.step]
  if move.is_done {
    if move.minutes > @now { return false }
    if @steps[..move.step].any(step => step.is_waiting and step.drawn.is_essential) { return false }
    for edit step in @steps[..move.step] {
      if step.is_waiting { @missed.push(step.name) }
      step.is_waiting = false
      step.repeats = []
    }
  }

  at = if move.is_done {
    @now - move.minutes
  } else {
    move.minutes + 1 + if moved.is_waiting { moved.at } else { @now }
  }

  @steps[move.step] = ModelStep { ..moved, at, is_waiting: not move.is_done, repeats: [] }
  for edit step in @steps[move.step + 1..] {
    new_time = at + step.planned - moved.planned
    if step.is_waiting and not move.is_done and new_time < step.at { continue }
    if step.is_waiting or new_time > @now {
      step.at = new_time
      step.is_waiting = true
      step.repeats = []
    }
  }

  true
}

// Each event comes half a minute from any step, since this kernel's uptime is only in whole
// seconds.
test "any schedule gives what a model says, through sleeps, clock changes, restarts and moves" (
  drawn: DrawnSteps,
  events: Events,
) {
  set_time_limit(120s)
  with_laptop((edit kernel) => {
    var model = Model { steps: write_schedule(drawn) }, earlier_output = ""
    var kiln = launch("start drawn.kiln")
    model.look_after(0)
    kernel.run_for(30)

    for index, event in events {
      match event {
        :set_clock(hours) => move_clock(hours * 1h)
        :move(move) => {
          if move.is_stopped { kiln.signal(:kill) }
          result = run_command(model.command_for(move))
          expect result.exit_code == if model.follow(move) { 0 } else { 1 }
          model.look_after(0)
          if move.is_stopped {
            earlier_output += kiln.stdout() + result.stdout
            kiln = launch("resume")
          }
        }
        :sleep(minutes) | :kill(minutes) | :power_cut(minutes) => {
          if event is :kill(_) { kiln.signal(:kill) }
          if event is :power_cut(_) { power_loss() }
          kernel.sleep_for(minutes * 1m)
          model.look_after(minutes)
        }
      }

      if event is :power_cut(_) { kernel = Kernel.boot("boot {index}", uptime: 20) }
      if event is :kill(_) | :power_cut(_) {
        earlier_output += kiln.stdout()
        kiln = launch("resume")
      }

      kernel.run_for(60)
      model.look_after(1)

      output = earlier_output + kiln.stdout()
      expect commands_run() == model.given.join(" ")
      expect words_after("DO NOW", output) == model.given
      expect words_after("Missed", output) == model.missed
      if event is :move(_) {
        // A reboot goes by the wall clock, which each `run_for` puts 600ms ahead of the uptime.
        power_cuts = events[..index].count(past => past is :power_cut(_))
        for step in model.steps {
          shown = time.parse_duration(row_of(step.name).cut(' ').0) else panic("it's a time")
          expect step.at * 1m <= shown <= step.at * 1m + power_cuts * 2s
        }
      }

      so_far = events[..=index]
      expect output.count("The laptop slept") == so_far.count(past => past is :sleep(_))
      expect output.count("The clock was set")
        == so_far.count(past => past is :set_clock(hours) and hours != 0)
    }
  })
}
