// Whether `start` and `resume` begin a firing, continue one or refuse.
import exec { Script }
import unix
import server/scenarios {
  move_clock, read_file_bytes, remove_file, run_command, start_command, write_file,
}
import /src/helpers { commands_run, started }
import ./harness { Kernel, launch, saved_bytes, saved_file, tiles, with_laptop }

with scenarios

const note =
  "  Note    No new firing has begun. For that, stop this one, abandon it and start again.\n"

fn command_folders() -> Text { started().map(one => one.folder).join(" ") }

type Launch = start | resume | resume_by_hand | abandon
type Absence = moment | seconds | week | reboot
data Visit { launch: Launch, then: Absence }
type Visits = List<Visit> where it.size <= 6

test "after a kill, the same command continues the firing, wherever the clock is set" {
  with_laptop((edit kernel) => {
    first = launch("start tiles.kiln")
    kernel.run_for(1)
    first.signal(:kill)
    move_clock(9h)
    kernel.run_for(2)
    second = launch("start tiles.kiln")
    expect second.stdout().contains("""
       3s into the firing
        Resumed Test tiles.
        Note    No new firing has begun. For that, stop this one, abandon it and start again.
        Away    It's been 3s since the last save.
        Clock   The clock was set forward 9h1s. No hold has changed.
        Now     Nothing needs doing.
      """)
    kernel.run_for(5)
    expect second.exit_code() == 0 and commands_run() == "light gas off"
  })
}

test "resume never begins a firing, and start begins another once the last is over" {
  with_laptop((edit kernel) => {
    expect launch("resume").stderr() == "kiln: no firing has been started\n"
    _ = launch("start tiles.kiln")
    kernel.run_for(8)
    expect launch("resume").stdout().starts_with("Test tiles: no reminders are left")
    expect commands_run() == "light gas off"
    expect launch("start tiles.kiln").stdout().contains("Begun")
  })
}

test "start says that it began nothing when it continues last week's firing" {
  with_laptop((edit kernel) => {
    launch("start tiles.kiln").signal(:int)
    kernel.run_for(1)
    kernel.sleep_for(24h * 7)
    kiln = launch("start tiles.kiln")
    expect kiln.exit_code() == 0 and commands_run() == "light off"
    expect kiln.stdout().contains("  Resumed Test tiles.\n{note}  Away ")
  })
}

test "every start says whether it began a firing, and nothing else says that it didn't" (
  visits: Visits,
) {
  set_time_limit(120s)
  with_laptop((edit kernel) => {
    for index, visit in visits {
      is_under_way = run_command("status").stdout.contains("Test tiles: under way")
      kiln = launch(match visit.launch {
        :start => "start tiles.kiln"
        :resume => "resume"
        :resume_by_hand => "resume --elapsed 2000h"
        :abandon => "abandon"
      })

      if visit.then is :seconds { kernel.run_for(5) }
      kiln.signal(:kill)
      if visit.then is :week { kernel.sleep_for(24h * 7) }
      if visit.then is :reboot { kernel = Kernel.boot("boot {index}", uptime: 1) }

      output = kiln.stdout()
      has_continued = visit.launch is :start and is_under_way
      expect output.contains("Begun") == (visit.launch is :start and not is_under_way)
      expect output.contains("  Resumed Test tiles.\n{note}") == has_continued
      expect output.count("No new firing") == if has_continued { 1 } else { 0 }
    }
  })
}

test "a firing that's under way isn't replaced by another schedule" {
  with_laptop((edit _kernel) => {
    launch("start tiles.kiln").signal(:kill)
    (was, now) = each(("after 4s", "after 5s"), ("run gas", "run air"), ("Test tiles", "Mugs"))
    write_file("tiles.kiln", tiles.replace(was, now))
    expect launch("start tiles.kiln").stderr().contains("under way, on a different schedule")
    expect launch("--state other start tiles.kiln").stdout().contains("Begun")
  })
}

test "start continues a firing in the schedule's new folder, and a later resume stays there" {
  with_laptop((edit kernel) => {
    write_file("/old/s.kiln", tiles)
    launch("start /old/s.kiln").signal(:int)
    kernel.run_for(2)
    remove_file("/old/s.kiln")
    write_file("/new/s.kiln", tiles)

    second = launch("start /new/s.kiln")
    expect second.stdout().contains(" 2s into the firing\n  Resumed")
    seconds = each(0, 3)
    kernel.run_for(seconds)
    second.signal(each(unix.SignalKind.kill, :int))
    third = launch("resume")
    kernel.run_for(6 - seconds)
    expect third.exit_code() == 0 and commands_run() == "light gas off"
    expect command_folders() == "/old/ /new/ /new/"
  })
}

test "a start that's refused changes nothing" {
  with_laptop((edit kernel) => {
    write_file("/old/s.kiln", tiles)
    write_file("/new/s.kiln", tiles)
    write_file("/new/other.kiln", tiles.replace("run gas", "run air"))
    first = launch("start /old/s.kiln")
    saved = saved_bytes()
    expect start_command("start /new/s.kiln").wait_for_exit(2s) == 1  // It's still running.
    first.signal(:kill)
    expect run_command("start /new/other.kiln").exit_code == 1
    remove_file("/proc/uptime")  // The right schedule is then refused too.
    expect run_command("start /new/s.kiln").exit_code == 1
    expect read_file_bytes(saved_file) == saved

    kernel.publish()
    _ = launch("resume")
    kernel.run_for(8)
    expect command_folders() == "/old/ /old/ /old/"
  })
}

test "start begins a new firing once the last one's repeats have all fallen, and resume gives them" {
  with_laptop((edit kernel) => {
    kernel.stop_bisque(signal: each(unix.SignalKind.int, :kill))
    (stopped_for, arguments, said, given) = each(
      (4s, "start s.kiln", "Begun   Bisque", " light"),
      (4s, "start tiles.kiln", "Begun   Test tiles", " light"),
      (4s, "resume", "Resumed Bisque", " off"),
      (3s, "start s.kiln", "No new firing has begun", " off"),
      (3s, "start tiles.kiln", "on a different schedule", ""),
    )
    kernel.sleep_for(stopped_for)
    second = launch(arguments)
    expect (second.stdout() + second.stderr()).contains(said)
    expect commands_run() == "light off{given}"
  })
}

test "a command that was cut off only keeps start from beginning if its step is essential" {
  with_laptop((edit kernel) => {
    (kind, said) = each(("essential", "Resumed"), ("stale after 1h", "Begun"))
    write_file("s.kiln", "step off at 0s\nrun off\n{kind}\n{each("", "repeat 2 times every 1m")}")
    Exec.register_once("/bin/sh", Script { steps: [:sleep(1h)] })
    launch("start s.kiln").signal(:kill)
    kernel.sleep_for(2m)
    if each(false, true) { kernel = Kernel.boot("second", uptime: 1) }
    expect launch("start s.kiln").stdout().contains(said)
  })
}
