// Several programs in one state folder, and a folder that's removed or replaced.
import io
import server/scenarios { main_host, run_command, set_disk_fault, start_command, wait, write_file }
import /src/helpers { commands_run }
import ./harness { cannot_save, launch, with_laptop }

with scenarios

// What's going on in the first firing as its folder is replaced.
type Activity = running | running_and_moving | moving
type Twentieths = Int where 0 <= it <= 30

test "of several copies that start at once, only one gives the reminders" {
  with_laptop((edit kernel) => {
    copies = List.filled_by(3, _ => start_command("start tiles.kiln"))
    kernel.run_for(8)
    expect copies.filter_map(process => process.exit_code()).sorted() == [0, 1, 1]
    expect commands_run() == "light gas off"
  })
}

test "of several copies that resume at once, only one does, and the firing can't be abandoned" {
  with_laptop((edit kernel) => {
    launch("start tiles.kiln").signal(:kill)
    copies = ["resume", "resume", "start tiles.kiln"].map(arguments => start_command(arguments))
    kernel.run_for(2)
    expect run_command("abandon").exit_code == 1
    kernel.run_for(6)
    expect copies.filter_map(process => process.exit_code()).sorted() == [0, 1, 1]
    expect commands_run() == "light gas off"
  })
}

test "a status that's under way doesn't keep a firing from resuming" {
  with_laptop((edit kernel) => {
    launch("start tiles.kiln").signal(:kill)
    _ = start_command("status")
    wait(each(0..30) * 1ms)
    kiln = launch("resume")
    kernel.run_for(1)
    expect kiln.stdout().contains("Resumed")
  })
}

test "a firing whose state folder was removed goes on, and leaves the next one there alone" {
  with_laptop((edit kernel) => {
    write_file("two.kiln", "firing Two\nstep off at 1h\nrun two\nessential")
    one = launch("start tiles.kiln")
    main_host().run_function(() => io.remove_tree("/home/ann/.local/state/kiln"))
    launch("start two.kiln").signal(:kill)
    expect run_command("delay off 10m").exit_code == 0

    kernel.run_for(8)
    expect run_command("status").stdout.ends_with("Two: under way\n1h10m  off  to come\n")
    expect commands_run() == "light gas off" and one.exit_code() == 0
    expect one.stdout().count(cannot_save) == 1
  })
}

test "whenever another folder takes a firing's place, each firing keeps to its own" (
  activity: Activity,
  moment: Twentieths,
  is_removed: Bool,
  is_two_running: Bool,
) {
  set_time_limit(120s)
  with_laptop((edit kernel) => {
    gas = "step gas at 0s\nrun gas\nstale after 1h\nrepeat 1 times every 1s"
    write_file("one.kiln", "firing One\n{gas}\nstep off at 1m\nrun off\nessential")
    write_file("two.kiln", "firing Two\nstep off at 5h\nrun two\nessential")
    launch("--state next start two.kiln").signal(:kill)
    one = launch("--state s start one.kiln")
    if activity is :moving { one.signal(:kill) }

    // The slow disk lets the change of folders fall inside a save.
    kernel.sleep_for(1s)
    set_disk_fault(:slow(100ms))
    if activity is not :running { _ = start_command("--state s delay off 1m") }
    wait(20ms + moment * 50ms)
    main_host().run_function(() => {
      io.rename("s", "aside", durable: false)
      io.rename("next", "s", durable: false)
      if is_removed { io.remove_tree("aside", durable: false) }
    })

    if is_two_running { _ = launch("--state s resume") }
    movers = ["1h", "2h"].map(time => start_command("--state s delay off {time}"))
    for mover in movers {
      expect mover.wait_for_exit(5s) == 0 and mover.stdout().contains("Two: under way")
    }

    set_disk_fault(:ok)
    kernel.sleep_for(2m)
    kernel.run_for(1)
    expect run_command("--state s status").stdout.ends_with("Two: under way\n8h  off  to come\n")
    if activity is not :moving {
      expect commands_run() == "gas gas off" and one.exit_code() == 0
      expect one.stdout().count(cannot_save) == 1
    }
  })
}
