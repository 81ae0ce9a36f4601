// Sleeps, clock changes and reboots.
import server/scenarios {
  move_clock, power_loss, remove_file, run_command, set_disk_fault, wait, write_file,
}
import /src/helpers { commands_run }
import ./harness { Kernel, launch, tiles, with_laptop }

with scenarios

test "each command runs at its time, wherever the clock is set" {
  with_laptop((edit kernel) => {
    kiln = launch("start tiles.kiln")
    move_clock(each(5h, -5h))
    kernel.run_for(3)
    expect commands_run() == "light"
    kernel.run_for(1)
    expect commands_run() == "light gas"
    kernel.run_for(3)
    expect commands_run() == "light gas"
    kernel.run_for(1)
    expect commands_run() == "light gas off" and kiln.wait_for_exit(1s) == 0
    expect kiln.stdout().count("The clock was set") == 1 and not kiln.stdout().contains("slept")
  })
}

test "waking is noticed within a second" {
  with_laptop((edit kernel) => {
    kiln = launch("start tiles.kiln")
    kernel.sleep_for(3h)
    kernel.run_for(1)
    expect kiln.exit_code() == 0 and commands_run() == "light off"
    expect kiln.stdout().contains("The laptop slept for 3h.")
      and not kiln.stdout().contains("Clock")
    expect kiln.stdout().contains("Missed  gas")
  })
}

test "a firing carries on if /proc/uptime can't be read, but doesn't begin" {
  with_laptop((edit _kernel) => {
    kiln = launch("start tiles.kiln")
    remove_file("/proc/uptime")
    wait(7s)
    expect commands_run() == "light gas"
    expect kiln.wait_for_exit(2s) == 0 and commands_run() == "light gas off"
    expect launch("start tiles.kiln").stderr() == "kiln: /proc/uptime: no such file or folder\n"
  })
}

test "a reminder that goes stale because the laptop sleeps during a save isn't run" {
  with_laptop((edit kernel) => {
    kiln = launch("start tiles.kiln")
    kernel.run_for(3)
    set_disk_fault(:slow(1s))
    kernel.run_for(1)  // It has taken up `gas`, and is saving that.
    expect commands_run() == "light"
    kernel.sleep_for(3h)
    set_disk_fault(:ok)
    expect kiln.wait_for_exit(20s) == 0 and commands_run() == "light off"
    expect kiln.stdout().contains("Missed  gas")
  })
}

test "after a power cut, it counts from the clock as it was last set" {
  with_laptop((edit kernel) => {
    _ = launch("start tiles.kiln")
    move_clock(-6h)
    kernel.run_for(1)
    power_loss()
    remove_file("tiles.kiln")
    move_clock(2h)
    kernel = Kernel.boot("second")
    second = launch("resume")
    expect second.stdout().contains("The laptop restarted. By its clock, 2h")
    expect second.exit_code() == 0 and commands_run() == "light off"
  })
}

test "after a reboot with a wrong clock, the potter can say how far the firing has got" {
  with_laptop((edit kernel) => {
    write_file("tiles.kiln", tiles.replace("4s", "4h"))
    launch("start tiles.kiln").signal(:kill)
    expect run_command("resume --elapsed 3h").stderr.contains("the laptop hasn't restarted")

    move_clock(1000h)
    kernel = Kernel.boot("second")
    expect run_command("resume --elapsed 1h").stderr
      == "kiln: the firing began at least 1h23m20s ago\n"
    expect launch("resume --elapsed 4h30m").stdout().contains("""
        Away    It's been 4h30m since the last save.
        DO NOW  gas (gas, 30m late)
      """)
    expect commands_run() == "light gas"
  })
}

test "after a reboot with a clock that went back, it says so and counts the new uptime" {
  with_laptop((edit kernel) => {
    write_file("tiles.kiln", tiles.replace("4s", "4h"))
    launch("start tiles.kiln").signal(:kill)
    move_clock(-1000h)
    kernel = Kernel.boot("second", uptime: 600)
    expect launch("resume").stdout().contains("""
       10m into the firing
        Resumed Test tiles.
        Away    The laptop restarted, and its clock went back. At least 10m has passed.
        Now     Nothing needs doing.
      """)
  })
}

test "the potter can put the time right after she has seen that the reboot's clock was wrong" {
  with_laptop((edit kernel) => {
    write_file("tiles.kiln", tiles.replace("4s", "4h"))
    launch("start tiles.kiln").signal(:kill)
    move_clock(-1000h)
    kernel = Kernel.boot("second", uptime: 600)
    launch("resume").signal(:kill)

    kiln = launch("resume --elapsed 4h30m")
    expect kiln.stderr() == "" and kiln.stdout().contains("""
        Moved   The firing is moved on by 4h20m, as you asked.
        DO NOW  gas (gas, 30m late)
      """)
    kiln.signal(:kill)
    expect run_command("resume --elapsed 4h").stderr
      == "kiln: the firing has already been resumed and has reached 4h30m, so it can't go back\n"
    expect commands_run() == "light gas"
  })
}
