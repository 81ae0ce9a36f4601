// These tests run real firings through the real main, on a simulated laptop.
import exec { Script }
import server/scenarios { HostProcess, move_clock, remove_file, start_command, wait, write_file }
import ./main

with scenarios

const tiles = """
  firing Test tiles
  step light at 0s
    run light
    stale after 3s
  step gas at 4s
    run gas
    stale after 1h
    replaced by off
  step off after 4s
    run off
    essential
  """

// Plays the part of the kernel, by keeping /proc up to date.
type Kernel { uptime: Int = 5000 }

fn Kernel.boot(name: Str) -> Kernel {
  write_file("/proc/sys/kernel/random/boot_id", "{name}\n")
  kernel = Kernel {}
  kernel.publish()
  kernel
}

fn Kernel.publish(self) { write_file("/proc/uptime", "{@uptime}.00 1.00\n") }

fn Kernel.run_for(edit self, seconds: Int) {
  for _ in 0..seconds {
    wait(500ms)
    @uptime += 1
    @publish()
    wait(500ms)
  }

  wait(600ms)  // The program has now seen the last second.
}

fn Kernel.sleep_for(edit self, length: Duration) {
  @uptime += length.seconds()
  @publish()
  move_clock(length)
}

fn with_laptop(scene: fn(edit Kernel)) {
  scenarios.run(main.main, autostart: false, files: [("tiles.kiln", tiles)], () => {
    Exec.register("/bin/sh", Script {})
    var kernel = Kernel.boot("first")
    scene(edit kernel)
  })
}

fn commands_run() -> Text { Exec.calls.map(words => words[words.size - 1]).join(" ") }

// Starts the program, and gives it time to read the clocks.
fn launch(arguments: Str) -> HostProcess {
  process = start_command(arguments)
  wait(200ms)
  process
}

test "each command runs at its time, wherever the clock is set" {
  with_laptop((edit kernel) => {
    kiln = launch("start tiles.kiln")
    move_clock(each(5h, -5h))
    kernel.run_for(3)
    expect commands_run() == "light"
    kernel.run_for(1)
    expect commands_run() == "light gas"
    kernel.run_for(3)
    expect commands_run() == "light gas"
    kernel.run_for(1)
    expect commands_run() == "light gas off" and kiln.wait_for_exit(1s) == 0
    expect kiln.stdout().count("The clock was set") == 1 and not kiln.stdout().contains("slept")
  })
}

test "waking is noticed within a second" {
  with_laptop((edit kernel) => {
    kiln = launch("start tiles.kiln")
    kernel.sleep_for(3h)
    kernel.run_for(1)
    expect kiln.exit_code() == 0 and commands_run() == "light off"
    expect kiln.stdout().contains("The laptop slept for 3h.")
      and not kiln.stdout().contains("Clock")
    expect kiln.stdout().contains("Missed  gas")
  })
}

test "a firing carries on if /proc/uptime can't be read, but doesn't begin" {
  with_laptop((edit _kernel) => {
    kiln = launch("start tiles.kiln")
    remove_file("/proc/uptime")
    wait(7s)
    expect commands_run() == "light gas"
    expect kiln.wait_for_exit(2s) == 0 and commands_run() == "light gas off"
    expect launch("start tiles.kiln").stderr() == "kiln: /proc/uptime: no such file or folder\n"
  })
}
