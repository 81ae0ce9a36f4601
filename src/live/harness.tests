// The tests in this folder run real firings through the real main, a subject to each file. This is
// the simulated laptop that they run on, and the helpers that several of them use.
import exec { Script }
import unix
import server/scenarios {
  HostProcess, main_host, move_clock, read_file_bytes, remove_file, run_command, start_command,
  wait, write_file,
}
import /src/main

with scenarios

// Every laptop begins with this in tiles.kiln.
pub const tiles = """
  firing Test tiles
  step light at 0s
    run light
    stale after 3s
  step gas at 4s
    run gas
    stale after 1h
    replaced by off
  step off after 4s
    run off
    essential
  """

pub const bisque = """
  firing Bisque
  step light at 0s
    run light
    stale after 15m
  step off at 1s
    run off
    essential
    repeat 2 times every 2s
  """

pub const state_folder = "/home/ann/.local/state/kiln"
pub const saved_file = "/home/ann/.local/state/kiln/firing"

pub const cannot_save = "Trouble The reminders go on, but progress can't be saved"

pub fn with_laptop(scene: fn(edit Kernel)) {
  scenarios.run(
    main.main,
    autostart: false,
    settings: ["HOME=/home/ann"],
    files: [("tiles.kiln", tiles)],
    () => {
      Exec.register("/bin/sh", Script {})
      var kernel = Kernel.boot("first")
      scene(edit kernel)
    },
  )
}

// Plays the part of the kernel, by keeping /proc up to date. The uptime is in whole seconds, and
// only moves when the test says so. A plain `wait` doesn't advance the firing.
pub type Kernel { uptime: Int }

pub fn Kernel.boot(name: Str, uptime: Int = 5000) -> Kernel {
  write_file("/proc/sys/kernel/random/boot_id", "{name}\n")
  kernel = Kernel { uptime }
  kernel.publish()
  kernel
}

pub fn Kernel.publish(self) { write_file("/proc/uptime", "{@uptime}.00 1.00\n") }

pub fn Kernel.run_for(edit self, seconds: Int) {
  for _ in 0..seconds {
    wait(500ms)
    @uptime += 1
    @publish()
    wait(500ms)
  }

  wait(600ms)  // The program has now seen the last second.
}

pub fn Kernel.sleep_for(edit self, length: Duration) {
  @uptime += length.seconds()
  @publish()
  move_clock(length)
}

// Has a firing that's already running advance with a plain `wait`, and by less than whole seconds.
// Without /proc/uptime it goes by the system's clock for the time since the boot, as simulated.
pub fn let_uptime_run() { remove_file("/proc/uptime") }

// Starts the program, and gives it time to read the clocks.
pub fn launch(arguments: Str) -> HostProcess {
  process = start_command(arguments)
  wait(200ms)
  process
}

// Fires `bisque` from s.kiln, and stops it. After a second, only the shut-off's repeats are left.
pub fn Kernel.stop_bisque(edit self, seconds: Int = 1, signal: unix.SignalKind = :kill) {
  write_file("s.kiln", bisque)
  kiln = launch("start s.kiln")
  @run_for(seconds)
  kiln.signal(signal)
  expect kiln.wait_for_exit(1s) is not none
}

pub fn saved_bytes() -> List<u8> { read_file_bytes(saved_file) else panic("it was saved") }

pub fn state_files() -> List<Text> {
  main_host().edit_disk(disk => disk.files.keys().filter(name => name.starts_with(state_folder)))
}

// Returns the table's row for a step, as `status` shows it.
pub fn row_of(step: Str) -> Text {
  status = run_command("status").stdout
  row = status.lines()
    .first_where(line => line.words().get(1) == step and line.words().first() != "Next")
  (row else panic("no such row")).words().list().join(" ")
}

// Returns the word after `label` in each line of the output that begins with it.
pub fn words_after(label: Str, output: Str) -> List<Text> {
  output.lines().filter_map(line => Text(try line.trim().strip_prefix(label)?.words().first()))
}

pub type Gap = Int where 6 <= it <= 40
pub type Length = Int where 0 <= it <= 45
pub data TimedStep { seconds_after: Gap, runs_for: Length, is_essential: Bool }
pub type TimedSteps = List<TimedStep> where 1 <= it.size <= 4

// Sets up each step's command, and returns the steps as a schedule has them.
pub fn register_timed(steps: [TimedStep]) -> Text {
  var source = ""
  for index, step in steps {
    kind = if step.is_essential { "essential" } else { "stale after 1h" }
    source.add("step s{index} after {step.seconds_after}s\nrun s{index}\n{kind}\n")
    Exec.register("/bin/sh", Script { steps: [:sleep(step.runs_for * 1s)] }, ["s{index}"])
  }

  source
}

pub type Overdue = step | attempt | retry | repeat

// Leaves a firing of s.kiln stopped for an hour, with a step for each thing that's to be overdue.
pub fn Kernel.leave_overdue(edit self, overdues: [Overdue]) {
  var first = "", later = ""
  for index, overdue in overdues {
    lines = "run s{index}\nessential\n"
    match overdue {
      :step => later += "step s{index} at 1m\n{lines}"
      :repeat => first += "step s{index} at 0s\n{lines}repeat 1 times every 1m\n"
      :attempt | :retry => {
        first += "step s{index} at 0s\n{lines}"
        script = if overdue is :retry { Script { code: 7 } } else { Script { steps: [:sleep(1h)] } }
        Exec.register_once("/bin/sh", script, ["s{index}"])
      }
    }
  }

  write_file("s.kiln", "{first}{later}step end at 1d\nrun end\nessential")
  launch("start s.kiln").signal(:kill)
  @sleep_for(1h)
}
