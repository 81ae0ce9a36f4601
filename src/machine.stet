// The real laptop.
import io
import tasks
import time
import unix
import ./clocks { Reading, Uptime }
import ./firing { Firing }
import ./laptop { Laptop }
import ./progress

// A wait pauses while the laptop sleeps, so this is how soon waking is noticed.
pub const tick = 1s

// /proc/uptime counts in steps of this size, so a shorter wait might see no time pass.
const uptime_step = 10ms

pub data BadUptime {}

pub type RealLaptop {
  state_folder: Path,
  boot: Text,
  uptime: Uptime,        // The latest that was read.
  since_boot: Duration,  // The kernel's own clock for the same thing, at that moment.
}

pub fn RealLaptop.open(state_folder: Path) -> RealLaptop {
  RealLaptop {
    state_folder,
    boot: io.read_text("/proc/sys/kernel/random/boot_id").trim(),
    uptime: read_uptime(),
    since_boot: read_since_boot(),
  }
}

pub RealLaptop is Laptop {
  // If the laptop fell asleep between the reads, the clocks would disagree as if one had been set.
  // So it takes two readings, and a third if there's a gap between those.
  fn read_clocks(edit self) -> Reading {
    first = @read_once()
    second = @read_once()
    if second.uptime - first.uptime < 1s { first } else { @read_once() }
  }

  fn wait(edit self, limit: Duration, _has_commands: Bool) {
    _ = tasks.sleep(max(limit, uptime_step))
  }

  fn save(self, firing: Firing) { progress.save(@state_folder, firing) }
}

fn RealLaptop.read_once(edit self) -> Reading {
  // A read can fail, as when the system is out of files, and that mustn't stop a firing.
  uptime = as_cleanup(read_uptime) catch _ { @uptime + (read_since_boot() - @since_boot) }

  // That estimate may be a little ahead of the next real value, and no time may count twice.
  @uptime = max(uptime, @uptime)
  @since_boot = read_since_boot()
  Reading { boot: @boot, wall: Clock.now(), uptime: @uptime, awake: Clock.monotonic_micros() * 1us }
}

fn read_since_boot() -> Duration { Process.read_clock(:since_boot) / 1000 * 1us }

fn read_uptime() -> Uptime {
  parse_uptime(io.read_text("/proc/uptime")) else fail BadUptime {}
}

// The first number in the file is the seconds since the boot, including any spent asleep.
fn parse_uptime(contents: Str) -> Uptime? {
  seconds = try contents.words().first()
  Uptime.of(try time.parse_duration("{seconds}s"))
}

expect parse_uptime("350735.47 234388.90\n") == 350_735_470ms
expect parse_uptime("") is none and parse_uptime("-1.00 2.00") is none
