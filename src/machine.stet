// The real laptop.
import io
import system
import tasks
import time
import unix
import zone { Zone }
import ./clocks { Reading, Uptime }
import ./firing { Firing }
import ./laptop { Laptop }
import ./mailbox { Answer }
import ./move_save { Outcome }
import ./moves { Move }
import ./progress { StateFolder }

// A wait pauses while the laptop sleeps, so this is how soon waking is noticed.
pub const tick = 1s

// /proc/uptime counts in steps of this size, so a shorter wait might see no time pass.
const uptime_step = 10ms

// A machine so slow that no two readings agree still has to give its reminders.
const max_readings = 10

pub data BadUptime {}

pub type RealLaptop {
  pub readonly state_folder: read StateFolder,
  boot: Text,
  uptime: Uptime = 0s,  // The latest that was read.
  offset: Duration,     // The uptime less the kernel's own clock for the same thing.
  asked: Move? = none,  // This has come from the mailbox, and has no answer yet.
}

pub fn RealLaptop.open(state_folder: StateFolder) -> RealLaptop {
  RealLaptop {
    state_folder,
    boot: io.read_text("/proc/sys/kernel/random/boot_id").trim(),
    // A sleep between the two reads only makes this seem smaller, so the larger of two is true.
    offset: max(read_uptime() - read_since_boot(), read_uptime() - read_since_boot()),
  }
}

pub RealLaptop is Laptop {
  // If the laptop fell asleep between the reads, the clocks would disagree as if one had been set.
  // So a reading is only trusted if the next one follows it with no gap.
  fn read_clocks(edit self) -> Reading {
    // The uptime never goes back from one reading to the next, so no time counts twice.
    claim old @uptime <= result.uptime <= @uptime

    var reading = @read_once()
    for _ in 1..max_readings {
      next = @read_once()
      if next.uptime - reading.uptime < 1s { break }
      reading = next
    }

    reading
  }

  fn wait(edit self, limit: Duration, _has_commands: Bool) {
    if @asked is none {
      @asked = mailbox.wait_for_move(max(limit, uptime_step))
    } else {
      _ = tasks.sleep(uptime_step)  // It has given way to a reminder.
    }
  }

  fn save(self, firing: Firing) {
    @state_folder.without_blocking(() => progress.save(@state_folder, firing))
  }

  fn next_move(edit self, _has_new_command: Bool) -> Move? { @asked }

  fn save_move(self, id: Int, before: Firing, after: Firing) -> Outcome {
    claim move_save.save(_, id, before, after, :another_program) returned result

    move_save.save(@state_folder, id, before, after, :another_program)
  }

  fn answer_move(edit self, take answer: Answer) {
    @asked = none
    mailbox.reply(answer)
  }

  fn has_moves_to_come(self) -> Bool { false }
}

// The time zone only labels the messages, so a bad one mustn't stop a firing.
pub fn local_zone() -> Zone {
  zone.local(system.time_zone()) catch e {
    Log.line("kiln: times are shown in UTC: {e}")
    Zone.new_utc()
  }
}

fn RealLaptop.read_once(edit self) -> Reading {
  // A read can fail, as when the system is out of files, and that mustn't stop a firing.
  uptime = as_cleanup(read_uptime) catch _ { read_since_boot() + @offset }

  // That estimate may be a little ahead of the next real value, and no time may count twice.
  @uptime = max(uptime, @uptime)
  Reading { boot: @boot, wall: Clock.now(), uptime: @uptime, awake: Clock.monotonic_micros() * 1us }
}

fn read_since_boot() -> Duration { Process.read_clock(:since_boot) / 1000 * 1us }

fn read_uptime() -> Uptime {
  parse_uptime(io.read_text("/proc/uptime")) else fail BadUptime {}
}

// The first number in the file is the seconds since the boot, including any spent asleep.
fn parse_uptime(contents: Str) -> Uptime? {
  seconds = try contents.words().first()
  Uptime.of(try time.parse_duration("{seconds}s"))
}

expect parse_uptime("350735.47 234388.90\n") == 350_735_470ms
expect parse_uptime("") is none and parse_uptime("-1.00 2.00") is none
