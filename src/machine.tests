// These tests close the lid in the middle of a reading, which a whole-program test can't time.
import system { At, FakeDisk }
import unix { SystemClock }

data Truth { awake: Duration = 5h, asleep: Duration = 0s, is_proc_broken: Bool = false }

fn Truth.uptime(self) -> Duration { @awake + @asleep }

port Hardware {
  look() -> Truth
}

// Each look at a clock or at /proc takes a millisecond.
shared type FakeHardware {
  nap: Duration = 3h,
  truth: Truth = Truth {},
  looks: Int = 0,
  lid_closes: List<Int> = [],  // The laptop takes a nap just before each of these looks.
  proc_breaks: Int? = none,    // /proc can't be read from this look on.
}

FakeHardware is Hardware {
  fn look(edit self) -> Truth {
    @looks += 1
    @truth.awake += 1ms
    if @lid_closes.has(@looks) { @truth.asleep += @nap }
    if @proc_breaks == @looks { @truth.is_proc_broken = true }
    @truth
  }
}

// From here on, looks are counted from 1.
fn FakeHardware.plan(edit self, lid_closes: [Int] = [], proc_breaks: Int? = none) {
  (@looks, @lid_closes, @proc_breaks) = (0, copy lid_closes, proc_breaks)
}

type Kernel {}

Kernel is Clock {
  fn now(self) -> Moment {
    Moment.from_seconds(1_800_000_000) + Hardware.look().uptime()
  }

  fn monotonic_micros(self) -> Int { Hardware.look().awake.micros() }

  forward monotonic
}

Kernel is Process {
  // It differs from /proc/uptime by a constant, as it may in a container.
  fn read_clock(self, which: SystemClock) -> Int {
    expect which == :since_boot
    (Hardware.look().uptime() + 100h).micros() * 1000
  }

  forward pid,
    user,
    group,
    identity,
    groups,
    is_alive,
    resource_limit,
    priority,
    host_name,
    program_name,
    program_path,
    system,
    uname,
    cpu_count,
    cpus,
    resource_usage
}

Kernel is Fs {
  // The boot's id is read this way too, and any text will do for that.
  fn read(self, _at: At, _max_bytes: Int) -> Fs.read {
    truth = Hardware.look()
    if truth.is_proc_broken { return :failed(:too_many) }
    hundredths = truth.uptime() / 10ms
    :ok("{hundredths / 100}.{(hundredths % 100).zero_pad(2)} 1.00\n".into_bytes())
  }

  forward begin,
    write,
    list,
    list_with_stat,
    stat_path,
    prefetch,
    mkdir,
    mkdir_above,
    rename,
    remove
}

// Expects that three readings count each nap in full and once, and show no clock change.
fn expect_only_sleep(lid_closes: [Int], proc_breaks: Int? = none) {
  state = progress.open_or_create("state")
  with Clock, Process, Fs = Kernel {} {
    var laptop = RealLaptop.open(state)
    first = laptop.read_clocks()
    before = Hardware.look()

    Hardware.plan(lid_closes, proc_breaks)
    second = laptop.read_clocks()
    Hardware.plan()
    third = laptop.read_clocks()
    after = Hardware.look()

    changes = clocks.changes_while_running(first, second, 1s)
      + clocks.changes_while_running(second, third, 1s)
    var slept = 0s
    for change in changes {
      expect change is :slept(_)
      if change is :slept(length) { slept += length }
    }

    expect (slept - after.asleep).abs() < 50ms
    expect (clocks.passed(first, third) - (after.uptime() - before.uptime())).abs() < 50ms
  }
}

with Hardware = FakeHardware {}, Fs, Disk, FileInfo, FileControl = FakeDisk.new()

test "a lid that closes in the middle of a reading is only a sleep" {
  Hardware.nap = each(2100ms, 3h)
  expect_only_sleep([each(1..=12)])
}

test "so is one that closes again while the reading is repeated" {
  expect_only_sleep([each(1..=8), each(9..=20)])
}

test "so is one that closes while /proc/uptime can't be read" {
  expect_only_sleep([each(1..=12)], each(1..=12))
}

test "a lid that closes as the program starts doesn't spoil a later estimate of the uptime" {
  state = progress.open_or_create("state")
  with Clock, Process, Fs = Kernel {} {
    Hardware.plan([each(1..=5)])
    var laptop = RealLaptop.open(state)
    Hardware.plan(proc_breaks: 1)
    expect (laptop.read_clocks().uptime - (5h + Hardware.nap)).abs() < 50ms
  }
}

test "a reading is returned even if every one is interrupted" {
  state = progress.open_or_create("state")
  with Clock, Process, Fs = Kernel {} {
    var laptop = RealLaptop.open(state)
    Hardware.plan(List.filled_by(1000, index => index + 1))
    _ = laptop.read_clocks()
    expect Hardware.looks <= 50
  }
}
