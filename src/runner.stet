// The loop that sees a firing through. A real firing and a rehearsal both use it.
import io
import tasks
import zone { Zone }
import ./clocks
import ./firing { Firing }
import ./laptop { Laptop }
import ./report { News }

pub data Options {
  zone: Zone,
  tick: Duration,  // The longest wait between two looks at the clocks.
}

type Runner<L: Laptop> {
  laptop: L,
  firing: Firing,
  options: Options,
  news: List<News>,  // What has happened since the last bulletin.
}

// Gives the reminders until the firing is over or the task is canceled, and returns how it stands.
pub fn run<L: Laptop>(
  take laptop: L,
  take firing: Firing,
  options: Options,
  news: [News],
) -> Firing {
  var runner = Runner { laptop, firing, options, news }
  while not tasks.is_canceled() {
    runner.give_reminders()
    if runner.firing.is_over() { break }
    runner.wait()
  }

  runner.firing
}

fn Runner.give_reminders(edit self) {
  for index in @firing.take_up_due() {
    if @firing.judge(index) {
      @news.push(:due(index))
      @firing.command_ended(index, true)
    } else {
      @news.push(:missed(index))
    }
  }

  @print_bulletin()
}

fn Runner.wait(edit self) {
  until_due = (@firing.next_due() else forever) - @firing.elapsed
  limit = until_due.clamp(0s, @options.tick)
  @laptop.wait(limit)
  @look_at_clocks(limit)
}

fn Runner.look_at_clocks(edit self, planned_wait: Duration) {
  now = @laptop.read_clocks()
  for change in clocks.changes_while_running(@firing.last_reading, now, planned_wait) {
    @news.push(:clocks(change))
  }

  @firing.advance(now)
}

fn Runner.print_bulletin(edit self) {
  if @news.is_empty() { return }
  io.write_stdout(report.bulletin(@firing, @news, @options.zone))
  @news.clear()
}
