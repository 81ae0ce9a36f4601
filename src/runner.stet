// The loop that sees a firing through. A real firing and a rehearsal both use it.
import io
import tasks
import zone { Zone }
import ./clocks
import ./commands { Commands }
import ./firing { Firing }
import ./laptop { Laptop }
import ./report { News }

pub data Options {
  zone: Zone,
  runs_commands: Bool,
  tick: Duration,  // The longest wait between two looks at the clocks.
}

type Runner<L: Laptop> {
  laptop: L,
  firing: Firing,
  options: Options,
  commands: Commands,
  news: List<News>,  // What has happened since the last bulletin.
}

// Gives the reminders until the firing is over or the task is canceled, and returns how it stands.
pub fn run<L: Laptop>(
  take laptop: L,
  take firing: Firing,
  options: Options,
  news: [News],
) -> Firing {
  var runner = Runner { laptop, firing, options, commands: Commands.new(), news }
  while not tasks.is_canceled() {
    runner.give_reminders()
    if runner.firing.is_over() { break }
    runner.wait()
  }

  runner.commands.stop_all()
  runner.firing
}

fn Runner.give_reminders(edit self) {
  var wanted = List<Int>()
  for index in @firing.take_up_due() {
    if @firing.judge(index) {
      @news.push(:due(index))
      wanted.push(index)
    } else {
      @news.push(:missed(index))
    }
  }

  @print_bulletin()
  until_next = @firing.until_next()
  for index in wanted {
    if @options.runs_commands {
      step = @firing.reminders[index].step
      @commands.start(index, step, @firing.folder, @firing.elapsed, until_next)
    } else {
      @firing.command_ended(index, true)
    }
  }
}

// Waits for the next reminder, the next tick or the end of a command.
fn Runner.wait(edit self) {
  limit = min(@firing.until_next(), @options.tick)
  has_commands = not @commands.is_empty()
  tasks.cancel_when_with(
    edit @commands,
    () => @laptop.wait(limit, has_commands),
    (edit commands) => commands.wait(),
  )

  @look_at_clocks(limit)
  while @commands.next_ended() is some(ended) {
    @firing.command_ended(ended.index, ended.trouble is none)
    if ended.trouble is some(trouble) { @news.push(:command_failed(ended.index, trouble)) }
  }
}

fn Runner.look_at_clocks(edit self, planned_wait: Duration) {
  now = @laptop.read_clocks()
  changes = clocks.changes_while_running(@firing.last_reading, now, planned_wait)
  @firing.advance(now)
  for change in changes {
    @news.push(:clocks(change))
    if change is :slept(_) { @commands.count_sleep(@firing.elapsed) }
  }
}

fn Runner.print_bulletin(edit self) {
  if @news.is_empty() { return }
  io.write_stdout(report.bulletin(@firing, @news, @options.zone))
  @news.clear()
}
