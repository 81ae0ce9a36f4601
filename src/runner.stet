// The loop that sees a firing through. A real firing and a rehearsal both use it.
import tasks
import zone { Zone }
import ./clocks
import ./commands { Commands }
import ./firing { Firing }
import ./laptop { Laptop }
import ./report { News }
import ./screen

// Even with no news, the clocks are saved this often, for a restart to count from.
const save_interval = 30s

// A disk that has stalled holds the reminders up for no longer than this.
const save_limit = 5s

pub data Options {
  zone: Zone,
  runs_commands: Bool,
  tick: Duration,  // The longest wait between two looks at the clocks.
}

type Runner<L: Laptop> {
  laptop: L,
  firing: Firing,
  options: Options,
  commands: Commands,
  news: List<News>,          // What has happened since the last bulletin.
  next_save: Duration = 0s,  // This is a time in the firing.
  is_save_failing: Bool = false,
}

// Gives the reminders until the firing is over or the task is canceled, and returns how it stands.
pub fn run<L: Laptop>(
  take laptop: L,
  take firing: Firing,
  options: Options,
  news: [News],
) -> Firing {
  var runner = Runner { laptop, firing, options, commands: Commands.new(), news }
  with screen.Backlog = screen.new_backlog() {
    _ = tasks.all(() => runner.run(), screen.keep_printing)
  }

  runner.firing
}

fn Runner.run(edit self) {
  while not tasks.is_canceled() {
    // A signal mustn't come between saving a reminder as taken up and showing it.
    tasks.uncanceled(forever, () => {
      @give_reminders()
      if @firing.elapsed >= @next_save { @save() }
    })

    if @firing.is_over() { break }
    @wait()
  }

  tasks.uncanceled(forever, () => @finish())
}

fn Runner.give_reminders(edit self) {
  claim before Commands.start(_, index, _, _, _, _) { Firing.judge(_, index) returned true }

  // Saving comes first, so that a restart knows which commands may have been started.
  taken = @firing.take_up_due()
  if not taken.is_empty() {
    @save()
    @save_soon()
  }

  var wanted = List<Int>()
  for index in taken {
    if @firing.judge(index) {
      @news.push(:due(index))
      wanted.push(index)
    } else {
      @news.push(:missed(index))
    }
  }

  @print_bulletin()
  if not wanted.is_empty() { screen.ring_bell() }
  until_next = @firing.until_next()
  for index in wanted {
    if @options.runs_commands {
      step = @firing.reminders[index].step
      @commands.start(index, step, @firing.folder, @firing.elapsed, until_next)
    } else {
      @firing.command_ended(index, true)
    }
  }
}

// Waits for the next reminder, the next tick or the end of a command.
fn Runner.wait(edit self) {
  limit = min(@firing.until_next(), @options.tick)
  has_commands = not @commands.is_empty()
  tasks.cancel_when_with(
    edit @commands,
    () => @laptop.wait(limit, has_commands),
    (edit commands) => commands.wait(),
  )

  @look_at_clocks(limit)
  while @commands.next_ended() is some(ended) {
    @firing.command_ended(ended.index, ended.trouble is none)
    @save_soon()
    if ended.trouble is some(trouble) { @news.push(:command_failed(ended.index, trouble)) }
  }
}

fn Runner.look_at_clocks(edit self, planned_wait: Duration) {
  now = @laptop.read_clocks()
  changes = clocks.changes_while_running(@firing.last_reading, now, planned_wait)
  @firing.advance(now)
  for change in changes {
    @news.push(:clocks(change))
    @save_soon()  // After a reboot, time is counted from the wall clock that was saved.
    if change is :slept(_) { @commands.count_sleep(@firing.elapsed) }
  }
}

fn Runner.save_soon(edit self) { @next_save = 0s }

// The kiln is still burning if the disk is full, so a failure is reported and the firing goes on.
fn Runner.save(edit self) {
  var failure: Text? = none
  tasks.limit_waits(save_limit, () => @laptop.save(@firing)) catch e { failure = e.unquoted() }
  match failure {
    some(reason) => if not @is_save_failing { @news.push(:save_failed(reason)) }
    none => if @is_save_failing { @news.push(:saving_again) }
  }

  @is_save_failing = failure is not none
  @next_save = @firing.elapsed + save_interval

  // A save takes time, and the laptop may even have slept during it.
  @look_at_clocks(save_limit)
}

fn Runner.finish(edit self) {
  @commands.stop_all()
  @save()
  if not @firing.is_over() { @news.push(:stopped) }
  @print_bulletin()
  screen.close()
}

fn Runner.print_bulletin(edit self) {
  if @news.is_empty() { return }
  screen.show(report.bulletin(@firing, @news, @options.zone))
  @news.clear()
}
