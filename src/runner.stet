// The loop that sees a firing through. A real firing and a rehearsal both use it.
import tasks
import zone { Zone }
import ./clocks
import ./commands { Commands }
import ./firing { Firing }
import ./laptop { Laptop }
import ./machine { RealLaptop }
import ./moves { WrongMove }
import ./progress { save_limit }
import ./rehearsal { PretendLaptop }
import ./relay { Relay }
import ./reminder {
  Attempt, Reminder, Turn, is_repeating, is_replaced, owes_repeat, still_matters, turn_matters,
}
import ./report { News }
import ./save_time { SaveTime }
import ./screen

// Even with no news, the clocks are saved this often, for a restart to count from.
const save_interval = 30s

pub data Options {
  zone: Zone,
  runs_commands: Bool,
  tick: Duration,          // The longest wait between two looks at the clocks.
  last_attempt: Attempt?,  // When to give up on an essential command, if ever.
  ends_at_refusal: Bool,   // Whether a move that's refused ends the run.
}

type Runner<L: Laptop> {
  laptop: L,
  firing: Firing,
  options: Options,
  commands: Commands,
  news: List<News>,          // What has happened since the last bulletin.
  next_save: Duration = 0s,  // This is a time in the firing.
  is_save_failing: Bool = false,
  refusal: WrongMove? = none,
}
  claim every method {
    @options == old @options and @firing.folder == (old @firing).folder
  }
  claim if @refusal is not none { @options.ends_at_refusal }
  claim every method {
    if @options.last_attempt is none { @firing.has_kept_trying_since(old @firing) }
  }

// Gives the reminders until the firing is over or the task is canceled, and returns how it stands.
// It fails if it ends at a refusal.
pub fn run<L: Laptop>(
  take laptop: L,
  take firing: Firing,
  options: Options,
  news: [News],
) -> Firing {
  claim if succeeds and options.last_attempt is none { result.has_kept_trying_since(firing) }

  (output, errors) = (Relay.open(:output), Relay.open(:error))
  commands = Commands.new(output.inlet(), errors.inlet())
  var runner = Runner { laptop, firing, options, commands, news }
  with screen.Backlog = screen.new_backlog() {
    output.during(() => errors.during(() => {
      _ = tasks.all(() => runner.run(), screen.keep_printing)
    }))
  }

  if runner.refusal is some(refusal) { fail refusal }
  runner.firing
}

fn Runner.run(edit self) {
  // Only a signal or a rehearsal's refusal ends it while a reminder is left.
  claim @firing.is_over() or is_signaled returned true or @refusal is not none

  while not is_signaled() {
    // A signal mustn't come between saving a reminder as taken up and showing it.
    tasks.uncanceled(forever, () => {
      @run_round()
      @hear_move()
      if @firing.elapsed >= @next_save { @save(save_time.allowed(:routine, @firing)) }
    })

    is_finished = @firing.is_over() and not @commands.has_repeat()
    if @refusal is not none or (is_finished and not @laptop.has_moves_to_come()) { break }
    @wait()
  }

  tasks.uncanceled(forever, () => @finish())
}

// A claim can't name `tasks.is_canceled`, so it names this.
fn is_signaled() -> Bool { tasks.is_canceled() }

// A round gives every step, retry and repeat that's due.
fn Runner.run_round(edit self) {
  // No repeat starts unless it was owed, or before an attempt to save it as used.
  claim before Commands.start(_, index, _, _, _, _, turn) {
    turn is :first
      or ((old @firing).reminders.get(index) is some(was)
        and owes_repeat(was, (old @firing).elapsed)
        and any try_to_save(_, saved, _) returned _ {
          saved.reminders.get(index) is some(one) and one.repeats_used > was.repeats_used
        })
  }

  // Every repeat that's owed is passed on to be given.
  claim every index, one in (old @firing).reminders {
    if owes_repeat(one, (old @firing).elapsed) {
      any Runner.give_steps_with_repeats(_, repeats) returned _ { repeats.has(index) }
    }
  }

  claim never uses Commands.wait
  claim never uses Commands.stop_all

  repeats = @take_up_repeats()
  @give_steps_with_repeats(repeats)
}

// Uses up the repeats that are due, and saves that so that a restart doesn't give them again. The
// save gives way to the next step, or to a retry that's due, whose own save then comes before
// they're given.
fn Runner.take_up_repeats(edit self) -> List<Int> {
  claim before try_to_save(_, saved, limit) {
    0s < limit and limit == min(saved.until_next_step(), 5s)
  }

  claim @firing.has_steps_of(old @firing) and @firing.has_times_of(old @firing)
  claim @firing.has_states_of(old @firing)
  claim every index, one in (old @firing).reminders {
    result.has(index) == owes_repeat(one, (old @firing).elapsed)
  }

  repeats = @firing.take_up_repeats()
  if repeats.is_empty() { return repeats }

  if @firing.until_next() > 0s { @save(save_time.allowed(:round, @firing)) }
  @save_soon()
  repeats
}

// Takes up the steps and retries that are due, and gives them in one bulletin with the repeats that
// have already been taken up.
fn Runner.give_steps_with_repeats(edit self, repeats: [Int]) {
  proved require every index in repeats {
    @firing.reminders.get(index) is some(one) and is_repeating(one.state)
  }

  claim before Commands.start(_, index, _, _, _, _, turn) {
    Firing.judge(_, index, turn) returned none and (turn is :first or repeats.has(index))
  }

  // No command starts early, or for a reminder that's stale or replaced by then.
  claim before Commands.start(_, index, started, _, elapsed, _, _) {
    (old @firing).reminders.get(index) is some(one)
      and one.step == started.step
      and one.at() == started.at()
      and one.at() <= elapsed
      and still_matters(one, (old @firing).reminders, elapsed)
  }

  // No repeat starts once its step's replacement is due, even if the step is essential.
  claim before Commands.start(_, _, started, _, elapsed, _, turn) {
    not (turn is :repeat and is_replaced(started, (old @firing).reminders, elapsed))
  }

  // It never waits for a command, so one that hangs can't hold it up.
  claim never uses Commands.wait
  claim never uses Commands.stop_all

  // No command starts until there has been an attempt to save its reminder as running, so that a
  // restart knows which commands may have been started.
  claim before Commands.start(_, index, _, _, _, _, turn) {
    is_retry = (old @firing).reminders.get(index)?.state is some(:retrying(_, _))
    turn is :repeat or any try_to_save(_, saved, limit) returned _ {
      saved.reminders.get(index)?.state is some(:running(_))
        and (limit == 5s or (is_retry and 0s < limit and limit == (old @firing).until_next_step()))
    }
  }

  // A round that only has retries never asks to save for longer than the next step can wait.
  claim before try_to_save(_, _, limit) {
    until_step = (old @firing).until_next_step()
    until_step == 0s or limit <= until_step
  }

  // Every reminder that's due and still matters has its command started, as an essential one must.
  claim every index, one in (old @firing).reminders {
    if @options.runs_commands
        and one.is_due((old @firing).elapsed)
        and still_matters(one, (old @firing).reminders, @firing.elapsed) {
      Commands.start(_, index, _, _, _, _, :first) called
    }
  }

  // Every reminder that's due goes to a bulletin, either to be done or as missed.
  claim every index, one in (old @firing).reminders {
    if one.is_due((old @firing).elapsed) {
      any report.bulletin(_, news, _) returned _ {
        tells_of(news, index, :first, (old @firing).reminders, @firing.elapsed)
      }
    }
  }

  // Both go for every repeat too.
  claim every index in repeats {
    if @options.runs_commands
        and turn_matters(
          :repeat,
          (old @firing).reminders[index],
          (old @firing).reminders,
          @firing.elapsed,
        ) {
      Commands.start(_, index, _, _, _, _, :repeat) called
    }
  }

  claim every index in repeats {
    any report.bulletin(_, news, _) returned _ {
      tells_of(news, index, :repeat, (old @firing).reminders, @firing.elapsed)
    }
  }

  time = save_time.allowed(:round, @firing)  // This has to see whether a step is due.
  steps = @firing.take_up_due()
  if not steps.is_empty() {
    @save(time)
    @save_soon()
  }

  wanted_repeats = @judge(repeats, :repeat)
  wanted_steps = @judge(steps, :first)
  @print_bulletin()
  if not (wanted_steps.is_empty() and wanted_repeats.is_empty()) { screen.ring_bell() }
  @start_commands(wanted_repeats, :repeat)
  @start_commands(wanted_steps, :first)
}

// The news has this turn either to be done or as missed, whichever it should be.
spec fn tells_of(news: [News], index: Int, turn: Turn, all: [Reminder], elapsed: Duration) -> Bool {
  all.get(index) is some(one)
    and if turn_matters(turn, one, all, elapsed) {
      news.has(:due(index))
    } else if turn is :first {
      news.has(:missed(index))
    } else {
      any item in news { item is :repeat_missed(missed, _) and missed == index }
    }
}

// Adds each turn that was taken up to the news, and returns those that still matter.
fn Runner.judge(edit self, taken: [Int], turn: Turn) -> List<Int> {
  claim @options == old @options and @firing.elapsed == (old @firing).elapsed
  claim @firing.has_steps_of(old @firing) and @firing.has_times_of(old @firing)
  claim if turn is :repeat { @firing.has_states_of(old @firing) }
  claim every index in result {
    taken.has(index) and Firing.judge(_, index, turn) returned none
  }

  claim every index in taken {
    (old @firing).reminders.get(index) is some(one)
      and result.has(index) == turn_matters(turn, one, (old @firing).reminders, @firing.elapsed)
      and tells_of(@news, index, turn, (old @firing).reminders, @firing.elapsed)
  }

  var wanted = List<Int>()
  for index in taken {
    if @firing.judge(index, turn) is some(reason) {
      @news.push(if turn is :first { :missed(index) } else { :repeat_missed(index, reason) })
    } else {
      @news.push(:due(index))
      wanted.push(index)
    }
  }

  wanted
}

fn Runner.start_commands(edit self, wanted: [Int], turn: Turn) {
  claim @options == old @options and @firing.elapsed == (old @firing).elapsed
  claim before Commands.start(_, index, started, _, elapsed, until_next_step, started_turn) {
    wanted.has(index)
      and started_turn == turn
      and (old @firing).reminders.get(index) == started
      and elapsed == (old @firing).elapsed
      and until_next_step == (old @firing).until_next_step()
  }

  claim if @options.runs_commands {
    every index in wanted { Commands.start(_, index, _, _, _, _, turn) called }
  }

  claim if turn is :repeat { @firing == old @firing }

  if wanted.is_empty() { return }
  until_next_step = @firing.until_next_step()
  for index in wanted {
    if @options.runs_commands {
      one = @firing.reminders[index]
      @commands.start(index, one, @firing.folder, @firing.elapsed, until_next_step, turn)
    } else if turn is :first {
      @firing.command_ended(index, true, @options.last_attempt)
    }
  }
}

// Makes the next move that the potter has asked for, unless a reminder is due first.
fn Runner.hear_move(edit self) {
  // The firing only follows a move that has been saved.
  claim @firing.reminders == (old @firing).reminders
    or any save_move(_, _, _, after, _) returned true { after.reminders == @firing.reminders }

  // That save never asks for longer than the next reminder can wait.
  claim before save_move(_, _, _, _, time) { 0s < time.limit() <= (old @firing).until_next() }

  move = @laptop.next_move(@commands.has_one_from(@firing.elapsed)) else return
  if @firing.until_next() == 0s { return }

  var moved = copy @firing
  receipt = moved.make_move(move) catch wrong {
    if @options.ends_at_refusal { @refusal = wrong }
    @laptop.answer_move(:wrong(wrong))
    return
  }

  is_new = @firing.receipt_for(move.id) is none
  is_made = save_move(edit @laptop, move.id, @firing, moved, save_time.allowed(:move, @firing))
  if is_made { @firing = moved }
  if is_made and is_new {
    @news.push(:moved(receipt))
    @print_bulletin()
  }

  @look_at_clocks(save_limit)
  if is_made {
    @commands.follow_move(@firing.reminders, @firing.elapsed, @firing.until_next_step())
  }
}

// Returns whether `after` has taken the saved firing's place, and tells the potter.
fn save_move<L: Laptop>(
  edit laptop: L,
  id: Int,
  before: Firing,
  after: Firing,
  time: SaveTime,
) -> Bool {
  claim result
    == (RealLaptop.save_move(_, id, _, after) returned :made | :in_doubt(_)
      or PretendLaptop.save_move returned _)

  outcome = tasks.limit_waits(time.limit(), () => laptop.save_move(id, before, after))
  match outcome {
    :made => laptop.answer_move(:moved(after))
    :not_made(e) if e.reason is :busy and time is :gives_way(_) => {}  // It's tried again.
    :in_doubt(e) | :not_made(e) => laptop.answer_move(:trouble(e.unquoted()))
  }

  outcome is not :not_made(_)
}

// Waits for the next reminder, the next tick, the end of a command or a move.
fn Runner.wait(edit self) {
  claim before RealLaptop.wait(_, limit, _) {
    limit <= (old @firing).until_next() and limit <= (old @options).tick
  }

  limit = min(@firing.until_next(), @options.tick)
  has_commands = not @commands.is_empty()
  tasks.cancel_when_with(
    edit @commands,
    () => @laptop.wait(limit, has_commands),
    (edit commands) => commands.wait(),
  )

  @look_at_clocks(limit)
  while @commands.next_ended() is some(ended) {
    if ended.turn is :repeat {
      if ended.trouble is some(trouble) { @news.push(:repeat_failed(ended.index, trouble)) }
      continue
    }

    @firing.command_ended(ended.index, ended.trouble is none, @options.last_attempt)
    @save_soon()
    if ended.trouble is some(trouble) { @news.push(:command_failed(ended.index, trouble)) }
  }
}

fn Runner.look_at_clocks(edit self, planned_wait: Duration) {
  now = @laptop.read_clocks()
  changes = clocks.changes_while_running(@firing.last_reading, now, planned_wait)
  @firing.advance(now)
  for change in changes {
    @news.push(:clocks(change))
    @save_soon()  // After a reboot, time is counted from the wall clock that was saved.
    if change is :slept(_) { @commands.count_sleep(@firing.elapsed) }
  }
}

fn Runner.save_soon(edit self) { @next_save = 0s }

// The kiln is still burning if the disk is full, so a failure is reported and the firing goes on.
fn Runner.save(edit self, time: SaveTime) {
  claim @options == old @options and @firing.reminders == (old @firing).reminders
  claim @firing.elapsed >= (old @firing).elapsed

  match try_to_save(@laptop, @firing, time.limit()) {
    some(_) if time is :gives_way(_) => {}  // It may only have lacked time, and another follows.
    some(reason) => {
      if not @is_save_failing { @news.push(:save_failed(reason)) }
      @is_save_failing = true
    }
    none => {
      if @is_save_failing { @news.push(:saving_again) }
      @is_save_failing = false
    }
  }

  @next_save = @firing.elapsed + save_interval

  // A save takes time, and the laptop may even have slept during it.
  @look_at_clocks(save_limit)
}

// Returns why the firing couldn't be saved, or none if it was.
fn try_to_save<L: Laptop>(laptop: L, firing: Firing, limit: Duration) -> Text? {
  tasks.limit_waits(limit, () => laptop.save(firing)) catch e { return e.unquoted() }
  none
}

fn Runner.finish(edit self) {
  @commands.stop_all()
  @save(save_time.allowed(:ending, @firing))
  if not @firing.is_over() and @refusal is none { @news.push(:stopped) }
  @print_bulletin()
  screen.close()
}

fn Runner.print_bulletin(edit self) {
  claim if not (old @news).is_empty() {
    any report.bulletin(_, news, _) returned text { news == old @news and screen.show(text) called }
  }

  if @news.is_empty() { return }
  screen.show(report.bulletin(@firing, @news, @options.zone))
  @news.clear()
}
