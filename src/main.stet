// kiln COMMAND
//
// Runs a potter's reminders through a long firing. README.md describes the commands.
import cli
import exec
import io
import settings
import sockets
import tasks
import ./catch_up
import ./clocks
import ./commands { Commands }
import ./firing { Firing }
import ./machine { RealLaptop }
import ./mover
import ./moves { Ago, Delay, Kind, Move }
import ./parser
import ./progress { StateFolder }
import ./refusal { Refusal }
import ./rehearsal { Cue, DelayCue, DoneCue, MoveCue, PretendLaptop }
import ./relay
import ./reminder { has_more_to_come }
import ./report { News }
import ./runner
import ./schedule { Schedule }
import ./session

// There's one way to start a command, so the claims on `give_steps_with_repeats` cover them all.
claim never uses Commands.start except [runner.Runner.give_steps_with_repeats]
claim never uses exec.start except [Commands.start, relay.hand_over]
claim never uses exec.start_detached except [relay.hand_over]

// Another firing's folder can take this one's name, so no file is changed or locked by its path.
claim never uses files except [
  files.read,
  exec.start,
  exec.start_detached,
  io.make_private_folders,
  io.sync_parent,
  io.Folder.open_to_edit,
  io.Folder.create_new,
  io.Folder.lock,
  io.Folder.remove,
  io.Folder.rename,
  io.Folder.rename_new,
  io.Folder.save,
  io.Folder.stage,
  io.Folder.sync,
  io.File.add,
  io.File.lock,
]

// A rehearsal has to end, so it only tries an essential command this many times.
const rehearsed_attempts = 10

// Runs a potter's reminders through a long firing.
data Kiln {
  state: cli.File?,  // where progress is saved, in place of ~/.local/state/kiln
  command: Action,
}

type Action =
  | check(schedule: cli.File)  // read a schedule and show its timetable
  | start(schedule: cli.File)  // begin a firing, or continue it if it's under way
  | status  // show how the firing stands, and change nothing
  | abandon  // forget the firing that's under way
  | resume(Resumption)  // continue the firing that's under way
  | done(step: Text, Done)  // say that you did a step, and have the later ones follow
  | delay(step: Text, time: Delay)  // put a step off, and the later ones with it
  | rehearse(schedule: cli.File, Rehearsal)  // play a whole firing at once, on pretend clocks

data Resumption {
  elapsed: Duration?,  // after a reboot with a wrong clock, how long ago the firing really began
}

data Done {
  ago: Ago = 0s,  // how long ago you did it
}

data Rehearsal {
  sleeps: List<Cue>,       // pretend that the laptop sleeps, as in 1h:3h
  jumps: List<Cue>,        // pretend that the clock is set, as in 2h:+1h or 2h:-1h
  dones: List<DoneCue>,    // say that a step is done, as in 8h15m:soak, or 8h20m:soak:5m for 5m ago
  delays: List<DelayCue>,  // put a step off, as in 8h:soak:20m
  run: Bool,               // run the commands too
}
  where sleeps.all(cue => cue.length > 0s), "a sleep has to be longer than 0s",
    are_apart(move_cues(dones, delays)), "no two of --done and --delay can have the same AT"

fn move_cues(dones: [DoneCue], delays: [DelayCue]) -> List<MoveCue> {
  dones.map(done => done.cue) + delays.map(delay => delay.cue)
}

fn are_apart(cues: [MoveCue]) -> Bool { Set.of(cues.map(cue => cue.at)).size == cues.size }

Kiln is cli.Cli { state as "--state FOLDER", command as "COMMAND" }
Resumption is cli.Cli { elapsed as "--elapsed TIME" }
Done is cli.Cli { ago as "--ago TIME" }

Rehearsal is cli.Cli {
  sleeps as "--sleep AT:LENGTH",
  jumps as "--jump AT:CHANGE",
  dones as "--done AT:STEP",
  delays as "--delay AT:STEP:TIME"
}

fn read_schedule(file: cli.File) -> Schedule {
  parser.parse(io.read_text(file.path())) catch parser.Mistake(e) {
    fail Refusal.bad_schedule(file.text(), e)
  }
}

// Commands run in the schedule's folder, wherever this program is started.
fn folder_of(file: cli.File) -> Text {
  path = io.real_path(file.path())
  "{path.cut_last('/').0}/"
}

fn rehearse(file: cli.File, rehearsal: Rehearsal) -> u8 {
  cues = move_cues(rehearsal.dones, rehearsal.delays)
  var laptop = PretendLaptop.new(Clock.now(), rehearsal.sleeps, rehearsal.jumps, cues)
  firing = Firing.begin(read_schedule(file), folder_of(file), laptop.read_clocks())
  options = runner.Options {
    zone: machine.local_zone(),
    runs_commands: rehearsal.run,
    tick: forever,
    last_attempt: rehearsed_attempts,
    ends_at_refusal: true,
  }

  session.conclude(runner.run(laptop, firing, options, [:rehearsal_began]))
}

fn state_path(chosen: cli.File?) -> Path {
  if chosen is some(folder) { return folder.path() }
  settings.path("XDG_STATE_HOME/kiln")
    else settings.path("HOME/.local/state/kiln")
    else fail Refusal.no_home
}

fn start(file: cli.File, path: Path) -> u8 {
  // It never begins a firing over one that has more to come, or that can't be read.
  claim before Firing.begin(_, _, reading) {
    last progress.load(_) returned found
      and if found is some(saved) {
        elapsed = saved.elapsed + clocks.passed(saved.last_reading, reading)
        every one in saved.reminders { not has_more_to_come(one, elapsed) }
      }
  }

  // Nor does it continue one that has no more to come, and leave a new firing with no reminders.
  claim before session.take_over(_, continued, _) {
    any one in continued.reminders { has_more_to_come(one, continued.elapsed) }
  }

  // Whether it begins a firing or continues one, the commands run in the folder of this schedule.
  claim before Commands.start(_, _, _, folder, _, _, _) { folder_of(file) returned folder }

  // Wherever that is, a firing that it continues keeps its steps, and its time goes by the clocks.
  claim before session.take_over(_, continued, _) {
    last progress.load(_) returned some(saved)
      and continued.reminders == saved.reminders
      and continued.elapsed
        == saved.elapsed + clocks.passed(saved.last_reading, continued.last_reading)
  }

  plan = read_schedule(file)
  (state, _lock) = progress.open_and_lock(path)
  var laptop = RealLaptop.open(state)
  found = progress.load(state)
  now = laptop.read_clocks()
  if found is some(saved) and not saved.is_spent(now) {
    if not saved.follows(plan) { fail Refusal.different_schedule(saved.title) }

    var firing = saved
    firing.set_folder(folder_of(file))
    changes = catch_up.by_clocks(edit firing, now)
    return session.take_over(laptop, firing, [News.began_nothing] + changes)
  }

  firing = Firing.begin(plan, folder_of(file), now)

  // If saving doesn't work, now is the time to find out. The lock keeps `resume` out meanwhile.
  is_resumable = found is some(saved) and not saved.is_over()
  progress.save_first(state, firing, if is_resumable { progress.save_limit } else { forever })
  session.see_through(laptop, firing, [:began])
}

fn resume(path: Path, true_elapsed: Duration?) -> u8 {
  claim never uses Firing.begin

  (state, _lock) = progress.open_and_lock(path)
  var firing = saved_firing(state)
  if firing.is_over() { return session.conclude(firing) }

  var laptop = RealLaptop.open(state)
  now = laptop.read_clocks()
  changes = match true_elapsed {
    some(elapsed) => catch_up.by_hand(edit firing, now, elapsed)
    none => catch_up.by_clocks(edit firing, now)
  }

  session.take_over(laptop, firing, changes)
}

fn saved_firing(state: StateFolder) -> Firing { progress.load(state) else fail Refusal.no_firing }

fn status(path: Path) -> u8 {
  claim never uses files except [files.read, progress.is_locked]

  state = progress.open_to_read(path) else fail Refusal.no_firing
  var firing = saved_firing(state)
  if not firing.is_over() {
    var laptop = RealLaptop.open(state)
    changes = catch_up.by_clocks(edit firing, laptop.read_clocks())
    news: List<News> = if progress.is_locked(state) { [] } else { changes + [News.stopped] }
    io.write_stdout(report.bulletin(firing, news, machine.local_zone()))
  }

  io.write_stdout(report.summary(firing))
  0
}

fn move_firing(path: Path, step: Str, kind: Kind) -> u8 {
  claim never uses runner.run

  state = progress.open_to_edit(path) else fail Refusal.no_firing
  var laptop = RealLaptop.open(state)
  move = Move {
    id: Random.below(Int.max_value()),
    step,
    kind,
    said_at: laptop.read_clocks().uptime,
  }

  moved = mover.make(state, edit laptop, move)

  // The move stands whatever happens now, and an exit code of 1 would say that it didn't.
  tasks.uncanceled(forever, () => {
    firing = moved.firing
    receipt = firing.receipt_for(move.id) else panic("a move that's made leaves a receipt")
    var news = moved.clock_changes.map(change => News.clocks(change))
    news.push(:moved(receipt))
    if moved.is_stopped and not firing.is_over() { news.push(:stopped) }
    io.write_stdout(
      report.bulletin(firing, news, machine.local_zone()) + report.summary(firing)
    ) catch e {
      Log.line("kiln: the move is saved, but can't be shown: {e}")
    }
  })

  0
}

fn abandon(path: Path) -> u8 {
  // It only deletes what it has read as a firing, since anything else may be the potter's own file.
  claim before io.Folder.remove(_, _, _) { last progress.load(_) returned some(_) }

  // If syncs fail or stall, it stops here, while the firing is still there and can be resumed.
  (state, _lock) = progress.open_and_lock(path, syncs_first: true)
  firing = saved_firing(state) catch progress.Damaged(_) {
    name = progress.set_aside(state)
    io.write_stdout(report.set_aside(name))
    return 0
  }

  progress.forget(state)
  io.write_stdout(report.farewell(firing))
  0
}

fn check(file: cli.File) -> u8 {
  io.write_stdout(report.timetable(read_schedule(file)))
  0
}

fn carry_out(kiln: Kiln) -> u8 {
  // These three only load a firing from the state folder that they've opened and locked.
  claim before progress.load(folder) {
    kiln.command is not :start(_) | :resume(_) | :abandon or any state_path(_) returned path {
      progress.open_or_create(path) returned folder and progress.lock(folder) returned _
    }
  }

  match kiln.command {
    :check(file) => check(file)
    :rehearse(file, rehearsal) => rehearse(file, rehearsal)
    :start(file) => start(file, state_path(kiln.state))
    :status => status(state_path(kiln.state))
    :abandon => abandon(state_path(kiln.state))
    :resume(resumption) => resume(state_path(kiln.state), resumption.elapsed)
    :done(step, done) => move_firing(state_path(kiln.state), step, :done(done.ago))
    :delay(step, time) => move_firing(state_path(kiln.state), step, :delay(time))
  }
}

fn main() -> u8 {
  kiln = cli.read<Kiln>("kiln") catch e { return cli.report(e) }
  (exit_code, received) =
    sockets.until_signal([:int, :term, :hup], 20s, () => refusal.explain(() => carry_out(kiln)))
  if received is some(signal) { Signals.exit_with_signal(signal) }
  exit_code
}
