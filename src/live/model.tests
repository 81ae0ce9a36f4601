// Compares drawn firings with a simple model, which shares no code with the program.
import time
import server/scenarios { move_clock, power_loss, run_command, write_file }
import /src/helpers { commands_run }
import ./harness { Kernel, launch, row_of, with_laptop, words_after }

with scenarios

type Minutes = Int where 1 <= it <= 8
type Hold = Int where 0 <= it <= 4
type Distance = Int where 1 <= it <= 3

// `replaced_by` says how far down the schedule the replacement is.
data DrawnStep {
  hold: Hold,
  stale_after: Minutes,
  replaced_by: Distance?,
  is_essential: Bool,
  repeat: DrawnRepeat?,
}

data DrawnRepeat { times: Minutes, gap: Distance }
type DrawnSteps = List<DrawnStep> where it.size <= 6

type Position = Int where 0 <= it <= 5

// `done` was this many minutes and a half ago. If `is_stopped`, the program is killed first.
data DrawnMove { step: Position, is_done: Bool, minutes: Hold, is_stopped: Bool }

type Event =
  | sleep(Minutes)
  | set_clock(hours: i8)
  | kill(Minutes)
  | power_cut(Minutes)
  | move(DrawnMove)

type Events = List<Event> where it.size <= 6

// Its times are in minutes from the start.
data ModelStep {
  name: Text,
  drawn: DrawnStep,
  planned: Int,
  at: Int,
  replacement: Int?,
  is_waiting: Bool = true,
  repeats: List<Int> = [],  // The times of those that are still to come.
}

// Writes the schedule, which ends with a step that keeps the program running.
fn write_schedule(drawn: [DrawnStep]) -> List<ModelStep> {
  times = List.filled_by(drawn.size, index => drawn[..=index].sum(step => step.hold))
  var source = "", steps = List<ModelStep>()
  for index, step in drawn {
    source.add("step s{index} after {step.hold}m\nrun s{index}\nstale after {step.stale_after}m\n")
    later = min(index + (step.replaced_by else 0), drawn.size - 1)
    replacement: Int? = if times[later] > times[index] { later } else { none }
    if replacement is not none { source.add("replaced by s{later}\n") }
    if step.is_essential { source.add("essential\n") }
    if step.repeat is some(repeat) {
      source.add("repeat {repeat.times} times every {repeat.gap}m\n")
    }

    steps.push(ModelStep {
      name: "s{index}",
      drawn: step,
      planned: times[index],
      at: times[index],
      replacement,
    })
  }

  write_file("drawn.kiln", "{source}step end after 1d\nrun end\nessential")
  steps
}

// What the potter should have been given and told so far.
data Model { steps: List<ModelStep>, now: Int = 0, given: List<Text> = [], missed: List<Text> = [] }

// The program next looks at the clocks after this long.
fn Model.look_after(edit self, minutes: Int) {
  @now += minutes
  for index in 0..@steps.size {
    if @steps[index].repeats.any(at => at <= @now) { @remind(index, is_repeat: true) }
  }

  for index in 0..@steps.size {
    step = @steps[index]
    if not step.is_waiting or step.at > @now { continue }
    if step.drawn.repeat is some(repeat) {
      @steps[index].repeats =
        List.filled_by(repeat.times, turn => step.at + (turn + 1) * repeat.gap)
    }

    @steps[index].is_waiting = false
    @remind(index, is_repeat: false)
  }
}

fn Model.remind(edit self, index: Int, is_repeat: Bool) {
  step = @steps[index]
  is_stale = @now >= step.at + step.drawn.stale_after
  is_replaced = step.replacement is some(later) and @now >= @steps[later].at
  is_missed = if step.drawn.is_essential {
    is_repeat and is_replaced
  } else {
    is_stale or is_replaced
  }

  if is_missed {
    @missed.push(step.name)
    @steps[index].repeats = []
  } else {
    @given.push(step.name)
    @steps[index].repeats = step.repeats.filter(at => at > @now)
  }
}

// Returns the command line for a move. It's said half a minute after `now`, and puts each step on a
// whole minute.
fn Model.command_for(self, move: DrawnMove) -> Text {
  if move.is_done { return "done s{move.step} --ago {move.minutes}m30s" }
  is_waiting = @steps.get(move.step) is some(step) and step.is_waiting
  "delay s{move.step} {if is_waiting { "{move.minutes + 1}m" } else { "{move.minutes}m30s" }}"
}

// Returns false if the move is refused.
fn Model.follow(edit self, move: DrawnMove) -> Bool {
  if move.step >= @steps.size { return false }
  moved = copy @steps[move.step]
  if move.is_done {
    if move.minutes > @now { return false }
    if @steps[..move.step].any(step => step.is_waiting and step.drawn.is_essential) { return false }
    for edit step in @steps[..move.step] {
      if step.is_waiting { @missed.push(step.name) }
      step.is_waiting = false
      step.repeats = []
    }
  }

  at = if move.is_done {
    @now - move.minutes
  } else {
    move.minutes + 1 + if moved.is_waiting { moved.at } else { @now }
  }

  @steps[move.step] = ModelStep { ..moved, at, is_waiting: not move.is_done, repeats: [] }
  for edit step in @steps[move.step + 1..] {
    new_time = at + step.planned - moved.planned
    if step.is_waiting and not move.is_done and new_time < step.at { continue }
    if step.is_waiting or new_time > @now {
      step.at = new_time
      step.is_waiting = true
      step.repeats = []
    }
  }

  true
}

// Each event comes half a minute from any step, since this kernel's uptime is only in whole
// seconds.
test "any schedule gives what a model says, through sleeps, clock changes, restarts and moves" (
  drawn: DrawnSteps,
  events: Events,
) {
  set_time_limit(120s)
  with_laptop((edit kernel) => {
    var model = Model { steps: write_schedule(drawn) }, earlier_output = ""
    var kiln = launch("start drawn.kiln")
    model.look_after(0)
    kernel.run_for(30)

    for index, event in events {
      match event {
        :set_clock(hours) => move_clock(hours * 1h)
        :move(move) => {
          if move.is_stopped { kiln.signal(:kill) }
          result = run_command(model.command_for(move))
          expect result.exit_code == if model.follow(move) { 0 } else { 1 }
          model.look_after(0)
          if move.is_stopped {
            earlier_output += kiln.stdout() + result.stdout
            kiln = launch("resume")
          }
        }
        :sleep(minutes) | :kill(minutes) | :power_cut(minutes) => {
          if event is :kill(_) { kiln.signal(:kill) }
          if event is :power_cut(_) { power_loss() }
          kernel.sleep_for(minutes * 1m)
          model.look_after(minutes)
        }
      }

      if event is :power_cut(_) { kernel = Kernel.boot("boot {index}", uptime: 20) }
      if event is :kill(_) | :power_cut(_) {
        earlier_output += kiln.stdout()
        kiln = launch("resume")
      }

      kernel.run_for(60)
      model.look_after(1)

      output = earlier_output + kiln.stdout()
      expect commands_run() == model.given.join(" ")
      expect words_after("DO NOW", output) == model.given
      expect words_after("Missed", output) == model.missed
      if event is :move(_) {
        // A reboot goes by the wall clock, which each `run_for` puts 600ms ahead of the uptime.
        power_cuts = events[..index].count(past => past is :power_cut(_))
        for step in model.steps {
          shown = time.parse_duration(row_of(step.name).cut(' ').0) else panic("it's a time")
          expect step.at * 1m <= shown <= step.at * 1m + power_cuts * 2s
        }
      }

      so_far = events[..=index]
      expect output.count("The laptop slept") == so_far.count(past => past is :sleep(_))
      expect output.count("The clock was set")
        == so_far.count(past => past is :set_clock(hours) and hours != 0)
    }
  })
}
