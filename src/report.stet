// What the potter reads about a schedule or a firing. refusal.stet has the words for a command that
// can't be carried out.
import unicode
import zone { Zone }
import ./clocks { Change }
import ./firing { Firing }
import ./moves { Receipt }
import ./reminder { Reason, Reminder }
import ./schedule { Schedule, Step }
import ./spans

// A reminder that's later than this says so.
const on_time = 2s

// Something to tell the potter. A number is the position of a reminder in the firing.
pub type News =
  | began
  | continued
  | began_nothing
  | rehearsal_began
  | clocks(Change)
  | moved_on(by: Duration)
  | moved(Receipt)
  | due(Int)
  | missed(Int)
  | repeat_missed(Int, Reason)
  | interrupted(Int)
  | command_failed(Int, trouble: Text)
  | repeat_failed(Int, trouble: Text)
  | save_failed(Text)
  | saving_again
  | stopped

pub fn timetable(plan: Schedule) -> Text {
  var rows = List<List<Text>>()
  for step in plan.steps {
    rows.push([
      spans.text(step.at),
      step.name,
      step.message,
      rules_for_lateness(step) + repeats(step),
    ])
  }

  "{plan.title}\n{unicode.format_table(rows, [:right])}"
}

// Says what becomes of the step if it can't be given on time.
fn rules_for_lateness(step: Step) -> Text {
  if step.is_essential { return "essential" }

  var reasons = List<Text>()
  if step.stale_after is some(limit) { reasons.push("stale after {spans.text(limit)}") }
  for later in step.replaced_by { reasons.push("replaced by {later.name}") }
  reasons.join(", ")
}

fn repeats(step: Step) -> Text {
  repeat = step.repeat else return ""
  ", repeat {repeat.times} times every {spans.text(repeat.gap)}"
}

// Says what has happened, then what needs doing now, what was missed and what comes next.
pub fn bulletin(firing: Firing, news: [News], local: Zone) -> Text {
  var events = "", due = "", unsure = "", missed = "", was_away = false
  for item in news {
    match item {
      :began => events += line("Begun", "{firing.title}.")
      :continued => events += line("Resumed", "{firing.title}.")
      :began_nothing => events += line(
        "Note",
        "No new firing has begun. For that, stop this one, abandon it and start again.",
      )
      :rehearsal_began => events += line("Begun", "{firing.title}, as a rehearsal.")
      :clocks(change) => {
        events += change_line(change)
        if change is not :clock_set(_) { was_away = true }
      }
      :moved_on(length) =>
        events += line("Moved", "The firing is moved on by {spans.text(length)}, as you asked.")
      :moved(receipt) => events += move_lines(firing, receipt)
      :command_failed(index, trouble) => {
        one = firing.reminders[index]
        events += trouble_line(one.step, trouble, will_retry: not one.is_settled())
      }
      :repeat_failed(index, trouble) =>
        events += trouble_line(firing.reminders[index].step, trouble, will_retry: false)
      :save_failed(reason) =>
        events += line("Trouble", "The reminders go on, but progress can't be saved: {reason}")
      :saving_again => events += line("Saved", "Progress is being saved again.")
      :stopped => events += line("Stopped", "Time runs on, with no reminders until you resume.")
      :interrupted(index) =>
        unsure += unsure_line(firing.reminders[index], firing.elapsed, "interrupted")
      :due(index) => due += due_line(firing.reminders[index], firing.elapsed)
      :missed(index) => missed += missed_line(firing.reminders[index], firing.elapsed)
      :repeat_missed(index, reason) =>
        missed += step_line("Missed", firing.reminders[index].step, ", a repeat, {why(reason)}")
    }
  }

  if was_away {
    due = unfinished_essentials(firing, news) + due
    unsure = failed_essentials(firing) + unsure
    if due.is_empty() and unsure.is_empty() and firing.until_next() > 0s {
      due = line("Now", "Nothing needs doing.")
    }
  }

  time = local.format("%a %H:%M:%S", firing.last_reading.wall)
  heading = "{time}, {spans.text(firing.elapsed)} into the firing"
  "{heading}\n{events}{due}{unsure}{missed}{next_line(firing, local)}\n"
}

// An essential step whose command was under way as the laptop fell asleep may have gone unseen.
fn unfinished_essentials(firing: Firing, news: [News]) -> Text {
  var lines = ""
  for index, one in firing.reminders {
    is_open = one.step.is_essential and one.at() <= firing.elapsed and not one.is_settled()
    if is_open and not news.has(:due(index)) { lines += due_line(one, firing.elapsed) }
  }

  lines
}

// One whose command was given up may never have reached the potter.
fn failed_essentials(firing: Firing) -> Text {
  var lines = ""
  for one in firing.reminders {
    if one.step.is_essential and one.state is :failed {
      lines += unsure_line(one, firing.elapsed, "its command failed")
    }
  }

  lines
}

fn line(label: Str, text: Str) -> Text { "  {label.pad_end(7)} {text}\n" }

fn change_line(change: Change) -> Text {
  match change {
    :slept(length) => line("Away", "The laptop slept for {spans.text(length)}.")
    :held_up(length) => line("Away", "This program was frozen for {spans.text(length)}.")
    :not_running(length) => line("Away", "It's been {spans.text(length)} since the last save.")
    :rebooted(length) =>
      line("Away", "The laptop restarted. By its clock, {spans.text(length)} has passed.")
    :rebooted_with_wrong_clock(length) => line(
      "Away",
      "The laptop restarted, and its clock went back. At least {spans.text(length)} has passed.",
    )
    :clock_set(shift) => {
      direction = if shift > 0s { "forward" } else { "back" }
      line("Clock", "The clock was set {direction} {spans.text(shift.abs())}. No hold has changed.")
    }
  }
}

fn move_lines(firing: Firing, receipt: Receipt) -> Text {
  (step, time) = (firing.reminders[receipt.index].step, spans.text(receipt.at))
  var lines = match receipt.kind {
    :done(_) => step_line("Done", step, ", at {time}")
    :delay(_) => step_line("Delayed", step, ", to {time}")
  }

  for index in receipt.skipped {
    lines += step_line("Missed", firing.reminders[index].step, ", {why(:skipped)}")
  }

  lines
}

fn trouble_line(step: Step, trouble: Str, will_retry: Bool) -> Text {
  retry = if will_retry { " It will be tried again." } else { "" }
  line("Trouble", "The command for {step.name} {trouble}.{retry}")
}

fn due_line(one: Reminder, elapsed: Duration) -> Text {
  late = elapsed - one.at()
  step_line("DO NOW", one.step, if late > on_time { ", {spans.text(late)} late" } else { "" })
}

fn missed_line(one: Reminder, elapsed: Duration) -> Text {
  :missed(reason) = one.state else panic("a missed reminder stays missed")
  step_line("Missed", one.step, ", due {spans.text(elapsed - one.at())} ago, {why(reason)}")
}

fn unsure_line(one: Reminder, elapsed: Duration, cause: Str) -> Text {
  step_line("Unsure", one.step, ", due {spans.text(elapsed - one.at())} ago, {cause}")
}

fn why(reason: Reason) -> Text {
  match reason {
    :stale => "stale"
    :replaced(name) => "replaced by {name}"
    :skipped => "skipped"
  }
}

fn next_line(firing: Firing, local: Zone) -> Text {
  next = firing.reminders.first_where(one => one.state is :waiting and one.at() > firing.elapsed)
    else return ""
  left = next.at() - firing.elapsed
  time = local.format("%H:%M", firing.last_reading.wall + left)
  step_line("Next", next.step, ", in {spans.text(left)}, at {time}")
}

fn step_line(label: Str, step: Step, details: Str) -> Text {
  mark = if step.is_essential { ", essential" } else { "" }
  line(label, "{step.message} ({step.name}{mark}{details})")
}

// Lists every step, and what has become of it.
pub fn summary(firing: Firing) -> Text {
  var rows = List<List<Text>>()
  for one in firing.reminders {
    rows.push([spans.text(one.at()), one.step.name, outcome(one, firing.elapsed)])
  }

  standing = if firing.is_over() { "no reminders are left" } else { "under way" }
  "{firing.title}: {standing}\n{unicode.format_table(rows, [:right])}"
}

// Says that a firing has been abandoned, and which essential steps the potter now has to remember.
pub fn farewell(firing: Firing) -> Text {
  var text = "{firing.title} is forgotten.\n"
  for one in firing.reminders {
    if one.step.is_essential and one.state is not :done | :done_by_hand {
      text += step_line("Left", one.step, ", no reminder will come")
    }
  }

  text
}

// Says where `abandon` has put a file that wasn't a firing, or was a damaged one.
pub fn set_aside(name: Str) -> Text {
  "What couldn't be read is kept in the same folder, as {name}.\n"
}

fn outcome(one: Reminder, elapsed: Duration) -> Text {
  match one.state {
    :waiting => if one.is_due(elapsed) { "overdue" } else { "to come" }
    :running(_) => "its command was started"
    :retrying(_, _) => "its command failed, and will be tried again"
    :done => "given"
    :done_by_hand => "done"
    :failed => "its command FAILED"
    :missed(reason) => "missed: {why(reason)}"
    :interrupted => "interrupted, so it may not have reached you"
  }
}
