// Reads the text of a schedule. README.md describes the format.
import time
import ./schedule { Repeat, Replacement, Schedule, Step, Times, is_workable }

const default_timeout = 30s

// A reminder that's on time is still a few milliseconds late, and a command needs time to start.
const shortest_limit = 1s

type Limit = Duration where it >= shortest_limit

pub data Mistake { line_number: Int, problem: Text }

// A step whose lines have been read, but which hasn't been checked against the others.
data Draft { line_number: Int, name: Text, at: Duration, details: Details = Details {} }

// What the lines of one step say, or the lines above the first step.
data Details {
  title: Text? = none,
  message: Text? = none,
  command: Text? = none,
  timeout: Limit? = none,
  stale_after: Limit? = none,
  replaced_by: List<Text> = [],
  is_essential: Bool = false,
  repeat: Repeat? = none,
}

// A mistake whose line the caller knows.
data Problem { text: Text }

pub fn parse(source: Str) -> Schedule fails Mistake {
  var heading = Details {}, drafts = List<Draft>()
  for index, line in source.trim_prefix("\u{feff}").lines() {
    invariant are_in_order(drafts)

    read_line(edit heading, edit drafts, index + 1, line.trim()) catch e {
      fail Mistake { line_number: index + 1, problem: e.text }
    }
  }

  if drafts.is_empty() {
    fail Mistake { line_number: 1, problem: "the schedule has no steps" }
  }

  times = times_by_name(drafts)
  var steps = List<Step>()
  for index, draft in drafts {
    invariant steps.size == index
    invariant every at, step in steps { is_made_from(step, drafts[at], times) }

    steps.push(draft.finish(heading, times))
  }

  Schedule.new(heading.title else "Firing", steps)
}

spec fn are_in_order(drafts: [Draft]) -> Bool {
  every index in 1..drafts.size { drafts[index - 1].at <= drafts[index].at }
}

spec fn is_made_from(step: Step, draft: Draft, times: Map<Text, Duration>) -> Bool {
  step.name == draft.name
    and step.at == draft.at
    and is_workable(step)
    and every later in step.replaced_by { times.get(later.name) == later.at }
}

fn times_by_name(drafts: [Draft]) -> Map<Text, Duration> {
  claim if succeeds {
    every name, at in result {
      any draft in drafts { draft.name == name and draft.at == at }
    }
  }

  claim if succeeds {
    every later in 0..drafts.size {
      every earlier in 0..later { drafts[earlier].name != drafts[later].name }
    }
  }

  var times = Map<Text, Duration>()
  for draft in drafts {
    if times.has(draft.name) { fail draft.mistake("has the same name as an earlier step") }
    times[draft.name] = draft.at
  }

  times
}

fn read_line(edit heading: Details, edit drafts: List<Draft>, line_number: Int, line: Str) {
  claim if are_in_order(old drafts) { are_in_order(drafts) }

  if line.is_empty() or line.starts_with("#") { return }
  for c in line.chars {
    if c != '\t' and c.is_unsafe_to_print() { fail Problem { text: "it has a control character" } }
  }

  (keyword, rest) = first_word(line)
  if keyword == "step" {
    (name, at) = parse_step(rest, drafts.last()?.at else 0s)
    drafts.push(Draft { line_number, name, at })
  } else if drafts.is_empty() {
    heading.read_heading_line(keyword, rest)
  } else {
    drafts[drafts.size - 1].details.read_step_line(keyword, rest)
  }
}

// Reads "NAME at TIME" or "NAME after HOLD".
fn parse_step(text: Str, previous: Duration) -> (Text, Duration) {
  claim if succeeds { result.1 >= previous }

  (name, timing) = first_word(text)
  if name.contains(",") { fail Problem { text: "a step's name can't have a comma" } }
  at = match first_word(timing) {
    ("at", length) => parse_length(length, 0s)
    ("after", length) => previous + parse_length(length, 0s)
    else => fail Problem { text: "expected `step NAME at TIME` or `step NAME after HOLD`" }
  }

  if at < previous {
    fail Problem { text: "this step is earlier than the one above it" }
  }

  (name, at)
}

fn Details.read_heading_line(edit self, keyword: Str, rest: Str) {
  match keyword {
    "firing" => set_once(edit @title, some_text(rest, keyword), keyword)
    "run" | "timeout" => @read_step_line(keyword, rest)
    else => fail Problem { text: "expected `firing`, `run`, `timeout` or `step`" }
  }
}

fn Details.read_step_line(edit self, keyword: Str, rest: Str) {
  match (keyword, first_word(rest)) {
    ("say", _) => set_once(edit @message, some_text(rest, keyword), keyword)
    ("run", _) => set_once(edit @command, some_text(rest, keyword), keyword)
    ("timeout", _) => set_once(edit @timeout, parse_length(rest, shortest_limit), keyword)
    ("stale", ("after", length)) =>
      set_once(edit @stale_after, parse_length(length, shortest_limit), "stale after")
    ("replaced", ("by", names)) => for name in names.split(',') {
      @replaced_by.push(some_text(name.trim(), "replaced by"))
    }
    ("essential", ("", _)) => @is_essential = true
    ("repeat", _) => set_once(edit @repeat, parse_repeat(rest), keyword)
    else => fail Problem {
      text: "expected `say`, `run`, `timeout`, `stale after`, `replaced by`, `essential`, `repeat` or `step`",
    }
  }
}

// Reads "COUNT times every GAP".
fn parse_repeat(text: Str) -> Repeat {
  (count, after_count) = first_word(text)
  (unit, rest) = first_word(after_count)
  ("times", ("every", gap)) = (unit, first_word(rest))
    else fail Problem { text: "expected `repeat COUNT times every TIME`" }

  if count.parse_digits(10) is some(number) and Times.of(number) is some(times) {
    return Repeat { times, gap: parse_length(gap, shortest_limit) }
  }

  fail Problem { text: "the count has to be from 1 to 99" }
}

fn Draft.finish(self, heading: Details, times: Map<Text, Duration>) -> Step {
  claim if succeeds { is_made_from(result, self, times) }

  if @details.stale_after is none and not @details.is_essential {
    fail @mistake("needs a `stale after` line, or to be `essential`")
  }

  var replaced_by = List<Replacement>()
  for name in @details.replaced_by {
    at = times.get(name) else fail @mistake("is replaced by {name}, but there's no such step")
    if at <= @at {
      fail @mistake("is replaced by {name}, which doesn't come later")
    }

    replaced_by.push(Replacement { name, at })
  }

  Step {
    name: @name,
    at: @at,
    message: @details.message else @name,
    command: @details.command else heading.command else fail @mistake("needs a `run` line"),
    timeout: @details.timeout else heading.timeout else default_timeout,
    stale_after: @details.stale_after,
    replaced_by,
    is_essential: @details.is_essential,
    repeat: @details.repeat,
  }
}

fn Draft.mistake(self, problem: Str) -> Mistake {
  Mistake { line_number: @line_number, problem: "step {@name} {problem}" }
}

fn first_word(text: Str) -> (Str, Str) {
  blank = ascii_set(" \t")
  end = text.find_in(blank) else text.size
  (text[..end], text[end..].trim())
}

fn some_text(text: Str, keyword: Str) -> Text {
  if text.is_empty() {
    fail Problem { text: "something is missing after `{keyword}`" }
  }

  text
}

fn set_once<T>(edit slot: T?, take value: T, keyword: Str) {
  if slot is not none { fail Problem { text: "`{keyword}` is given twice" } }
  slot = value
}

fn parse_length(text: Str, least: Duration) -> Duration {
  claim if succeeds { result >= least }

  length = time.parse_duration(text)
    else fail Problem { text: "expected a length of time, such as 45s, 20m or 1h30m" }

  if length < least {
    fail Problem { text: "the time has to be at least {least.seconds()}s" }
  }

  length
}
