import ./spans

fn mistake_in(source: Str) -> Text {
  _ = parse(source) catch e { return "{e.line_number}: {e.problem}" }
  "none"
}

test "a step has its own lines, and the heading's command and timeout if it gives none" {
  source = """
    # A comment
    firing Test tiles
    run beep # twice
    timeout 5s

    step gas at 1h30m
      say Turn up the gas
      stale after 20m
      replaced by off
    step off after 45m
      essential
      run alarm
      timeout 1m
    """
  gas = Step {
    name: "gas",
    at: 90m,
    message: "Turn up the gas",
    command: "beep # twice",
    timeout: 5s,
    stale_after: 20m,
    replaced_by: [Replacement { name: "off", at: 135m }],
  }

  off = Step {
    name: "off",
    at: 135m,
    message: "off",
    command: "alarm",
    timeout: 1m,
    is_essential: true,
  }

  expect parse(source) == Schedule.new("Test tiles", [gas, off])
}

test "a command gets 30s unless the schedule says otherwise" {
  expect parse("step a at 1m\nrun x\nessential").steps[0].timeout == 30s
}

test "a step keeps every replacement that it names, on any number of lines" {
  source = """
    run x
    step a at 1m
      stale after 1h
      replaced by c, b
      replaced by d
    """
  later_steps = ["b", "c", "d"].map(name => "\nstep {name} after 1m\nessential").join("")
  expect parse(source + later_steps).steps[0].replaced_by.map(later => "{later.name} {later.at}")
    == ["c 180s", "b 120s", "d 240s"]
}

test "a file from Windows, with tabs, is read the same" {
  expect parse("\u{feff}step\ta  at\t1m\r\n\trun x\r\n\tessential\r\n")
    == parse("step a at 1m\nrun x\nessential")
}

test "a line that makes no sense is refused with its number" {
  expect mistake_in("") == "1: the schedule has no steps"
  expect mistake_in("say hi") == "1: expected `firing`, `run`, `timeout` or `step`"
  expect mistake_in("\nstep a") == "2: expected `step NAME at TIME` or `step NAME after HOLD`"
  expect mistake_in("step a,b at 1m") == "1: a step's name can't have a comma"
  expect mistake_in("step a at 14:30") == "1: expected a length of time, such as 45s, 20m or 1h30m"
  expect mistake_in("step a at 1h\nstep b after -5m") == "2: the time has to be at least 0s"
  expect mistake_in("step a at 1h\nstale after 0s") == "2: the time has to be at least 1s"
  expect mistake_in("step a at 1h\nrun x\nrun y") == "3: `run` is given twice"
  expect mistake_in("step a at 1h\nreplaced by b,") == "2: something is missing after `replaced by`"
  expect mistake_in("step a at 1h\nsay \u{0}") == "2: it has a control character"
  expect mistake_in("step a at 1h\nessential no").starts_with("2: expected `say`")
  expect mistake_in("step a at 1h\nesential").starts_with("2: expected `say`")
}

test "a step can repeat from 1 to 99 times, at least 1s apart" {
  (line, times, gap) =
    each(("repeat 1 times every 1s", 1, 1s), ("repeat\t99  times\tevery  1h30m", 99, 90m))
  steps = parse("run x\nstep a at 1h\n{line}\nessential\nstep b at 2h\nessential").steps
  expect steps[0].repeat == Repeat { times, gap } and steps[1].repeat is none
}

test "any other repeat is refused with its line's number" {
  step = "step a at 1h\nrepeat"
  for count in ["0", "100", "-1", "+3", "1.5", "1_0", "three", "99999999999999999999"] {
    expect mistake_in("{step} {count} times every 2m") == "2: the count has to be from 1 to 99"
  }

  for rest in ["", "3", "3 times", "1 time every 2m", "3 every 2m", "every 2m", "3 times each 2m"] {
    expect mistake_in("{step} {rest}") == "2: expected `repeat COUNT times every TIME`"
  }

  for gap in ["", "2", "2m please"] {
    expect mistake_in("{step} 3 times every {gap}").starts_with("2: expected a length of time")
  }

  expect mistake_in("{step} 3 times every 999ms") == "2: the time has to be at least 1s"
  expect mistake_in("{step} 3 times every 2m\nrepeat 3 times every 2m")
    == "3: `repeat` is given twice"
  expect mistake_in("run x\nrepeat 3 times every 2m\nstep a at 1h\nessential")
    == "2: expected `firing`, `run`, `timeout` or `step`"
}

test "steps that don't fit together are refused" {
  first = "run x\nstep a at 1h\nstale after 1m\n"
  expect mistake_in(first) == "none"
  expect mistake_in("step a at 1h\nessential") == "1: step a needs a `run` line"
  expect mistake_in(first + "step b at 59m") == "4: this step is earlier than the one above it"
  expect mistake_in(first + "step a at 2h") == "4: step a has the same name as an earlier step"
  expect mistake_in(first + "step b at 2h")
    == "4: step b needs a `stale after` line, or to be `essential`"
  expect mistake_in(first + "replaced by c")
    == "2: step a is replaced by c, but there's no such step"
  expect mistake_in(first + "replaced by b\nstep b at 1h\nessential")
    == "2: step a is replaced by b, which doesn't come later"
}

test "holds add up" (first: u16, rest: List<u16>) {
  var source = "run x\n", total = 0s, expected = List<Duration>()
  for index, seconds in [first] + rest {
    hold = Duration.from_seconds(seconds)
    source.add("step s{index} after {spans.text(hold)}\nessential\n")
    total += hold
    expected.push(total)
  }

  expect parse(source).steps.map(step => step.at) == expected
}

test "no text makes the parser panic" (start: Text, name: Text, rest: Text) {
  _ = mistake_in(start)
  _ = mistake_in("run x\nstep {name} at 1h\n{rest}")
  _ = mistake_in("run x\nstep a at 1h\nrepeat {name} times every {rest}")
}
