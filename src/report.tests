import ./clocks { Reading }
import ./parser
import ./reminder { Attempt }

const glaze = """
  run remind
  step light at 0s
    stale after 1h
  step gas at 20s
    essential
  step cones at 40s
    stale after 10s
  step off at 1m
    essential
  step unload at 1d
    stale after 1h
  """

type Ending = works | fails_once | fails_for_good | hangs
type Seconds = Int where 0 <= it <= 40

// Time passes, and then each command that's running ends in the same way.
data Round { pause: Seconds, ending: Ending }
type Rounds = List<Round> where it.size <= 8

fn reading(uptime: Duration) -> Reading {
  Reading { boot: "a", wall: Moment.epoch(), uptime, awake: 0s }
}

// Lets time pass, and returns the news of the reminders that are taken up.
fn Firing.go_on(edit self, length: Duration) -> List<News> {
  @advance(reading(@elapsed + length))
  var news = List<News>()
  for index in @take_up_due() {
    news.push(if @judge(index, :first) is none { :due(index) } else { :missed(index) })
  }

  news
}

fn Firing.end_commands(edit self, has_worked: Bool, last_attempt: Attempt? = none) {
  for index in 0..@reminders.size {
    if @reminders[index].state is :running(_) { @command_ended(index, has_worked, last_attempt) }
  }
}

fn Firing.play(edit self, round: Round) {
  _ = @go_on(round.pause * 1s)
  match round.ending {
    :works => @end_commands(true)
    :fails_once => @end_commands(false)
    :fails_for_good => for _ in 0..3 {
      @end_commands(false, last_attempt: 3)
      _ = @go_on(10s)
    }
    :hangs => {}
  }
}

test "coming back names each step that may not have reached the potter, or says that all is well" (
  rounds: Rounds,
  away: Seconds,
  is_restart: Bool,
) {
  var firing = Firing.begin(parser.parse(glaze), "/", reading(0s))
  for round in rounds { firing.play(round) }

  var news: List<News> = [
    :clocks(if is_restart { :not_running(away * 1s) } else { :slept(away * 1s) }),
  ]
  if is_restart {
    for index in firing.recover() { news.push(:interrupted(index)) }
  }

  news += firing.go_on(away * 1s)
  text = bulletin(firing, news, Zone.new_utc())

  var is_all_well = true
  for index, one in firing.reminders {
    is_owed = one.step.is_essential and one.step.at <= firing.elapsed and one.state is not :done
    if is_owed or news.has(:due(index)) or news.has(:interrupted(index)) {
      is_all_well = false
      expect text.count("({one.step.name}") == 1
    }
  }

  expect text.contains("Nothing needs doing") == is_all_well
}
