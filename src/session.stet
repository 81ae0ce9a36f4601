// One run of a real firing, from when this program takes it on until it's over or stopped.
import io
import queue { Queue }
import tasks
import ./firing { Firing }
import ./machine { RealLaptop }
import ./mailbox { Answer }
import ./moves { Move }
import ./report { News }
import ./runner

// Runs a firing that an earlier run saved, and that has been brought up to the present.
pub fn take_over(take laptop: RealLaptop, take firing: Firing, changes: [News]) -> u8 {
  // What the earlier run left running is settled first, and each ordinary one of those is reported.
  claim before see_through(_, continued, news) {
    continued.has_steps_of(firing)
      and continued.elapsed == firing.elapsed
      and every one in continued.reminders { one.state is not :running(_) }
      and every index, one in firing.reminders {
        if one.state is :running(_) and not one.step.is_essential { news.has(:interrupted(index)) }
      }
  }

  var news: List<News> = [:continued]
  news.extend(changes)
  for index in firing.recover() { news.push(:interrupted(index)) }
  see_through(laptop, firing, news)
}

// Gives the reminders and listens for moves, and returns the exit code.
pub fn see_through(take laptop: RealLaptop, take firing: Firing, news: [News]) -> u8 {
  // A real firing never gives up on an essential step.
  claim before conclude(ended) { ended.has_kept_trying_since(firing) }
  claim before runner.run(_, _, given, _) { not given.ends_at_refusal }

  options = runner.Options {
    zone: machine.local_zone(),
    runs_commands: true,
    tick: machine.tick,
    last_attempt: none,
    ends_at_refusal: false,
  }

  state = laptop.state_folder
  with mailbox.Moves = Queue<Move>.new(1), mailbox.Answers = Queue<Answer>.new(1) {
    conclude(
      tasks.cancel_when(
        () => runner.run(laptop, firing, options, news),
        () => mailbox.listen(state),
      )
    )
  }
}

// Prints how a firing went, and returns the exit code.
pub fn conclude(firing: Firing) -> u8 {
  if not firing.is_over() { return 1 }  // A signal stopped it, and main ends by that signal.
  io.write_stdout(report.summary(firing))
  if firing.has_failed_command() { 3 } else { 0 }
}
