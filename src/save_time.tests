import ./clocks { Reading }
import ./parser

fn reading(uptime: Duration) -> Reading {
  Reading { boot: "a", wall: Moment.epoch(), uptime, awake: 0s }
}

test "a save gives way just to a reminder that's less than 5s off, and a due step's never does" {
  (now, purpose, expected) = each(
    (5s, each(Purpose.round, :move, :routine), SaveTime.full),
    (6s, each(Purpose.round, :move, :routine), SaveTime.gives_way(4s)),
    (10s, Purpose.round, SaveTime.full),
    (9s, Purpose.ending, SaveTime.full),
  )
  var firing = Firing.begin(parser.parse("step off at 10s\nrun off\nessential"), "/", reading(0s))
  firing.advance(reading(now))
  expect allowed(purpose, firing) == expected
}
