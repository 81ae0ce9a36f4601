// Brings a saved firing up to the present. Both ways return the news of the time in between.
import ./clocks { Reading }
import ./firing { Firing }
import ./report { News }

pub fn by_clocks(edit firing: Firing, now: Reading) -> List<News> {
  changes = clocks.changes_since_last_run(firing.last_reading, now)
  firing.advance(now)
  changes.map(change => News.clocks(change))
}

// Goes by the potter's word for how long ago the firing began.
pub fn by_hand(edit firing: Firing, now: Reading, elapsed: Duration) -> List<News> {
  if now.boot != firing.last_reading.boot {
    away = elapsed - firing.elapsed
    firing.advance_by_hand(now, elapsed)
    return [:clocks(:not_running(away))]
  }

  changes = by_clocks(edit firing, now)
  correction = elapsed - firing.elapsed
  firing.advance_by_hand(now, elapsed)
  changes + [News.moved_on(correction)]
}
