// What a firing needs from the machine that it runs on, which in a rehearsal is a pretend one.
import io
import ./clocks { Reading }
import ./firing { Firing }

pub trait Laptop {
  read_clocks(edit self) -> Reading

  // Lets up to `limit` pass, plus however long the laptop sleeps meanwhile. It's canceled when a
  // command ends.
  wait(edit self, limit: Duration, has_commands: Bool)

  save(self, firing: Firing) fails io.Error
}
