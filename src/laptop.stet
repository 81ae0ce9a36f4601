// What a firing needs from the machine that it runs on, which in a rehearsal is a pretend one.
import ./clocks { Reading }

pub trait Laptop {
  read_clocks(edit self) -> Reading

  // Lets up to `limit` pass, plus however long the laptop sleeps meanwhile. It's canceled when a
  // command ends.
  wait(edit self, limit: Duration, has_commands: Bool)
}
