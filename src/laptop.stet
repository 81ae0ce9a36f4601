// What a firing needs from the machine that it runs on, which in a rehearsal is a pretend one.
import io
import ./clocks { Reading }
import ./firing { Firing }
import ./mailbox { Answer }
import ./move_save { Outcome }
import ./moves { Move }

pub trait Laptop {
  read_clocks(edit self) -> Reading

  // Lets up to `limit` pass, plus however long the laptop sleeps meanwhile. It's canceled when a
  // command ends, and returns early if the potter has a move to make.
  wait(edit self, limit: Duration, has_commands: Bool)

  save(self, firing: Firing) fails io.Error

  // Returns the next move that the potter has asked for. It stays the next until it's answered.
  next_move(edit self, has_new_command: Bool) -> Move?

  save_move(self, id: Int, before: Firing, after: Firing) -> Outcome

  answer_move(edit self, take answer: Answer)

  // Whether to wait for another, even if the firing is over.
  has_moves_to_come(self) -> Bool
}
