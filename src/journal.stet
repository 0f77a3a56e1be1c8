// What happens in a session, in the order that the relay saw it.
import ./side { Side }

pub type Event =
  | joined(Side)
  | sent(Side, serial: Int)
  | refused(Side, line: Text, reason: Text)
  | received(Side, serial: Int)
  | paused
  | held(Side, serial: Int, breakpoint: Int?)
  | dropped(Side, serial: Int)
  | lost(Side, serial: Int, loss: Int)
  | resumed
  | hung_up(Side)       // It has finished sending, and may still be reading.
  | disconnected(Side)  // It can't be reached any more.
  | ended(Ending)

pub table Ending | reason: Str {
  finished       | "both programs have finished"
  deserted       | "no program is connected"
  timed_out      | "a program hung up, and the other stayed silent"
  restarted      | "a program that had left dialed in again"
  stopped        | "the instructor ended it"
  shut_down      | "the relay is shutting down"
}
