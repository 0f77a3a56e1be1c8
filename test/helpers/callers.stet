// Plays a program or an instructor on a real socket.
import net
import server/listener { Connection }
import ./relay { DueReports, token }

pub unique type Caller { pub socket: net.Conn, pub connection: Connection }

// The side is "client" or "server".
pub fn dial(port: net.Port, side: Str, room: Str) -> Caller {
  DueReports.add(room)
  greet(port, "{side} {room}")
}

pub fn attach(port: net.Port, room: Str) -> Caller { greet(port, "instructor {room} {token}") }

fn greet(port: net.Port, greeting: Str) -> Caller {
  socket = net.connect("127.0.0.1", port)
  var caller = Caller { connection: listener.wrap_outgoing(socket.id(), 60s), socket }
  caller.say(greeting)
  caller.skip_to("ok")
  caller
}

pub fn Caller.say(self, line: Str) { @socket.add("{line}\n".bytes) }

pub fn Caller.next_line(edit self) -> Text { @connection.read_line(1 << 20).utf8_lossy() }

pub fn Caller.hear(edit self, expected: Str) {
  line = @next_line()
  if line != expected { panic("expected {expected}, and got {line}") }
}

// Returns how many lines came before it.
pub fn Caller.skip_to(edit self, wanted: Str) -> ignorable Int {
  var count = 0
  while @next_line() != wanted { count += 1 }
  count
}

pub fn Caller.hear_end(edit self) {
  line = @next_line() catch :closed { return }
  panic("expected the end, and got {line}")
}
