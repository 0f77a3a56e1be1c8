// What the scenes share. A scene runs the real main on a simulated network and clock, and calls it
// on named connections. Unless it says otherwise, everyone is in the room "bank".
import net
import random
import server/scenarios { close, wait, write_bytes }
import ../main { with_token }
import ../side { Side, other }

pub const token = "sixteen-bytes-or-more"

pub fn with_relay(scenario: fn()) { with_token(token, scenario) }

// Sends text on the named connection, which stays open, and returns what arrives within a second.
pub fn send(connection: Str, text: Str) -> Text {
  write_bytes(connection, text, 1s).bytes().utf8_lossy()
}

pub fn receive(connection: Str) -> Text { send(connection, "") }

// Returns what arrives on a connection, which the relay then has to close.
pub fn receive_last(connection: Str) -> Text {
  reply = write_bytes(connection, "", 1s)
  expect reply.is_closed()
  reply.bytes().utf8_lossy()
}

// Connects the programs "client" and "server" to the room "bank".
pub fn dial_in() {
  expect send("client", "client bank\n") == "ok\n"
  expect send("server", "server bank\n") == "ok\n"
}

pub fn attach(connection: Str = "instructor") {
  expect send(connection, "instructor bank {token}\n").ends_with("ok\n")
}

// Connects both programs, and then the instructor, who gives these conditions.
pub fn begin_lesson(breakpoints: [Str] = [], losses: [Str] = []) {
  dial_in()
  attach()
  for index, condition in breakpoints {
    expect send("instructor", "break {condition}\n") == "breakpoint {index + 1}\nok\n"
  }

  for index, condition in losses {
    expect command("lose {condition}") == "loss {breakpoints.size + index + 1}\nok\n"
  }
}

// She catches up with the live view, and types a line. Returns what she's told from then on.
pub fn answer_to(line: Str, on: Str = "instructor") -> Text {
  _ = receive(on)
  send(on, "{line}\n")
}

// The same, for one or more lines that all have to be accepted.
pub fn command(lines: Str, on: Str = "instructor") -> ignorable Text {
  news = answer_to(lines, on)
  expect news.lines().count(line => line == "ok") == lines.lines().size
  news
}

pub fn is_refused(line: Str) -> Bool {
  answer = answer_to(line)
  answer.starts_with("error ") and answer.count("\n") == 1
}

// One program sends a line and gets no error. Returns what the other one receives.
pub fn relayed(from: Side, line: Str) -> Text {
  expect send("{from}", "{line}\n") == ""
  receive("{other(from)}")
}

pub fn random_burst(edit rng: random.Rng) -> Text {
  List.filled_by(rng.below(40), i => "{i + 1} {"x".repeat(1 + rng.below(16_384))}\n").join("")
}

pub fn exchange_once() {
  dial_in()
  _ = send("client", "1 ask\n")
  _ = send("server", "1 re=1 answer\n")
}

pub const report_of_one_exchange = """
  == bank, conversation 1: the client's version
  sent                      1 ask
  got                       1 re=1 answer
  == bank, conversation 1: the server's version
  got                       1 ask
  sent                      1 re=1 answer
  == end of report

  """

// A named connection can't read a little at a time, close one direction or reset, and this can.
pub fn dial_socket(side: Side) -> net.Conn {
  socket = net.connect("127.0.0.1", scenarios.port)
  socket.add("{side} bank\n".bytes)
  expect read_at_most(socket, 3) == "ok\n"
  socket
}

// Returns the server's socket, with these lines left to read and its conversation over.
pub fn end_with_unread(lines: Str, is_redial: Bool) -> net.Conn {
  server = dial_socket(:server)
  expect send("client", "client bank\n{lines}") == "ok\n"
  if is_redial {
    close("client")
    wait(1s)
    expect send("new client", "client bank\n") == "ok\n"
  } else {
    attach()
    command("end")
  }

  server
}

// Returns none at the end of the stream.
pub fn read_at_most(socket: net.Conn, size: Int) -> Text? {
  var bytes = List<u8>()
  outcome = Net.read(socket, edit bytes, size)
  if outcome is :closed { return none }
  expect outcome is :ok(_)
  bytes.utf8_lossy()
}
