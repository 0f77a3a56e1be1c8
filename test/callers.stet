// What the scripts share: starting the built relay, and calling it.
import exec
import net
import settings
import tasks
import server/listener { Connection }

pub const token = "sixteen-bytes-or-more"

pub unique type Caller { pub socket: net.Conn, pub connection: Connection }

pub fn dial(port: net.Port, greeting: Str) -> Caller {
  socket = net.connect("127.0.0.1", port)
  var caller = Caller { connection: listener.wrap_outgoing(socket.id(), 60s), socket }
  caller.say(greeting)
  caller.skip_to("ok")
  caller
}

pub fn Caller.say(self, line: Str) { @socket.add("{line}\n".bytes) }

pub fn Caller.next_line(edit self) -> Text { @connection.read_line(1 << 20).utf8_lossy() }

pub fn Caller.hear(edit self, expected: Str) {
  line = @next_line()
  if line != expected { panic("expected {expected}, and got {line}") }
}

// Returns how many lines came before it.
pub fn Caller.skip_to(edit self, wanted: Str) -> ignorable Int {
  var count = 0
  while @next_line() != wanted { count += 1 }
  count
}

pub fn Caller.hear_end(edit self) {
  line = @next_line() catch :closed { return }
  panic("expected the end, and got {line}")
}

// Runs the relay until `lessons` has ended, and it has printed that many reports.
pub fn with_relay<E>(report_count: Int, lessons: fn(net.Port) fails E) {
  program = Env.get("PROGRAM") else panic("PROGRAM isn't set")
  port = settings.port("PORT") else panic("PORT isn't set")
  command = exec.any_program(program, ["--listen", "127.0.0.1:{port}"])
  start = exec.Start {
    output: :pipe,
    error: :inherit,
    settings: [exec.EnvVar { name: "INSTRUCTOR_TOKEN", value: token }],
  }

  :started(relay) = exec.start(command, start) else panic("the relay didn't start")
  var output = listener.wrap_outgoing(Exec.stream(relay, :output) else panic("no output"), 120s)
  _ = output.read_line(1000)

  _ = tasks.all(
    () => for _ in 0..report_count {
      while output.read_line(1 << 20) != "== end of report" {}
    },
    () => lessons(port),
  )

  if exec.stop(relay, :term, 10s) is not :exited(0) { panic("the relay didn't stop cleanly") }
}
