// What the scripts share: starting the built relay, and calling it.
import exec
import io
import net
import settings
import tasks
import server/listener { Connection }

pub const token = "sixteen-bytes-or-more"

pub unique type Caller { pub socket: net.Conn, pub connection: Connection }

pub fn dial(port: net.Port, greeting: Str) -> Caller {
  socket = net.connect("127.0.0.1", port)
  var caller = Caller { connection: listener.wrap_outgoing(socket.id(), 60s), socket }
  caller.say(greeting)
  caller.skip_to("ok")
  caller
}

pub fn Caller.say(self, line: Str) { @socket.add("{line}\n".bytes) }

pub fn Caller.next_line(edit self) -> Text { @connection.read_line(1 << 20).utf8_lossy() }

pub fn Caller.hear(edit self, expected: Str) {
  line = @next_line()
  if line != expected { panic("expected {expected}, and got {line}") }
}

// Returns how many lines came before it.
pub fn Caller.skip_to(edit self, wanted: Str) -> ignorable Int {
  var count = 0
  while @next_line() != wanted { count += 1 }
  count
}

pub fn Caller.hear_end(edit self) {
  line = @next_line() catch :closed { return }
  panic("expected the end, and got {line}")
}

fn start_relay(output: exec.Stdio) -> (exec.Child, net.Port) {
  program = Env.get("PROGRAM") else panic("PROGRAM isn't set")
  port = settings.port("PORT") else panic("PORT isn't set")
  command = exec.any_program(program, ["--listen", "127.0.0.1:{port}"])
  start = exec.Start {
    output,
    error: :inherit,
    settings: [exec.EnvVar { name: "INSTRUCTOR_TOKEN", value: token }],
  }

  :started(relay) = exec.start(command, start) else panic("the relay didn't start")
  (relay, port)
}

fn stop_relay(relay: exec.Child, patience: Duration) {
  if exec.stop(relay, :term, patience) is not :exited(0) { panic("the relay didn't stop cleanly") }
}

// Runs the relay until `lessons` has ended, and it has printed that many reports.
pub fn with_relay<E>(report_count: Int, lessons: fn(net.Port) fails E) {
  (relay, port) = start_relay(:pipe)
  var output = listener.wrap_outgoing(Exec.stream(relay, :output) else panic("no output"), 120s)
  _ = output.read_line(1000)

  _ = tasks.all(
    () => for _ in 0..report_count {
      while output.read_line(1 << 20) != "== end of report" {}
    },
    () => lessons(port),
  )

  stop_relay(relay, 10s)
}

// Runs the relay with its output sent to a file, and shuts it down as soon as `lessons` has ended.
pub fn with_relay_printing_to<E>(file: Path, lessons: fn(net.Port) fails E) {
  (relay, port) = start_relay(:file(file, :truncate))
  while io.stat(file)?.size == 0 and tasks.sleep(10ms) is :woke {}  // until it's listening
  lessons(port)
  stop_relay(relay, 120s)
}
