// Starts and stops the built relay.
import exec
import io
import net
import settings
import tasks
import server/listener

pub const token = "sixteen-bytes-or-more"

// The rooms that a program has dialed in to, and whose reports haven't been seen yet.
pub shared port DueReports = RoomSet { add, remove, count }

default DueReports = RoomSet {}

pub type RoomSet { names: Set<Text> = Set() }

fn RoomSet.add(edit self, room: Str) { _ = @names.add(room) }

fn RoomSet.remove(edit self, room: Str) { _ = @names.swap_remove(room) }

fn RoomSet.count(self) -> Int { @names.size }

fn start_relay(output: exec.Stdio) -> (exec.Child, net.Port) {
  program = Env.get("PROGRAM") else panic("PROGRAM isn't set")
  port = settings.port("PORT") else panic("PORT isn't set")
  command = exec.any_program(program, ["--listen", "127.0.0.1:{port}"])
  start = exec.Start {
    output,
    error: :inherit,
    settings: [exec.EnvVar { name: "INSTRUCTOR_TOKEN", value: token }],
  }

  :started(relay) = exec.start(command, start) else panic("the relay didn't start")
  (relay, port)
}

fn stop_relay(relay: exec.Child, patience: Duration) {
  if exec.stop(relay, :term, patience) is not :exited(0) { panic("the relay didn't stop cleanly") }
}

// Runs the relay until `lessons` has ended, and it has printed a report for each room that a
// program dialed in to.
pub fn with_relay<E>(lessons: fn(net.Port) fails E) {
  (relay, port) = start_relay(:pipe)
  var output = listener.wrap_outgoing(Exec.stream(relay, :output) else panic("no output"), 120s)
  _ = output.read_line(1000)

  tasks.cancel_when_with(
    edit output,
    () => {
      lessons(port)
      while DueReports.count() > 0 and tasks.sleep(10ms) is :woke {}
    },
    printed => read_reports(edit printed) catch _ {},
  )

  if DueReports.count() > 0 { panic("{DueReports.count()} reports weren't printed") }
  stop_relay(relay, 10s)
}

// Goes on until it's canceled, or the relay's output ends or times out.
fn read_reports(edit output: listener.Connection) {
  loop {
    heading = output.read_line(1000).utf8_lossy()
    while output.read_line(1 << 20) != "== end of report" {}
    DueReports.remove(heading.trim_prefix("== ").cut(',').0)
  }
}

// Runs the relay with its output sent to a file, and shuts it down as soon as `lessons` has ended.
pub fn with_relay_printing_to<E>(file: Path, lessons: fn(net.Port) fails E) {
  (relay, port) = start_relay(:file(file, :truncate))
  while io.stat(file)?.size == 0 and tasks.sleep(10ms) is :woke {}  // until it's listening
  lessons(port)
  stop_relay(relay, 120s)
}
