// For the scripts that look at a file of printed reports.
import io
import net
import tasks
import ./callers { attach, dial }

pub const output: Path = "printed.txt"

// Each side's version has `count` messages, and the server's take 16 KB each.
pub fn conversation_with_long_report(port: net.Port, room: Str, count: Int) {
  edited = "y".repeat(16 << 10)
  var server = dial(port, "server", room), client = dial(port, "client", room)
  var instructor = attach(port, room)
  instructor.say("break client *")
  instructor.skip_to("ok")
  client.say("1 a")
  instructor.skip_to("held from client at breakpoint 1: 1 a")
  instructor.say("edit {edited}\ncontinue")
  instructor.skip_to("running")
  Net.close(instructor.socket)

  client.socket.add("1 a\n".repeat(count - 1).bytes)
  Net.shutdown(client.socket)
  for _ in 0..count { server.hear("1 {edited}") }
  server.hear_end()
  Net.shutdown(server.socket)
  client.hear_end()
}

// A conversation of one message, which has two seconds in all.
pub fn prompt_conversation(port: net.Port, room: Str) {
  began = Clock.monotonic()
  var server = dial(port, "server", room), client = dial(port, "client", room)
  client.say("1 hi")
  server.hear("1 hi")
  taken = Clock.monotonic() - began
  if taken > 2s { panic("a message in {room} waited for {taken}") }
}

pub fn wait_for_printing(size: Int) {
  while io.stat(output)?.size is some(printed) and printed < size and tasks.sleep(10ms) is :woke {}
}

// The file has to have one whole report for each room, with that many messages in each version.
pub fn check_reports(expected: [(Text, Int)]) {
  // This is the file with each run of messages replaced by their count.
  var outline = "", count = 0
  io.open(output).each_line(line => {
    if line.starts_with("==") {
      if count > 0 { outline.add("{replace(edit count, 0)} messages\n") }
      outline.add("{line.utf8_lossy()}\n")
    } else if ["sent ", "resent ", "got "].any(verb => line.starts_with(verb)) {
      count += 1
    }
  })

  reports = expected.map(((room, messages)) => """
    == {room}, conversation 1: the client's version
    {messages} messages
    == {room}, conversation 1: the server's version
    {messages} messages
    == end of report

    """)
  is_right = count == 0
    and reports.all(report => outline.contains(report))
    and outline.size == reports.sum(report => report.size)
  if not is_right { panic("the reports aren't whole:\n{outline}") }
}
