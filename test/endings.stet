// Runs the built relay with programs that are still reading when their conversation ends.
import io
import net
import tasks
import ./helpers/callers { Caller, attach, dial }
import ./helpers/printed_reports { output, prompt_conversation }
import ./helpers/relay { with_relay_printing_to }

fn end_as_instructor(port: net.Port, room: Str) {
  var instructor = attach(port, room)
  instructor.say("end")
  instructor.skip_to("== end of report")
}

// The client sends 300 messages and leaves, and the server takes 30 seconds to acknowledge them.
fn slow_server<E>(port: net.Port, room: Str, end: fn() fails E) {
  body = "put {"x".repeat(1000)}"
  _ = tasks.all(
    () => {
      client = dial(port, "client", room)
      for number in 1..=300 { client.say("{number} {body}") }
      Net.shutdown(client.socket)
      _ = tasks.sleep(500ms)
      Net.close(client.socket)
      _ = tasks.sleep(1s)
      end()
    },
    () => {
      var server = dial(port, "server", room)
      for number in 1..=300 {
        server.hear("{number} {body}")
        _ = tasks.sleep(100ms)
        server.say("{number} re={number} ack")
      }

      server.hear_end()
    },
  )
}

// Sends more than the relay ever keeps for later.
fn flood(caller: Caller) {
  junk = "x".repeat(1 << 20)
  for _ in 0..100 { caller.say(junk) }
}

// Returns the server, with its conversation over and `count` messages left to read.
fn end_with_unread(port: net.Port, room: Str, count: Int, body: Str) -> Caller {
  server = dial(port, "server", room)
  var instructor = attach(port, room)
  client = dial(port, "client", room)
  for number in 1..=count { client.say("{number} {body}") }
  instructor.skip_to("server got: {count} {body}")
  end_as_instructor(port, room)
  server
}

// Whether or not its messages fit in its connection, the server sends 100 MB before it reads them.
fn flood_after_the_end(port: net.Port, room: Str, count: Int) {
  body = "x".repeat(16_000)
  var server = end_with_unread(port, room, count, body)
  flood(server)
  for number in 1..=count {
    server.hear("{number} {body}")
    server.say("{number} re={number} ack")
  }

  server.hear_end()
}

// The relay's write fails while it has millions of late lines, which mustn't hold up other rooms.
fn flood_and_reset_after_the_end(port: net.Port) {
  server = end_with_unread(port, "reset", 2000, "x".repeat(16_000))
  server.say("\n".repeat(100 << 20))
  net.reset(server.socket)
  _ = tasks.sleep(100ms)
  prompt_conversation(port, "other")
}

// The server is no longer heard, since the client has filled the quota, but nothing has ended.
fn flood_into_a_full_conversation(port: net.Port) {
  (count, body) = (4095, "x".repeat(16 << 10))
  var client = dial(port, "client", "full")
  for number in 1..=count + 1 { client.say("{number} {body}") }
  client.hear("error the conversation is full")

  var server = dial(port, "server", "full")
  flood(server)
  var number = 1
  while number <= count {
    line = server.next_line()
    if line == "error the conversation is full" { continue }
    if line != "{number} {body}" { panic("message {number} is wrong") }
    number += 1
  }
}

fn count_got_by_server(room: Str) -> Int {
  printed = io.read_text(output)
  rest = printed.cut_text("== {room}, conversation 1: the server's version\n").1
    else panic("{room} has no report")
  rest.cut_text("== end of report").0.lines().count(row => row.starts_with("got "))
}

fn main() {
  with_relay_printing_to(output, port => {
    _ = tasks.all(
      () => slow_server(port, "redial", () => { _ = dial(port, "client", "redial") }),
      () => slow_server(port, "end", () => end_as_instructor(port, "end")),
      () => {
        flood_after_the_end(port, "few", 10)
        flood_after_the_end(port, "many", 2000)
        flood_and_reset_after_the_end(port)
        flood_into_a_full_conversation(port)
      },
    )
  })

  for room in ["redial", "end"] {
    if count_got_by_server(room) != 300 { panic("the report of {room} is wrong") }
  }
}
