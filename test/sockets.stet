// Runs the built relay, for what a simulation can't show: sockets that are half closed, reset or
// full, and a class's worth of rooms.
import net
import tasks
import ./helpers/callers { dial }
import ./helpers/relay { with_relay }

// The client sends all that it has and closes its sending side, before the server has dialed in.
fn half_closed_client(port: net.Port, room: Str) {
  var client = dial(port, "client", room)
  client.say("1 ask room={room}")
  Net.shutdown(client.socket)

  var server = dial(port, "server", room)
  server.hear("1 ask room={room}")
  server.hear_end()
  server.say("1 re=1 answer room={room}")
  Net.shutdown(server.socket)
  client.hear("1 re=1 answer room={room}")
  client.hear_end()
}

// The client sends a burst and exits without reading, so the relay's writes to it fail.
fn client_that_exits_at_once(port: net.Port) {
  count = 3000
  var server = dial(port, "server", "exit")
  var client = dial(port, "client", "exit")
  client.say("x".repeat(20_000))
  client.hear("error a message's body is at most 16384 bytes")
  lines = List.filled_by(count, i => "{i + 1} hi" + if i % 2 == 0 { "" } else { "\r" })
  client.say("bad\n" + lines.join("\n"))
  Net.reset_on_close(client.socket)
  Net.close(client.socket)
  for number in 1..=count {
    server.hear("{number} hi")
    if server.connection.had_crlf != (number % 2 == 0) { panic("a line's ending was changed") }
  }

  server.hear_end()
}

// The client sends `first`, and just afterward sends `rest` and resets. For some length of that
// gap, the relay's answer to `first` is the write that fails, and has to lose or add no message.
fn client_that_resets_before_an_answer(
  port: net.Port,
  room: Str,
  first: Str,
  rest: Str,
  gap: Duration,
) {
  var server = dial(port, "server", room)
  client = net.connect("127.0.0.1", port)
  Net.reset_on_close(client)
  client.add("client {room}\n{first}".bytes)
  until = Clock.monotonic() + gap
  while Clock.monotonic() < until {}
  client.add("{rest}1 whole\n".bytes)
  Net.close(client)
  server.hear("1 whole")
  server.hear_end()
}

// The server answers each request before it reads the next, and more are waiting for it than its
// connection can hold. So it's stuck unless the relay reads while it writes.
fn echo_behind_a_long_queue(port: net.Port) {
  (count, body) = (1900, "x".repeat(16_000))
  var client = dial(port, "client", "echo")
  for number in 1..=count { client.say("{number} {body}") }
  _ = tasks.all(
    () => for number in 1..=count { client.hear("{number} re={number} {body}") },
    () => {
      var server = dial(port, "server", "echo")
      for number in 1..=count {
        server.hear("{number} {body}")
        server.say("{number} re={number} {body}")
      }
    },
  )
}

fn main() {
  with_relay(port => {
    _ = tasks.map_index(100, i => half_closed_client(port, "room-{i}"))
    client_that_exits_at_once(port)
    echo_behind_a_long_queue(port)
    for i in 0..1500 {
      gap = 1us * (i % 300)
      client_that_resets_before_an_answer(port, "greeting-{i}", "", "", gap)
      client_that_resets_before_an_answer(port, "long-{i}", "x".repeat(20_000), "1 tail\n", gap)
    }
  })
}
