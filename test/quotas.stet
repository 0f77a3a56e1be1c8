// Runs the built relay with conversations that fill their quotas, under 100 breakpoints or losses.
import net
import tasks
import ./helpers/callers { Caller, attach, dial }
import ./helpers/relay { with_relay }

// She gives her orders, and then all three play their parts at once. After its part, each program
// has to reach the end of the stream.
fn play<E>(
  port: net.Port,
  room: Str,
  orders: [Str],
  client_part: concurrent fn(edit Caller) fails E,
  server_part: concurrent fn(edit Caller) fails E,
  her_part: fn(edit Caller) fails E,
) {
  var instructor = attach(port, room)
  for order in orders {
    instructor.say(order)
    instructor.skip_to("ok")
  }

  _ = tasks.all(
    () => her_part(edit instructor),
    () => play_program(dial(port, "server", room), server_part),
    () => play_program(dial(port, "client", room), client_part),
  )
}

fn play_program<E>(take program: Caller, part: fn(edit Caller) fails E) {
  part(edit program)
  program.hear_end()
}

// Sends `count` lines that fill the quota, and one more.
fn overfill(edit client: Caller, count: Int, line: fn(Int) -> Text) {
  for serial in 1..=count + 1 { client.say(line(serial)) }
  client.hear("error the conversation is full")
}

fn hear_numbered(edit server: Caller, count: Int, body: Str) {
  for number in 1..=count { server.hear("{number} {body}") }
}

// The client's first message is held, and all the others are behind it.
fn wait_for_full_queue(edit instructor: Caller) {
  for _ in 0..2 {
    while instructor.next_line() is not "client hung up" | "server joined" {}
  }
}

// Besides its messages, each version has a hang-up, and the client's has the refusal.
fn check_report(edit instructor: Caller, room: Str, sent: Int, got: Int) {
  instructor.skip_to("== {room}, conversation 1: the client's version")
  client_rows = instructor.skip_to("== {room}, conversation 1: the server's version")
  server_rows = instructor.skip_to("== end of report")
  if client_rows != sent + 2 or server_rows != got + 1 { panic("the report is incomplete") }
}

// The first message is dropped, so all the others are renumbered, and each is tested against 100
// breakpoints.
fn fill_with_new_messages(port: net.Port, room: Str, count: Int, body: Str) {
  play(
    port,
    room,
    ["break client * #=1"] + List.filled(99, "break any * after server * a>1"),
    client => overfill(edit client, count, number => "{number} {body}"),
    server => hear_numbered(edit server, count - 1, body),
    instructor => {
      wait_for_full_queue(edit instructor)
      instructor.say("drop\ncontinue")
      check_report(edit instructor, room, sent: count, got: count - 1)
    },
  )
}

// All but the first copy are repeats. Each has her edit, and is tested against 100 breakpoints. She
// repeats it once more herself.
fn fill_with_resends(port: net.Port, room: Str, count: Int, body: Str, edited: Str) {
  play(
    port,
    room,
    ["break client *"] + List.filled(99, "break any * after server * a>1 again"),
    client => overfill(edit client, count, _ => "1 {body}"),
    server => for _ in 0..=count { server.hear("1 {edited}") },
    instructor => {
      wait_for_full_queue(edit instructor)
      instructor.say("edit {edited}\nstep\nrepeat server 1\ncontinue")
      check_report(edit instructor, room, sent: count, got: count + 1)
    },
  )
}

// The first message is lost, so all the others are renumbered. The last is held, and on `continue`
// 98 losses search the whole conversation, and the last of them takes it.
fn fill_with_losses(port: net.Port, room: Str, count: Int, body: Str) {
  orders = ["lose client *", "break client last"]
    + List.filled(97, "lose client last after server *")
    + ["lose client last before server *"]
  play(
    port,
    room,
    orders,
    client => {
      for number in 1..count { client.say("{number} {body}") }
      client.say("{count} last")
      Net.shutdown(client.socket)
    },
    server => hear_numbered(edit server, count - 2, body),
    instructor => {
      instructor.skip_to("lost from client by loss 1: 1 {body}")
      instructor.skip_to("held from client at breakpoint 2: {count} last")
      instructor.say("continue")
      instructor.skip_to("lost from client by loss 100: {count} last")
      instructor.skip_to("== {room}, conversation 1: the client's version")
      instructor.hear("sent (dropped)            1 {body}")
      rows_between = instructor.skip_to("sent (dropped)            {count} last")
      if rows_between != count - 2 { panic("the report is incomplete") }
      instructor.skip_to("== end of report")
    },
  )
}

fn main() {
  largest = "x".repeat(16 << 10)
  with_relay(port => {
    fill_with_new_messages(port, "many", 250_000, "tick")
    fill_with_new_messages(port, "large", 4095, largest)
    fill_with_resends(port, "many-again", 250_000, "tick", "tock")
    fill_with_resends(port, "large-again", 4096, largest, "y".repeat(16 << 10))
    fill_with_losses(port, "many-lost", 250_000, "tick")
    fill_with_losses(port, "large-lost", 4095, largest)
  })
}
