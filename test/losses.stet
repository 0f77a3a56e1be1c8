// Runs the built relay with 100 losses and breakpoints, in conversations that fill their quotas.
import net
import tasks
import ./helpers/callers { attach, dial }
import ./helpers/relay { with_relay }

// The client fills the quota. Its first message is lost, so all the others are renumbered. Its last
// is held, and on `continue` 98 losses search the whole conversation, and the last of them takes
// it.
fn conversation_with_losses(port: net.Port, room: Str, count: Int, body: Str) {
  var instructor = attach(port, room)
  orders = ["lose client *", "break client last"]
    + List.filled(97, "lose client last after server *")
    + ["lose client last before server *"]
  for order in orders {
    instructor.say(order)
    instructor.skip_to("ok")
  }

  _ = tasks.all(
    () => {
      instructor.skip_to("lost from client by loss 1: 1 {body}")
      instructor.skip_to("held from client at breakpoint 2: {count} last")
      instructor.say("continue")
      instructor.skip_to("lost from client by loss 100: {count} last")
      instructor.skip_to("== {room}, conversation 1: the client's version")
      instructor.hear("sent (dropped)            1 {body}")
      rows_between = instructor.skip_to("sent (dropped)            {count} last")
      if rows_between != count - 2 { panic("the report is incomplete") }
      instructor.skip_to("== end of report")
    },
    () => {
      var server = dial(port, "server", room)
      for number in 1..=count - 2 { server.hear("{number} {body}") }
      server.hear_end()
    },
    () => {
      var client = dial(port, "client", room)
      for number in 1..count { client.say("{number} {body}") }
      client.say("{count} last")
      Net.shutdown(client.socket)
      client.hear_end()
    },
  )
}

fn main() {
  with_relay(port => {
    conversation_with_losses(port, "many", 250_000, "tick")
    conversation_with_losses(port, "large", 4095, "x".repeat(16 << 10))
  })
}
