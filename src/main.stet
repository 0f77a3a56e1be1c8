// INSTRUCTOR_TOKEN=… relay --listen HOST:PORT
//
// A teaching relay between a student's client and server. README.md describes the protocol.

import cli
import net
import settings
import tasks
import server/config
import server/listener
import ./conversation { Conversation }
import ./instructor
import ./narration
import ./printer
import ./report { Report }
import ./room { Room }
import ./rooms { Rooms }
import ./session { Session }
import ./talk

// Rule 7. `handle_connection` checks the token before `instructor.serve`, and there's no other way
// to take her place, to use her commands or to be shown a conversation.
claim never uses instructor.serve except [talk.handle_connection]
claim never uses Room.attach except [instructor.serve]
claim never uses Session.leave_unattended except [instructor.serve]
claim never uses Session.add_trap except [instructor.serve]
claim never uses Session.clear_trap except [instructor.serve]
claim never uses Session.search_losses except [instructor.serve]
claim never uses Session.pause except [instructor.serve]
claim never uses Session.step except [instructor.serve]
claim never uses Session.resume except [instructor.serve]
claim never uses Session.edit_held except [instructor.serve]
claim never uses Session.drop_held except [instructor.serve]
claim never uses Session.insert except [instructor.serve]
claim never uses Session.repeat except [instructor.serve]
claim never uses narration.live_page except [instructor.serve]
claim never uses narration.status except [instructor.serve]
claim never uses Report.next_page except [instructor.serve, printer.print_reports]

// Rules 5 and 6. No other code settles a message.
claim never uses Conversation.drop_next except [Session.drop_held, Session.lose_next]
claim never uses Conversation.pass_next except [Session.pass_next]

// Rule 1. Nor does any other repeat one for her.
claim never uses Conversation.repeat except [Session.repeat]

data Options is cli.Cli {
  listen: net.Address,  // where programs and instructors connect
}

// Anyone in a classroom can try thousands of tokens a second.
const min_token_size = 16

// The library would only warn about a short token.
fn read_token() -> config.Tokens {
  secret = settings.secret("INSTRUCTOR_TOKEN") else fail config.invalid(
    "INSTRUCTOR_TOKEN",
    "it isn't set, and needs at least {min_token_size} bytes",
  )
  if secret.expose().size < min_token_size {
    fail config.invalid("INSTRUCTOR_TOKEN", "it needs at least {min_token_size} bytes")
  }

  config.token_from_env("INSTRUCTOR_TOKEN", "instructor")
}

// The exit code is 2 for a bad setting, and 1 for any other failure.
fn main() {
  Options { listen: address } = cli.read<Options>("relay")
  tokens = read_token()
  with Rooms = rooms.new() {
    has_listened = listener.serve(
      address.host,
      address.port,
      talk.options,
      port => Console.line("listening on {address.line_with_port(port)}"),
      connection => talk.handle_connection(edit connection, tokens),
      talk.send_goodbye,
      background: printer.print_reports,
    )
    if not has_listened { tasks.quit(1) }
  }
}
