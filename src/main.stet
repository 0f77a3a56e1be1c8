// INSTRUCTOR_TOKEN=… relay --listen HOST:PORT
//
// A teaching relay between a student's client and server. README.md describes the protocol.

import cli
import net
import tasks
import server/config
import server/listener
import ./rooms { Rooms }
import ./talk

data Options is cli.Cli {
  listen: net.Address,  // where programs and instructors connect
}

// The exit code is 2 for a bad setting, and 1 for any other failure.
fn main() {
  Options { listen: address } = cli.read<Options>("relay")
  tokens = config.token_from_env("INSTRUCTOR_TOKEN", "instructor")
  with Rooms = rooms.new() {
    has_listened = listener.serve(
      address.host,
      address.port,
      talk.options,
      port => Console.line("listening on {address.line_with_port(port)}"),
      connection => talk.handle_connection(edit connection, tokens),
      talk.send_goodbye,
    )
    if not has_listened { tasks.quit(1) }
  }
}
