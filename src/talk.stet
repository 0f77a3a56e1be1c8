// Reads a connection's greeting, which says who is calling and for which room.
import net
import server/listener
import ./program
import ./room { RoomName }
import ./side { Side }

const max_greeting_size = 1024

pub const options: listener.Options = listener.Options {
  shutdown_timeout: 4s,
  read_timeout: 60s,
  files_per_connection: 0,
  memory_per_connection: 128 << 10,
}

type Greeting = program(Side, RoomName)

fn parse_greeting(line: [u8]) -> Greeting? {
  match (try line.utf8()).words().list() {
    [side, room] => :program(try Side.from_name(side), try RoomName.of(room))
    else => none
  }
}

pub fn handle_connection(edit connection: listener.Connection) {
  connection.mark_idle()

  // A bad greeting closes the connection, since the caller may be speaking some other protocol.
  :program(side, room) = parse_greeting(connection.read_line(max_greeting_size))
    else return connection.send("error begin with `client ROOM` or `server ROOM`\n")

  // A pause lasts as long as the lesson needs. TCP keepalive drops a caller that has died.
  connection.idle_timeout = forever
  program.serve(edit connection, room, side)
}

pub fn send_goodbye(socket: net.Conn, reason: listener.EndReason) {
  match reason {
    :full => _ = Net.write(socket, "error the relay is full\n")
    :too_long => _ = Net.write(socket, "error the line is too long\n")
    :idle => _ = Net.write(socket, "error timed out waiting for the end of a line\n")
    :draining | :stopped(_) | :closed | :aborted => {}
  }
}
