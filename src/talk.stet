// Reads a connection's greeting, which says who is calling and for which room.
import net
import server/listener
import ./rooms { RoomName }
import ./side { Side }

const max_greeting_size = 1024

pub const options: listener.Options = listener.Options {
  shutdown_timeout: 4s,
  files_per_connection: 0,
}

type Greeting = program(Side, RoomName)

fn parse_greeting(line: [u8]) -> Greeting? {
  match (try line.utf8()).words().list() {
    [side, room] => :program(try Side.from_name(side), try RoomName.of(room))
    else => none
  }
}

unique type Seated { room: RoomName, side: Side } cleanup rooms.leave(room, side)

pub fn handle_connection(edit connection: listener.Connection) {
  connection.mark_idle()

  // A bad greeting closes the connection, since the caller may be speaking some other protocol.
  :program(side, room) = parse_greeting(connection.read_line(max_greeting_size))
    else return connection.send("error begin with `client ROOM` or `server ROOM`\n")

  if not rooms.join(room, side) { return connection.send("error that seat is taken\n") }
  _seated = Seated { room, side }
  connection.send("ok\n")
  loop {
    connection.mark_idle()
    connection.skip_line()
  }
}

pub fn send_goodbye(socket: net.Conn, reason: listener.EndReason) {
  match reason {
    :full => _ = Net.write(socket, "error the relay is full\n")
    :too_long => _ = Net.write(socket, "error the line is too long\n")
    :draining | :idle | :stopped(_) | :closed | :aborted => {}
  }
}
