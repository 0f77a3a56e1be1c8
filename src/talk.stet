// Reads a connection's greeting, which says who is calling and for which room.
import net
import tasks
import server/auth_throttle
import server/config
import server/listener { Connection }
import ./instructor
import ./program
import ./room { RoomName }
import ./rooms { Rooms }
import ./side { Side }

const max_greeting_size = 17 << 10  // A token may have 16 KiB.
const greeting_timeout = 60s

pub const options: listener.Options = listener.Options {
  shutdown_timeout: 4s,
  read_timeout: 60s,
  files_per_connection: 0,
  memory_per_connection: 128 << 10,
}

const greeting_help = "begin with `client ROOM`, `server ROOM` or `instructor ROOM TOKEN`"

type Greeting = program(Side, RoomName) | instructor(RoomName, token: Text)

fn parse_greeting(line: [u8]) -> Greeting? {
  text = try line.utf8()
  match text.words().list() {
    ["instructor", room, _, ..] => {
      // The token is the rest of the line, since it may have spaces.
      token = text.trim().trim_prefix("instructor").trim_start().trim_prefix(room).trim_start()
      :instructor(try RoomName.of(room), token)
    }
    [side, room] => :program(try Side.from_name(side), try RoomName.of(room))
    else => none
  }
}

pub fn handle_connection(edit connection: Connection, tokens: config.Tokens) {
  claim before instructor.serve(_, _) {
    auth_throttle.verify_token_text(tokens: tokens) returned :valid(_)
  }

  // So nothing that a caller is told about its greeting or its token depends on any room.
  claim never uses Rooms except [program.serve, instructor.serve]

  // Rule 13. A connection can be stopped partway through its work, and others run beside it.
  claim never uses Console

  connection.mark_idle()

  // A bad greeting closes the connection, since the caller may be speaking some other protocol.
  line = tasks.limit_waits(greeting_timeout, () => connection.read_line(max_greeting_size))
  greeting = parse_greeting(line) else return connection.send("error {greeting_help}\n")

  // A pause lasts as long as the lesson needs. TCP keepalive drops a caller that has died.
  connection.idle_timeout = forever
  match greeting {
    :program(side, room) => program.serve(edit connection, room, side)
    :instructor(room, token) => {
      match auth_throttle.verify_token_text(connection.socket, token, tokens) {
        :valid(_) => instructor.serve(edit connection, room)
        :invalid => connection.send("error wrong token\n")
        :try_later => connection.send("error too many wrong tokens, so try later\n")
      }
    }
  }
}

pub fn send_goodbye(socket: net.Conn, reason: listener.EndReason) {
  match reason {
    :full => _ = Net.write(socket, "error the relay is full\n")
    :too_long => _ = Net.write(socket, "error the line is too long\n")
    :idle => _ = Net.write(socket, "error timed out waiting for the end of a line\n")
    :draining | :stopped(_) | :closed | :aborted => {}
  }
}
