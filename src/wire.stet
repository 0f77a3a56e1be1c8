// Reads and writes a caller's lines, so that neither direction can block the other for good.
import tasks
import server/listener { Connection }
import ./message { max_line_size }
import ./session { max_bytes }

// How much of a caller's input is kept while it isn't reading. That's all that a conversation
// takes, with room for the line endings and for the line that's refused.
pub const max_unheard_size = max_bytes + (1 << 20)

// The most that's asked of a socket at once.
pub const read_size = 32 << 10

pub fn send(edit connection: Connection, lines: Str) {
  connection.send_while_reading(lines, max_unheard_size)
}

// A flawed line comes with its start.
pub type Input = line(List<u8>) | too_long(List<u8>) | unfinished(List<u8>) | end_of_stream

// `is_skipping` says that what comes next is the rest of an overlong line.
pub type Reader { is_skipping: Bool = false }

pub fn Reader.new() -> Reader { Reader {} }

// Whether `Reader.read` has no need to wait.
pub fn has_input(connection: Connection) -> Bool {
  connection.buffered().first_items(max_line_size + 2).has('\n')
    or connection.buffered_size() >= max_line_size + 2
}

// Returns none if there's other work before a line arrives, or after skipping part of one.
pub fn Reader.read(
  edit self,
  edit connection: Connection,
  changes: tasks.Notify,
  has_other_work: concurrent nonblocking fn() -> Bool,
) -> Input? {
  line = connection.read_line_or(max_line_size, changes, has_other_work) catch e {
    match e {
      :too_long => {
        // This leaves some of the line unread, so silence in the rest of it still times out.
        start = copy connection.buffered()[..max_line_size]
        connection.skip(max_line_size)
        return if replace(edit @is_skipping, true) { none } else { :too_long(start) }
      }
      :closed if connection.buffered_size() == 0 or @is_skipping => return :end_of_stream
      :closed => return :unfinished(copy connection.buffered())
      :full | :idle | :draining | :stopped(_) | :aborted => fail e
    }
  }

  whole = try line
  if replace(edit @is_skipping, false) { none } else { :line(whole) }
}

// Takes the place of `read` once a write has failed. The Connection reads no more after that, but
// the socket still has what arrived. Gives `hear` each whole line, and whether it ended with CR LF,
// until that returns false.
pub fn Reader.read_remains(self, connection: Connection, hear: fn([u8], Bool) -> Bool) {
  var remains = copy connection.buffered()
  while remains.size < max_unheard_size {
    :ok(count) = Net.read_some(connection.socket, edit remains, read_size) else break
    if count == 0 { break }
  }

  (whole_lines, after) = remains.cut_last('\n')
  if after is none { return }
  for index, ended in whole_lines.split('\n') {
    if index == 0 and @is_skipping { continue }
    line = ended.strip_suffix("\r") else ended
    if not hear(line, line.size < ended.size) { return }
  }
}
