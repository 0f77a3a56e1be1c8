// The instructor's commands: how they're written, and what each does to a session.
import ./narration
import ./session { Session }

const help = """
  pause                     hold the next message
  step                      pass on the held message, and stay paused
  continue                  let the conversation run
  status                    show who is here and what is held
  end                       end the conversation, and disconnect both programs

  """

pub type Command = pause | step | resume | status | end | help

pub type BadCommand = unknown

BadCommand is Shown {
  fn text(self) -> Text {
    match self {
      :unknown => "that isn't a command, so try `help`"
    }
  }
}

pub fn parse_command(line: [u8]) -> Command {
  match (line.utf8() else fail BadCommand.unknown).trim() {
    "pause" => :pause
    "step" => :step
    "continue" => :resume
    "status" => :status
    "end" => :end
    "help" => :help
    else => fail BadCommand.unknown
  }
}

// Returns any lines that answer the command. What it causes is told through the journal.
pub fn Command.apply(self, edit session: Session) -> Text {
  match self {
    :pause => session.pause()
    :step => session.step()
    :resume => session.resume()
    :status => return narration.status(session)
    :end => session.end(:stopped)
    :help => return help
  }

  ""
}
