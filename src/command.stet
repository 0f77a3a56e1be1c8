// The instructor's commands: how they're written, and what each does to a session.
import ./body { Body, Field, has_set, kind_of, parse_field, split_words, with_field, without_field }
import ./traps { Condition, Role, parse_condition }
import ./message { BadLine, parse_content, parse_number, read_body }
import ./narration
import ./session { Session }
import ./side { Side }

const help = """
  break CONDITION           pause at each message that meets the condition
  lose CONDITION            drop the next message that meets the condition, without pausing
  clear NUMBER              remove a breakpoint or an unused loss
  pause                     hold the next message
  step                      pass on the held message, and stay paused
  continue                  let the conversation run
  edit BODY                 replace the held message's body
  set NAME=VALUE            change or add one of its fields
  unset NAME                remove one of its fields
  drop                      remove it, and stay paused
  insert SIDE [re=N] BODY   send a message of your own to the client or the server
  repeat SIDE N             give that side the line that it received as number N once more
  status                    show who is here, the breakpoints, the unused losses and what is held
  report                    show each side's version of events so far
  end                       end the conversation, and disconnect both programs
  A CONDITION is a PATTERN, and then any of: answering PATTERN, after PATTERN, before PATTERN.
  End it with the word again to hold or lose only repeats, which meet no other condition.
  A PATTERN is client, server or any, then a kind or *, then tests such as amount>100 or #=3.
  A repeat is a resend of a message that its receiver has had. It can be dropped, but not edited.

  """

pub type Command =
  | add_trap(Role, Condition)
  | clear(number: Int)
  | pause
  | step
  | resume
  | rewrite(typed: Text)
  | set(Field)
  | unset(name: Text)
  | drop
  | insert(to: Side, reply_to: Int?, body: Body)
  | repeat(to: Side, number: Int)
  | status
  | end
  | help

pub type BadCommand = unknown | no_such_field | quotes_would_pair | begins_with_number

BadCommand is Shown {
  fn text(self) -> Text {
    match self {
      :unknown => "that isn't a command, so try `help`"
      :no_such_field => "the held message has no such field"
      :quotes_would_pair => "a stray quote would pair up and join words together, so use `edit`"
      :begins_with_number => "`edit` takes just the kind and the fields, so leave the number out"
    }
  }
}

pub fn parse_command(line: [u8]) -> Command {
  text = (line.utf8() else fail BadLine.not_utf8).trim()
  match split_words(text) {
    ["break", ..] => :add_trap(:breakpoint, parse_condition(after_first_word(text)))
    ["lose", ..] => :add_trap(:loss, parse_condition(after_first_word(text)))
    ["clear", number] => :clear(parse_number(number) else fail BadCommand.unknown)
    ["pause"] => :pause
    ["step"] => :step
    ["continue"] => :resume
    ["edit", _, ..] => :rewrite(after_first_word(text))
    ["set", word] => :set(parse_field(word) else fail BadCommand.unknown)
    ["unset", name] => :unset(name)
    ["drop"] => :drop
    ["insert", side, _, ..] => {
      to = Side.from_name(side) else fail BadCommand.unknown
      (reply_to, body) = parse_content(after_first_word(after_first_word(text)))
      :insert(to, reply_to, body)
    }
    ["repeat", side, number] => {
      to = Side.from_name(side) else fail BadCommand.unknown
      :repeat(to, parse_number(number) else fail BadCommand.unknown)
    }
    ["status"] => :status
    ["end"] => :end
    ["help"] => :help
    else => fail BadCommand.unknown
  }
}

fn after_first_word(text: Str) -> Str { text[text.find_or_end(' ')..].trim_start() }

// Does a slice of any long work that `apply` would have to do, and returns whether it's all done.
pub fn Command.prepare(self, edit session: Session) -> Bool {
  self is not :step | :resume or session.search_losses()
}

// Returns any lines that answer the command. What it causes is told through the journal.
pub fn Command.apply(self, edit session: Session) -> Text {
  claim if self is not :rewrite(_) | :set(_) | :unset(_) | :drop | :insert(_, _, _) | :repeat(_, _)
      and not (old session).has_edit() {
    if self is :add_trap(_, _) | :clear(_) {
      session.has_changed_nothing(old session)
    } else {
      session.has_changed_only_by_losses(old session) and not session.has_edit()
    }
  }

  claim if succeeds and self is :rewrite(typed) {
    session.held?.edited is some(body) and body == typed
  }

  claim if self is :set(field) {
    if succeeds {
      session.held?.edited is some(body)
        and has_set(split_words((old session).held_body()), split_words(body), field)
    } else {
      identical(session, old session)
    }
  }

  claim if succeeds and self is :insert(to, reply_to, body) {
    session.conversation.has_inserted(old session.conversation, to, reply_to, body)
  }

  claim if succeeds and self is :repeat(to, number) {
    session.conversation.has_repeated(old session.conversation, to, number)
  }

  claim if self is :step and old session.held is some(held) {
    session.has_let_go(held, old session)
  }

  claim if self is :resume and old session.held is some(held) and held.may_pass() {
    session.has_let_go(held, old session)
  }

  match self {
    :add_trap(role, condition) => return "{role} {session.add_trap(role, condition)}\n"
    :clear(number) => session.clear_trap(number)
    :pause => session.pause()
    :step => session.step()
    :resume => session.resume()
    :rewrite(typed) => {
      if begins_with_held_number(typed, session) { fail BadCommand.begins_with_number }
      return rewrite(edit session, read_body(typed))
    }
    :set(field) => {
      changed = with_field(session.held_body(), field) else fail BadCommand.quotes_would_pair
      return rewrite(edit session, read_body(changed))
    }
    :unset(name) => {
      rest = without_field(session.held_body(), name) else fail BadCommand.no_such_field
      return rewrite(edit session, read_body(rest))
    }
    :drop => session.drop_held()
    :insert(to, reply_to, body) => session.insert(to, reply_to, body)
    :repeat(to, number) => session.repeat(to, number)
    :status => return narration.status(session)
    :end => session.end(:stopped)
    :help => return help
  }

  ""
}

// She's shown whole lines, so she may well type one. But a kind may be a number too.
fn begins_with_held_number(typed: Str, session: Session) -> Bool {
  held = session.held else return false
  if session.holds_repeat() { return false }  // Leaving the number out wouldn't help.
  shown = session.conversation.sent(held.from, held.serial)
  number = "{shown.number}"
  split_words(typed).first() == number and kind_of(shown.body) != number
}

fn rewrite(edit session: Session, body: Body) -> Text {
  session.edit_held(body)
  "{narration.describe_edit(body)}\n"
}
