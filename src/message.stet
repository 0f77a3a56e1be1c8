// A message, and its line on the wire: `NUMBER [re=NUMBER] BODY`.
import ./body { Body, max_body_size, parse_body }

// This leaves room for two numbers of any length, or for a command before the body.
pub const max_line_size = max_body_size + 64

pub data Message {
  number: Int,
  reply_to: Int?,  // the message that this one answers, by its number on the same connection
  body: Body,
  has_crlf: Bool = false,
}

// The bytes that stand for a message, with their ending.
pub spec fn wire_form(message: Message) -> [u8] {
  signed_decimal(message.number)
    + " "
    + content_form(message.reply_to, message.body)
    + ending_form(message.has_crlf)
}

spec fn content_form(reply_to: Int?, body: [u8]) -> [u8] {
  if reply_to is some(answered) { "re=" + signed_decimal(answered) + " " + body } else { body }
}

pub spec fn ending_form(has_crlf: Bool) -> [u8] {
  if has_crlf { ['\r', '\n'] } else { ['\n'] }
}

pub type BadLine = not_utf8 | bad_number | bad_body | too_long

BadLine is Shown {
  fn text(self) -> Text {
    match self {
      :not_utf8 => "a line has to be UTF-8"
      :bad_number => "a message's number or reference is 1, 2, 3 and so on, with no leading zero"
      :bad_body => "a message needs a kind after one space, and re= goes before the kind"
      :too_long => "a message's body is at most {max_body_size} bytes"
    }
  }
}

// Each number has just one spelling, so writing it out again gives the same bytes.
pub fn parse_number(text: Str) -> Int? {
  claim if result is some(number) { number >= 1 and signed_decimal(number) == text }
  claim every number: Int {
    if number >= 1 and signed_decimal(number) == text { result == number }
  }

  proof one_decimal(text)
  if text.starts_with("0") or not text.bytes.all(byte => byte.is_digit()) { return none }
  text.to_int()
}

pub fn read_body(text: Str) -> Body fails BadLine {
  claim if succeeds { result == text }
  claim succeeds == (Body.of(text) is not none)

  parse_body(text) catch e {
    match e {
      :too_long => fail :too_long
      :malformed => fail :bad_body
    }
  }
}

// Reads `[re=NUMBER] BODY`.
pub fn parse_content(text: Str) -> (Int?, Body) fails BadLine {
  claim if succeeds { content_form(result.0, result.1) == text }

  reference = text.strip_prefix("re=") else return (none, read_body(text))
  (digits, rest) = reference.cut(' ')
  reply_to = parse_number(digits) else fail :bad_number
  (reply_to, read_body(rest else fail :bad_body))
}

// `line` has no ending, and `has_crlf` says which it had.
pub fn parse_message(line: [u8], has_crlf: Bool) -> Message fails BadLine {
  // With `Message.line`, this says that a line is written out just as it was read.
  claim if succeeds { wire_form(result) == line + ending_form(has_crlf) }

  (digits, rest) = (line.utf8() else fail :not_utf8).cut(' ')
  number = parse_number(digits) else fail :bad_number
  (reply_to, body) = parse_content(rest else fail :bad_body)
  Message { number, reply_to, body, has_crlf }
}

// The message's line without its ending.
pub fn Message.written(self) -> Text {
  claim result == signed_decimal(@number) + " " + content_form(@reply_to, @body)

  if @reply_to is some(answered) { "{@number} re={answered} {@body}" } else { "{@number} {@body}" }
}

pub fn Message.line(self) -> Text {
  claim result == wire_form(self)

  @written() + if @has_crlf { "\r\n" } else { "\n" }
}

// No body, even one of the instructor's, can end its line early and so pass for another message.
pub proof fn is_one_line(message: Message) { claim wire_form(message).count_of('\n') == 1 }

// Every well-formed line is accepted, and what the relay writes means what its record says.
pub proof fn reads_back(message: Message) {
  require message.number >= 1
  require message.reply_to is none or (message.reply_to is some(answered) and answered >= 1)
  claim parse_message(message.written(), message.has_crlf) == message

  prove not message.body.starts_with("re=")

  spec content = content_form(message.reply_to, message.body)
  prove (signed_decimal(message.number) + " " + content).cut(' ')
    == (signed_decimal(message.number), some(content))
  if message.reply_to is some(answered) {
    prove (signed_decimal(answered) + " " + message.body).cut(' ')
      == (signed_decimal(answered), some(message.body.bytes))
  }
}
