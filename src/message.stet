// A message, and its line on the wire: `NUMBER [re=NUMBER] BODY`.
import ./body { Body, max_body_size, parse_body }

// This leaves room for two numbers of any length, or for a command before the body.
pub const max_line_size = max_body_size + 64

pub data Message {
  number: Int,
  reply_to: Int?,  // the message that this one answers, by its number on the same connection
  body: Body,
  has_crlf: Bool = false,
}

pub type BadLine = not_utf8 | bad_number | bad_body | too_long

BadLine is Shown {
  fn text(self) -> Text {
    match self {
      :not_utf8 => "a line has to be UTF-8"
      :bad_number => "a message's number or reference is 1, 2, 3 and so on, with no leading zero"
      :bad_body => "a message needs a kind after one space, and re= goes before the kind"
      :too_long => "a message's body is at most {max_body_size} bytes"
    }
  }
}

// Each number has just one spelling, so writing it out again gives the same bytes.
pub fn parse_number(text: Str) -> Int? {
  if text.starts_with("0") or not text.bytes.all(byte => byte.is_digit()) { return none }
  text.to_int()
}

pub fn read_body(text: Str) -> Body fails BadLine {
  parse_body(text) catch e {
    match e {
      :too_long => fail :too_long
      :malformed => fail :bad_body
    }
  }
}

// Reads `[re=NUMBER] BODY`.
pub fn parse_content(text: Str) -> (Int?, Body) fails BadLine {
  reference = text.strip_prefix("re=") else return (none, read_body(text))
  (digits, rest) = reference.cut(' ')
  reply_to = parse_number(digits) else fail :bad_number
  (reply_to, read_body(rest else fail :bad_body))
}

// `line` has no ending, and `has_crlf` says which it had.
pub fn parse_message(line: [u8], has_crlf: Bool) -> Message fails BadLine {
  (digits, rest) = (line.utf8() else fail :not_utf8).cut(' ')
  number = parse_number(digits) else fail :bad_number
  (reply_to, body) = parse_content(rest else fail :bad_body)
  Message { number, reply_to, body, has_crlf }
}

// The message's line without its ending.
pub fn Message.written(self) -> Text {
  if @reply_to is some(answered) { "{@number} re={answered} {@body}" } else { "{@number} {@body}" }
}

pub fn Message.line(self) -> Text {
  @written() + if @has_crlf { "\r\n" } else { "\n" }
}
