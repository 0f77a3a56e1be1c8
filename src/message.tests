test "a message has a number, perhaps a reference, and a body" {
  expect parse_message("1 hello", false) == Message { number: 1, reply_to: none, body: "hello" }
  expect parse_message("12 re=3 ok a=1", true)
    == Message { number: 12, reply_to: 3, body: "ok a=1", has_crlf: true }
}

test "a malformed line is refused" {
  expect parse_message([0xff], false) fails :not_utf8
  expect parse_message(
    each("", "hi", "0 a", "01 a", "+1 a", "-1 a", "99999999999999999999 a", "1 re= a", "1 re=0 a"),
    false,
  ) fails :bad_number
  expect parse_message(
    each("1", "1 ", "1  a", "1 re=1", "1 re=1 re=2 a", "1 ack re=1"),
    false,
  ) fails :bad_body
  expect parse_message("1 {"a".repeat(max_body_size + 1)}", false) fails :too_long
}

test "a line that's accepted is written out byte for byte" (rest: Text, has_crlf: Bool) {
  line = each("1 ", "70 re=9 ", "1 a ", "1", "1 re=", "") + rest
  message = parse_message(line, has_crlf) catch _ { return }
  expect message.line() == line + if has_crlf { "\r\n" } else { "\n" }
}
