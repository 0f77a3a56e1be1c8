// What a message says: a kind and then any words, as in `withdraw amount=5 memo="for rent"`.
// A body is kept as it was written, so that the relay can pass it on unchanged.

pub const max_body_size = 16 << 10

// No word begins with `re=`, so a reference can't hide where the relay wouldn't repair it.
pub type Body = Text where is_body(it)

fn is_body(text: Str) -> Bool {
  if not (1 <= text.size <= max_body_size) or text[0] == ' ' or text.has('\n') { return false }
  not split_words(text).any(word => word.starts_with("re="))
}

pub type BadBody = too_long | malformed

pub fn parse_body(text: Str) -> Body fails BadBody {
  if text.size > max_body_size { fail :too_long }
  Body.of(text) else fail :malformed
}

// Splits at spaces, except those in double quotes. In quotes, a backslash escapes the next byte.
pub fn split_words(text: Str) -> List<Str> {
  var words = List<Str>(), start = 0, is_quoted = false, is_escaped = false
  for at, byte in text.bytes {
    if is_escaped {
      is_escaped = false
    } else if byte == '\\' {
      is_escaped = is_quoted
    } else if byte == '"' {
      is_quoted = not is_quoted
    } else if byte == ' ' and not is_quoted {
      if start < at { words.push(text[start..at]) }
      start = at + 1
    }
  }

  if start < text.size { words.push(text[start..]) }
  words
}
