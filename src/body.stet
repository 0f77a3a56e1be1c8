// What a message says: a kind and then any words, as in `withdraw amount=5 memo="for rent"`.
// A body is kept as it was written, so that the relay can pass it on unchanged.

pub const max_body_size = 16 << 10

// No word begins with `re=`, so a reference can't hide where the relay wouldn't repair it.
pub type Body = Text where is_body(it)

fn is_body(text: Str) -> Bool {
  if not (1 <= text.size <= max_body_size) or text[0] == ' ' or text.has('\n') { return false }
  not split_words(text).any(word => word.starts_with("re="))
}

pub type BadBody = too_long | malformed

pub fn parse_body(text: Str) -> Body fails BadBody {
  if text.size > max_body_size { fail :too_long }
  Body.of(text) else fail :malformed
}

// Returns where the quote at `open` is closed. In quotes, a backslash escapes the next byte.
fn find_closing_quote(text: Str, open: Size) -> Size? {
  claim if result is some(close) { open < close < text.size and text[close] == '"' }

  var at = open + 1
  while at < text.size {
    if text[at] == '"' { return at }
    at += if text[at] == '\\' { 2 } else { 1 }
  }

  none
}

// Splits at spaces, except those between a pair of double quotes. A stray quote, which is one
// that's never closed, is an ordinary character, and so is all that follows it.
pub fn split_words(text: Str) -> List<Str> {
  // So no body begins with what would be read as a reference.
  claim if text.starts_with("re=") { result.size > 0 and result[0].starts_with("re=") }

  // The first word is at the front, and only a quote can take it past the first space.
  spec front = text[..text.find_or_end(' ')]
  claim if front.size > 0 {
    result.size > 0 and text.starts_with(result[0]) and (front.has('"') or result[0] == front)
  }

  var words = List<Str>(), start = 0, at = 0, is_after_stray = false
  while at < text.size {
    invariant words.size <= start <= at <= text.size
    invariant if text.starts_with("re=") {
      if words.is_empty() { start == 0 } else { words[0].starts_with("re=") }
    }

    invariant if front.size > 0 {
      if words.is_empty() {
        start == 0 and (front.has('"') or at <= front.size)
      } else {
        text.starts_with(words[0]) and (front.has('"') or words[0] == front)
      }
    }

    if text[at] == ' ' {
      if start < at { words.push(text[start..at]) }
      start = at + 1
    } else if text[at] == '"' and not is_after_stray {
      if find_closing_quote(text, at) is some(close) { at = close } else { is_after_stray = true }
    }

    at += 1
  }

  if start < text.size { words.push(text[start..]) }
  words
}

fn has_stray_quote(text: Str) -> Bool {
  var at = 0
  while at < text.size {
    if text[at] == '"' { at = find_closing_quote(text, at) else return true }
    at += 1
  }

  false
}

// A word after the kind that has the form NAME=VALUE.
pub data Field { name: Text, value: Text }

pub fn parse_field(word: Str) -> Field? {
  (name, value) = word.cut('=')
  if name.is_empty() or name.has('"') { return none }
  Field { name, value: try value }
}

fn value_if_named(word: Str, name: Str) -> Str? { word.strip_prefix(name)?.strip_prefix("=") }

// Replaces the value of a field, or adds the field at the end. Returns none if the quotes would
// then pair up so as to make different words.
pub fn with_field(body: Body, field: Field) -> Text? {
  // Rule 10.
  claim if result is some(text) { has_set(split_words(body), split_words(text), field) }

  written = "{field.name}={field.value}"
  before = split_words(body)
  var words = List<Str>(), is_present = false
  for index, word in before {
    invariant is_present == any at in 0..index { is_field(before, at, field.name) }
    invariant every at in 0..index {
      words[at] == if is_field(before, at, field.name) { written } else { before[at] }
    }

    is_replaced = index > 0 and value_if_named(word, field.name) is not none
    words.push(if is_replaced { written } else { word })
    is_present = is_present or is_replaced
  }

  if not is_present { words.push(written) }
  text = words.join(" ")
  if split_words(text) != words { return none }
  text
}

// The field has just the new value, and is added only if it was missing. No other word has changed.
pub spec fn has_set(before: [Str], after: [Str], field: Field) -> Bool {
  was_present = any at in 0..before.size { is_field(before, at, field.name) }
  after.size == before.size + Int(not was_present) and every at, word in after {
    if at == before.size or is_field(before, at, field.name) {
      word == field.name + "=" + field.value
    } else {
      word == before[at]
    }
  }
}

spec fn is_field(words: [Str], at: Int, name: Str) -> Bool {
  0 < at < words.size and words[at].starts_with(name + "=")
}

// Returns none if there's no such field.
pub fn without_field(body: Body, name: Str) -> Text? {
  words = split_words(body)
  kept = words[1..].filter(word => value_if_named(word, name) is none)
  if kept.size == words.size - 1 { return none }
  (words[..1] + kept).join(" ")
}

pub fn kind_of(body: Body) -> Str {
  // Rule 9. The fields are the other words.
  claim result == split_words(body)[0]

  // A body can be long, so it's only split if its kind has a quote.
  front = body[..body.find_or_end(' ')]
  if front.has('"') { split_words(body)[0] } else { front }
}

pub fn has_kind(body: Body, kind: Str) -> Bool {
  claim result == (kind == kind_of(body))

  body.starts_with(kind) and kind == kind_of(body)  // The first test is far quicker.
}

// Removes the quotes around a value. Any escapes inside stay as they're written.
pub fn unquoted(value: Str) -> Str {
  inside = value.strip_prefix("\"")?.strip_suffix("\"") else return value
  if has_stray_quote(value) { value } else { inside }
}

pub fn any_value(body: Body, name: Str, passes: fn(Str) -> Bool) -> Bool {
  split_words(body)[1..]
    .any(word => value_if_named(word, name) is some(value) and passes(unquoted(value)))
}
