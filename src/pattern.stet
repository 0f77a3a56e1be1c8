// A description of a message, written `SIDE KIND TEST...`, as in `client withdraw amount>100`.
import json
import ./body { any_value, has_kind, unquoted }
import ./message { Message }
import ./side { Side }

// A symbol comes before any that it begins with.
table Operator | symbol: Str | needs_number: Bool {
  unequal      | "!="        | false
  at_most      | "<="        | true
  at_least     | ">="        | true
  equal        | "="         | false
  below        | "<"         | true
  above        | ">"         | true
  contains     | "~"         | false
}

const operator_bytes = ascii_set("!<>=~")

// The name `#` stands for the message's number.
data Test { name: Text, operator: Operator, value: Text }

// A none matches anything.
pub type Pattern { from: Side?, kind: Text?, tests: List<Test> }

pub type BadPattern = no_side_and_kind | bad_test | not_a_number | long_exponent

BadPattern is Shown {
  fn text(self) -> Text {
    match self {
      :no_side_and_kind => "a pattern begins with client, server or any, and then a kind or *"
      :bad_test => "a test is a name, one of = != < <= > >= ~, and a value, with no spaces"
      :not_a_number => "only numbers can be compared with < <= > >="
      :long_exponent => "a number's exponent has at most {max_exponent_digits} digits"
    }
  }
}

// Reads a pattern from the front of `words`, and returns it with the number of words that it took.
pub fn parse_pattern(words: [Str]) -> (Pattern, Size) fails BadPattern {
  [side, kind, ..] = words else fail :no_side_and_kind

  // A test in place of the kind is a slip that would leave a breakpoint silently unmet.
  if kind.find_in(operator_bytes) is not none { fail :no_side_and_kind }
  var pattern = Pattern { from: Side.from_name(side), kind: none, tests: [] }
  if pattern.from is none and side != "any" { fail :no_side_and_kind }
  if kind != "*" { pattern.kind = kind }

  for word in words[2..] {
    at = word.find_in(operator_bytes) else break
    pattern.tests.push(parse_test(word[..at], word[at..]))
  }

  size = 2 + pattern.tests.size
  (pattern, size)
}

fn parse_test(name: Str, rest: Str) -> Test fails BadPattern {
  operator = Operator.all.first_where(each => rest.starts_with(each.symbol)) else fail :bad_test
  written = rest[operator.symbol.size..]

  // `a==1` is far likelier a slip than a test for the value "=1", which can be quoted.
  if name.is_empty() or name == "re" or written.find_in(operator_bytes) == 0 { fail :bad_test }
  value = unquoted(written)
  if operator.needs_number and read_number(value) is none { fail :not_a_number }
  if operator != :contains
      and read_number(value) is not none
      and cut_exponent(value).1.size > max_exponent_digits {
    fail :long_exponent
  }

  Test { name, operator, value }
}

const decimal_digits = ascii_set("0123456789")

// Reads JSON's numbers, and also those with a plus sign, leading zeros or a point at either end.
// The library compares only JSON's, so the others are respelled, and it checks the exponent.
fn read_number(text: Str) -> json.Number? {
  if json.Number.of(text) is some(number) { return number }
  (sign, unsigned) = if text.starts_with("-") {
    ("-", text[1..])
  } else {
    ("", text.trim_prefix("+"))
  }

  whole = unsigned[..unsigned.skip(0, decimal_digits)]
  rest = unsigned[whole.size..].trim_prefix(".")
  fraction = rest[..rest.skip(0, decimal_digits)]
  if whole.is_empty() and fraction.is_empty() { return none }

  unpadded = whole[whole.skip(0, "0")..].pad_start(1, '0')
  json.Number.of("{sign}{unpadded}.{fraction}0{rest[fraction.size..]}")
}

// The limit for a test's number. The library can compare exponents that have one digit more.
const max_exponent_digits = 14

// Returns all that comes before the exponent's digits, and those without their leading zeros.
fn cut_exponent(number: Str) -> (Str, Str) {
  mark = number.find_in(ascii_set("eE")) else return (number, "")
  start = number.skip(mark + 1, ascii_set("+-"))
  (number[..start], number[number.skip(start, "0")..])
}

// An exponent that's too long to compare is replaced by one that's still far beyond any test's.
fn comparable(text: Str) -> json.Number? {
  number = try read_number(text)
  (front, digits) = cut_exponent(number.source)
  if number.source.size - front.size <= max_exponent_digits { return number }
  if digits.size <= max_exponent_digits + 1 {
    return json.Number.of(front + digits.pad_start(1, '0'))
  }

  json.Number.of(front + "9".repeat(max_exponent_digits + 1))
}

// Compares exactly, however many digits there are. Returns none unless both are numbers.
fn compare_numbers(a: Str, b: Str) -> Int? { (try comparable(a)).compare(try comparable(b)) }

fn Test.is_met_by(self, actual: Str) -> Bool {
  order = compare_numbers(actual, @value)
  match @operator {
    :equal => order == 0 or actual == @value
    :unequal => order != 0 and actual != @value
    :below => order is some(sign) and sign < 0
    :at_most => order is some(sign) and sign <= 0
    :above => order is some(sign) and sign > 0
    :at_least => order is some(sign) and sign >= 0
    :contains => actual.contains(@value)
  }
}

// A field may be missing or repeated. `!=` is always the opposite of `=`.
fn Test.passes(self, message: Message) -> Bool {
  if @name == "#" { return @is_met_by("{message.number}") }
  if @operator == :unequal {
    return not any_value(message.body, @name, value => not @is_met_by(value))
  }

  any_value(message.body, @name, value => @is_met_by(value))
}

pub fn Pattern.matches(self, from: Side, message: Message) -> Bool {
  if @from is some(side) and side != from { return false }
  if @kind is some(kind) and not has_kind(message.body, kind) { return false }
  @tests.all(each => each.passes(message))
}
