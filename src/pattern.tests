import random { Rng }
import ./body { split_words }
import ./helpers { all_texts, plain_words }
import ./message { parse_message }

fn client_matches(pattern: Str, line: Str) -> Bool {
  parse_pattern(split_words(pattern)).0.matches(:client, parse_message(line, false))
}

test client_matches {
  "any *", "1 pay"                                       => true
  "client pay", "1 re=4 pay a=1"                         => true
  "server pay", "1 pay"                                  => false
  "client pay", "1 payment"                              => false
  "any * #=3", "3 pay"                                   => true
  "any * #>3", "3 pay"                                   => false
  "any * a>9", "1 pay a=10"                              => true
  "any * a>10", "1 pay a=10"                             => false
  "any * a>=10 a<=10", "1 pay a=10.00"                   => true
  "any * a<0", "1 pay a=-0.5"                            => true
  "any * a<0", "1 pay a=0"                               => false
  "any * a<5", "1 pay a=few"                             => false
  "any * a<5", "1 pay"                                   => false
  "any * a>9007199254740992", "1 pay a=9007199254740993" => true
  "any * a>100", "1 pay a=1e99999999999999999999"        => true
  "any * a>0 a<1", "1 pay a=1e-99999999999999999999"     => true
  "any * a>9e99999999999999", "1 pay a=0.1E+1000000000000000" => true
  "any * a<-9", "1 pay a=-1e99999999999999999999"        => true
  "any * a=0", "1 pay a=0e99999999999999999999"          => true
  "any * a=10", "1 pay a=1e000000000000000000001"        => true
  "any * a=1", "1 pay a=1e-000000000000000000000"        => true
  "any * a>+.9e99999999999999", "1 pay a=01.e99999999999999999999" => true
  "any * #=+03.", "3 pay"                                => true
  "any * a=1", "1 pay a=1.0"                             => true
  "any * a=1 b=2", "1 pay a=1 b=3"                       => false
  "any * a=2", "1 pay a=1 a=2"                           => true
  "any * a!=2", "1 pay a=1 a=2"                          => false
  "any * a!=2", "1 pay a=1"                              => true
  "any * a!=2", "1 pay"                                  => true
  "any * a=ann", `1 pay a="ann"`                         => true
  `any * a~"n l"`, `1 pay a="ann lee"`                   => true
  "any * a~", "1 pay b=1"                                => false
  "any * a=1", `1 pay note="x a=1"`                      => false
  `any * w=5" a>1`, `1 cut a=2 w=5"`                     => true
  "any * a=5", `1 pay a="5`                              => false
  `any * a=x\`, `1 pay a="x\"`                           => false
  `any * a~"`, `1 pay a="x\"`                            => true
  `any * a=x"`, `1 pay a="x""`                           => false
}

test "a pattern that's probably a slip is refused" {
  expect client_matches(
    each("", "client", "pay a=1", "client a=1", "cleint pay"),
    "1 pay",
  ) fails BadPattern.no_side_and_kind
  expect client_matches(
    each("any * =1", "any * a!1", "any * a==1", "any * re=1"),
    "1 pay",
  ) fails BadPattern.bad_test
  expect client_matches("any * a>few", "1 pay") fails BadPattern.not_a_number
  expect client_matches(
    "any * a{each(">", "=", "!=")}{each("1", "+1", "01", ".1", "1.")}e100000000000000",
    "1 pay",
  ) fails BadPattern.long_exponent
}

// Writes `units` times 10 to the `power`, in any of the ways that a number may be written.
fn random_spelling(edit rng: Rng, units: Int, power: Int) -> Text {
  is_negative = units < 0 or (units == 0 and rng.below(2) == 0)
  sign = if is_negative { "-" } else { "+".repeat(rng.below(2)) }
  padding = rng.below(3)
  digits = "0".repeat(rng.below(3)) + "{units.abs()}" + "0".repeat(padding)
  places = rng.below(digits.size + 1)
  point = if places > 0 or rng.below(2) == 0 { "." } else { "" }
  at = digits.size - places
  front = "{sign}{digits[..at]}{point}{digits[at..]}"

  exponent = power - padding + places
  if exponent == 0 and rng.below(4) > 0 { return front }
  mark = if rng.below(2) == 0 { "e" } else { "E" }
  exponent_sign = if exponent < 0 { "-" } else { "+".repeat(rng.below(2)) }
  "{front}{mark}{exponent_sign}{"0".repeat(rng.below(2) * rng.below(20))}{exponent.abs()}"
}

test "however two numbers are spelled, a test goes by their values" (seed: u64) {
  var rng = random.new(seed)
  values = [0, 1, -1, 7, 10, -10, 70, 101, 9_007_199_254_740_992, 9_007_199_254_740_993]
  powers = [0, 0, -1, -2, 99_999_999_999_900, -99_999_999_999_900]
  for _ in 0..50 {
    (actual, limit) = (values[rng.below(values.size)], values[rng.below(values.size)])
    power = powers[rng.below(powers.size)]
    quote = "\"".repeat(rng.below(2))
    line = "1 pay a={quote}{random_spelling(edit rng, actual, power)}{quote}"
    written = random_spelling(edit rng, limit, power)
    expect client_matches("any * a={written}", line) == (actual == limit)
    expect client_matches("any * a!={written}", line) == (actual != limit)
    expect client_matches("any * a<{written}", line) == (actual < limit)
    expect client_matches("any * a<={written}", line) == (actual <= limit)
    expect client_matches("any * a>{written}", line) == (actual > limit)
    expect client_matches("any * a>={written}", line) == (actual >= limit)
  }
}

fn is_signed_digits(text: Str, max_points: Int) -> Bool {
  unsigned = if text.get(0) is some('+' | '-') { text[1..] } else { text }
  digits = unsigned.replace(".", "")
  unsigned.count(".") <= max_points
    and not digits.is_empty()
    and digits.bytes.all(b => b.is_digit())
}

// What README.md calls a number.
fn is_number(text: Str) -> Bool {
  (front, exponent) = text.cut('e')
  is_signed_digits(front, 1) and is_signed_digits(exponent else "0", 0)
}

test "of all short texts, just the numbers can be compared, in a test or in a message" {
  for text in all_texts(["+", "-", ".", "0", "5", "e", ","], 5) {
    line = "1 pay a={text}"
    expect (client_matches("any * a<0", line) or client_matches("any * a>=0", line))
      == is_number(text)
    if is_number(text) {
      expect client_matches("any * a<={text}", line)
    } else {
      expect client_matches("any * a<={text}", line) fails BadPattern.not_a_number
    }
  }
}

test "whatever the quotes, a message has just the kind that is its first word" {
  for rest in all_texts(["a", " ", `"`, `\`], 6) {
    for body in ["a{rest}", "\"{rest}"] {
      for size in 1..=body.size {
        pattern = Pattern { from: none, kind: body[..size], tests: [] }
        expect pattern.matches(:client, parse_message("1 {body}", false))
          == (body[..size] == plain_words(body)[0])
      }
    }
  }
}
