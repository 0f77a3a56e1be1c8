// A plain model of bodies and patterns. It works on their parts, and never parses any text.
import ./body { split_words }
import ./message { parse_message }
import ./pattern { BadPattern, parse_pattern }
import ./side { Side }

pub table Kind | written: Str {
  pay          | "pay"
  payment      | "payment"
  ok           | "ok"
  one          | "1"
  two          | "2"
  padded_two   | "02"
  twenty       | "20"
  quoted_pay   | `"pay"`
  two_words    | `"pay now"`
}

pub type Name = a | ab

pub table Value | written: Str | meant: Str | tenths: Int? {
  one           | "1"          | "1"        | 10
  one_point_0   | "1.0"        | "1.0"      | 10
  two           | "2"          | "2"        | 20
  quoted_two    | `"2"`        | "2"        | 20
  ten           | "10"         | "10"       | 100
  exponent      | "1e1"        | "1e1"      | 100
  negative      | "-0.5"       | "-0.5"     | -5
  padded        | "01"         | "01"       | 10
  signed        | "+2."        | "+2."      | 20
  fraction      | "-.5"        | "-.5"      | -5
  grouped       | "1,0"        | "1,0"      | none
  empty         | ""           | ""         | none
  word          | "ann"        | "ann"      | none
  like_a_field  | `"ann a=1"`  | "ann a=1"  | none
}

pub data Content { kind: Kind, fields: List<(Name, Value)> }

pub fn Content.text(self) -> Text {
  @kind.written + @fields.map(((name, value)) => " {name}={value.written}").join("")
}

pub type Comparison = equal | unequal | below | at_most | above | at_least | contains

table symbol(comparison: Comparison) -> Str {
  :equal    => "="
  :unequal  => "!="
  :below    => "<"
  :at_most  => "<="
  :above    => ">"
  :at_least => ">="
  :contains => "~"
}

// A test with no name is on the message's number.
pub data Check { name: Name?, comparison: Comparison, value: Value }

fn Check.is_valid(self) -> Bool {
  @comparison is :equal | :unequal | :contains or @value.tenths is not none
}

fn Check.passes(self, number: Int, content: Content) -> Bool {
  var found = List<(Text, Int?)>()
  if @name is none { found.push(("{number}", number * 10)) }
  for (name, value) in content.fields {
    if name == @name { found.push((value.meant, value.tenths)) }
  }

  numbers = found.filter_map(((_, tenths)) => tenths)
  has_equal = found.any(((text, _)) => text == @value.meant) or numbers.any(n => n == @value.tenths)
  match (@comparison, @value.tenths) {
    (:equal, _) => has_equal
    (:unequal, _) => not has_equal
    (:contains, _) => found.any(((text, _)) => text.contains(@value.meant))
    (:below, some(limit)) => numbers.any(n => n < limit)
    (:at_most, some(limit)) => numbers.any(n => n <= limit)
    (:above, some(limit)) => numbers.any(n => n > limit)
    (:at_least, some(limit)) => numbers.any(n => n >= limit)
    (_, none) => panic("the test isn't valid")
  }
}

pub data Shape { from: Side?, kind: Kind?, checks: List<Check> }

pub fn Shape.text(self) -> Text {
  tests = @checks.map(each => {
    " {each.name?.name else "#"}{symbol(each.comparison)}{each.value.written}"
  })

  "{@from?.name else "any"} {@kind?.written else "*"}{tests.join("")}"
}

pub fn Shape.is_valid(self) -> Bool { @checks.all(each => each.is_valid()) }

pub fn Shape.fits(self, from: Side, number: Int, content: Content) -> Bool {
  (@from is none or @from == from)
    and (@kind is none or @kind == content.kind)
    and @checks.all(each => each.passes(number, content))
}

fn compare(shape: Shape, from: Side, number: Int, content: Content) {
  if not shape.is_valid() {
    expect parse_pattern(split_words(shape.text())) fails BadPattern.not_a_number
    return
  }

  (pattern, _) = parse_pattern(split_words(shape.text()))
  message = parse_message("{number} re=2 {content.text()}", false)
  expect pattern.matches(from, message) == shape.fits(from, number, content)
}

test "a pattern agrees with the model" (shape: Shape, from: Side, earlier: u8, content: Content) {
  compare(shape, from, Int(earlier) + 1, content)
}

test "every test agrees with the model on every value" {
  for comparison in Comparison.all {
    for value in Value.all {
      on_field = Shape { from: none, kind: none, checks: [Check { name: :a, comparison, value }] }
      for actual in Value.all {
        for name in Name.all {
          compare(on_field, :client, 1, Content { kind: :pay, fields: [(name, actual)] })
          compare(on_field, :client, 1, Content {
            kind: :pay,
            fields: [(name, :two), (:a, actual)],
          })
        }
      }

      on_number = Shape { ..on_field, checks: [Check { name: none, comparison, value }] }
      for number in 1..=11 {
        compare(on_number, :client, number, Content { kind: :ok, fields: [] })
      }
    }
  }
}
