import ./body { split_words }
import ./message { parse_message }

fn client_matches(pattern: Str, line: Str) -> Bool {
  parse_pattern(split_words(pattern)).0.matches(:client, parse_message(line, false))
}

test client_matches {
  "any *", "1 pay"                                       => true
  "client pay", "1 re=4 pay a=1"                         => true
  "server pay", "1 pay"                                  => false
  "client pay", "1 payment"                              => false
  "any * #=3", "3 pay"                                   => true
  "any * #>3", "3 pay"                                   => false
  "any * a>9", "1 pay a=10"                              => true
  "any * a>10", "1 pay a=10"                             => false
  "any * a>=10 a<=10", "1 pay a=10.00"                   => true
  "any * a<0", "1 pay a=-0.5"                            => true
  "any * a<0", "1 pay a=0"                               => false
  "any * a<5", "1 pay a=few"                             => false
  "any * a<5", "1 pay"                                   => false
  "any * a>9007199254740992", "1 pay a=9007199254740993" => true
  "any * a>100", "1 pay a=1e99999999999999999999"        => true
  "any * a>0 a<1", "1 pay a=1e-99999999999999999999"     => true
  "any * a>9e99999999999999", "1 pay a=0.1E+1000000000000000" => true
  "any * a<-9", "1 pay a=-1e99999999999999999999"        => true
  "any * a=0", "1 pay a=0e99999999999999999999"          => true
  "any * a=10", "1 pay a=1e000000000000000000001"        => true
  "any * a=1", "1 pay a=1e-000000000000000000000"        => true
  "any * a=1", "1 pay a=1.0"                             => true
  "any * a=1 b=2", "1 pay a=1 b=3"                       => false
  "any * a=2", "1 pay a=1 a=2"                           => true
  "any * a!=2", "1 pay a=1 a=2"                          => false
  "any * a!=2", "1 pay a=1"                              => true
  "any * a!=2", "1 pay"                                  => true
  "any * a=ann", `1 pay a="ann"`                         => true
  `any * a~"n l"`, `1 pay a="ann lee"`                   => true
  "any * a~", "1 pay b=1"                                => false
  "any * a=1", `1 pay note="x a=1"`                      => false
}

test "a pattern that's probably a slip is refused" {
  expect client_matches(
    each("", "client", "pay a=1", "client a=1", "cleint pay"),
    "1 pay",
  ) fails BadPattern.no_side_and_kind
  expect client_matches(
    each("any * =1", "any * a!1", "any * a==1", "any * re=1"),
    "1 pay",
  ) fails BadPattern.bad_test
  expect client_matches("any * a>few", "1 pay") fails BadPattern.not_a_number
  expect client_matches(
    "any * a{each(">", "=")}1e100000000000000",
    "1 pay",
  ) fails BadPattern.long_exponent
}
