import ./helpers { all_texts, plain_words }

test "words end at spaces outside quotes" {
  expect split_words("a  b=1 ").join("|") == "a|b=1"
  expect split_words(`a b="x y" c`).join("|") == `a|b="x y"|c`
  expect split_words(`a b="x \" y" c\ d`).join("|") == `a|b="x \" y"|c\|d`
  expect split_words(`a "é unfinished`).join("|") == `a|"é|unfinished`
  expect split_words("").is_empty()
}

test "every short text is split as the model says" {
  for text in all_texts(["é", " ", `"`, `\`], 7) {
    expect split_words(text).map(word => "{word}") == plain_words(text)
  }
}

test "a body has a kind, and no reference of its own" {
  expect parse_body(`say text="a re=1" pre=2`) succeeds
  expect parse_body(each("", " a", "re=1 a", "ack re=1", "a\nb")) fails :malformed
  expect parse_body("a".repeat(max_body_size)) succeeds
  expect parse_body("a".repeat(max_body_size + 1)) fails :too_long
}

test "a field is set or removed, and the other words stay" {
  body: Body = `a=0 a=1 note="x a=2" loose a=3`
  expect with_field(body, Field { name: "a", value: "9" }) == `a=0 a=9 note="x a=2" loose a=9`
  expect with_field(body, Field { name: "b", value: "" }) == "{body} b="
  expect without_field(body, "a") == `a=0 note="x a=2" loose`
  expect without_field(body, "loose") is none
}
