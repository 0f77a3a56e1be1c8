test printable {
  "plain é"       => "plain é"
  "a\u{1b}[2Jb\r" => `a\u{1b}[2Jb\u{0d}`
  "\u{202e}"      => `\u{202e}`
}
