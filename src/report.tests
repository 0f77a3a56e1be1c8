import ./helpers { begun, order, report_pages, say }

test "each side's version has its own numbers, and says where the other's differs" {
  var session = begun()
  say(edit session, :client, "1 hello")
  order(edit session, "pause")
  say(edit session, :client, "2 lost")
  say(edit session, :client, "3 pay amount=5")
  for line in ["drop", "set amount=6", "continue", "insert client ping"] {
    order(edit session, line)
  }

  say(edit session, :server, "1 re=2 ok")
  say(edit session, :client, "4 re=1 pong")
  _ = session.hear(:server, "oops\u{7}", false)
  order(edit session, "pause")
  say(edit session, :server, "2 bye")
  session.disconnect(:client)
  order(edit session, "step")
  say(edit session, :server, "3 anyone")
  expect report_pages(session).join("") == """
    == bank, conversation 1: the client's version
    sent                      1 hello
    sent (dropped)            2 lost
    sent (edited, their 2)    3 pay amount=5
    got (inserted)            1 ping
    got (their 1)             2 re=3 ok
    sent (to the instructor)  4 re=1 pong
    was disconnected
    missed (their 2)          3 bye
    == bank, conversation 1: the server's version
    got                       1 hello
    got (edited, their 3)     2 pay amount=6
    sent (their 2)            1 re=2 ok
    refused                   oops\\u\{07}
    sent (their 3)            2 bye
    sent (not delivered)      3 anyone
    == end of report

    """
}

test "every copy has its own row, which says what became of that copy" {
  var session = begun()
  for line in ["insert server ping", "pause"] { order(edit session, line) }
  for _ in 0..2 { say(edit session, :server, "1 re=1 pong") }
  for _ in 0..6 { say(edit session, :client, "1 pay") }
  for line in ["drop", "set n=1", "step", "drop", "step", "repeat server 2"] {
    order(edit session, line)
  }

  session.disconnect(:server)
  order(edit session, "step")
  expect report_pages(session).join("") == """
    == bank, conversation 1: the client's version
    sent (dropped)            1 pay
    resent (edited, their 2)  1 pay
    resent (dropped)          1 pay
    resent (edited, their 2)  1 pay
    resent (edited, their 2)  1 pay
    resent (not delivered)    1 pay
    == bank, conversation 1: the server's version
    got (inserted)            1 ping
    sent (to the instructor)  1 re=1 pong
    resent (to the instructor) 1 re=1 pong
    got (edited, their 1)     2 pay n=1
    got again (edited, their 1) 2 pay n=1
    got again (by the instructor) 2 pay n=1
    was disconnected
    missed again (edited, their 1) 2 pay n=1
    == end of report

    """
}

test "a long report comes in pages, with each line once" {
  var session = begun()
  for number in 1..=3000 { say(edit session, :client, "{number} tick") }
  all = report_pages(session)
  expect all.size > 4 and all.all(page => page.size < page_size + 100)

  lines = List.filled_by(3000, i => "{i + 1} tick")
  written = all.join("")
  expect written.lines().filter(line => not line.starts_with("==")).map(line => "{line[26..]}")
    == lines + lines
  expect written.count("==") == 3
}
