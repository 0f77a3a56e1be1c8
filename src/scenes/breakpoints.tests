// Which messages a breakpoint holds.
import server/scenarios { close }
import ./helpers { attach, begin_lesson, command, dial_in, receive, relayed, send, with_relay }

// The client sends a line, and she continues if it's held. Either way it has to arrive unchanged.
fn is_held(line: Str) -> Bool {
  expect send("client", "{line}\n") == ""
  was_held = receive("instructor").contains("held from client")
  if was_held {
    expect receive("server") == ""
    expect command("continue").starts_with("ok\n")
  }

  expect receive("server") == "{line}\n"
  was_held
}

test "a breakpoint is set before the programs dial in, and goes with its instructor"
    with scenarios {
  with_relay(() => {
    attach()
    expect send("instructor", "break client pay\n") == "breakpoint 1\nok\n"
    dial_in()
    _ = send("client", "1 hello\n2 pay\n3 pay\n")
    expect receive("server") == "1 hello\n"
    expect receive("instructor").contains("held from client at breakpoint 1: 2 pay\n")
    close("instructor")
    expect receive("server") == "2 pay\n3 pay\n"
  })
}

test "a breakpoint sees a number with a leading zero" with scenarios {
  with_relay(() => {
    begin_lesson(breakpoints: ["client * hour<12"])
    expect is_held("1 book hour=09")
    expect not is_held("2 book hour=012")
  })
}

test "a breakpoint sees everyday numbers in a message, and takes nothing else for one"
    with scenarios {
  with_relay(() => {
    begin_lesson(breakpoints: ["client * amount>100"])
    large = ["+500", "0500", "500.", `"0500"`, "+.5e3"]
    others = ["0100", "-0500", ".5", "1,500", "$500", "0x500", "+-500", "+", "."]
    for index, amount in large { expect is_held("{index + 1} pay amount={amount}") }
    for index, amount in others {
      expect not is_held("{large.size + index + 1} pay amount={amount}")
    }
  })
}

test "her own numbers may be everyday ones, and `~` still compares text" with scenarios {
  with_relay(() => {
    begin_lesson(breakpoints: [
      "client a n=+07", "client b n!=+07", "client c n~07", "client d n<09",
    ])
    for index, seven in ["7", "007", "7.", ".7e1"] {
      expect is_held("{2 * index + 1} a n={seven}")
      expect not is_held("{2 * index + 2} b n={seven}")
    }

    expect is_held("9 b n=70")
    expect is_held("10 c n=007") and not is_held("11 c n=7")
    expect is_held("12 d n=8") and not is_held("13 d n=9")
  })
}

test "one stray quote hides nothing from a breakpoint, though two pair up" with scenarios {
  with_relay(() => {
    begin_lesson(breakpoints: ["client * amount>100"])
    expect is_held(`1 cut size=12" amount=500`)
    expect not is_held(`2 say text="a amount=500 b"`)
    expect not is_held(`3 cut w=12" amount=500 h=3"`)
  })
}

test "a stray quote pairs up with a quoted value's, and a tab doesn't split words" with scenarios {
  with_relay(() => {
    begin_lesson(breakpoints: ["client * amount>100", "client pay"])
    expect not is_held(`1 cut size=12" amount=500 memo="rent"`)
    expect not is_held("2 pay\tn=1")
  })
}

test "a quoted kind with a space meets a breakpoint, and is seen by a loss's clause"
    with scenarios {
  with_relay(() => {
    begin_lesson(breakpoints: [`client "good bye" n=1`])
    expect relayed(:client, `1 "good bye" n=1`) == ""
    for line in ["set n=2", "continue"] { command(line) }
    expect receive("server") == "1 \"good bye\" n=2\n"

    for line in ["clear 1", `lose client b after client "good bye"`] { command(line) }
    expect relayed(:client, "2 b") == ""
    expect receive("instructor") == "client sent: 2 b\nlost from client by loss 2: 2 b\n"
  })
}

test "a kind is a whole word, and is compared with its quotes" with scenarios {
  with_relay(() => {
    begin_lesson(breakpoints: [`client "good`, "client bye"])
    expect not is_held(`1 "good bye" n=1`) and not is_held(`2 "bye"`)
    expect relayed(:client, `3 "good bye`) == ""
    expect receive("instructor").ends_with("held from client at breakpoint 1: 3 \"good bye\n")
  })
}

test "a reference can't hide behind a stray quote" with scenarios {
  with_relay(() => {
    begin_lesson()
    expect send("client", "1 cut size=5\" re=1\n").starts_with("error ")
    expect send("client", "01 cut\n").starts_with("error ")
    expect receive("server") == ""
    expect not is_held(`1 say t="a re=1"`)
  })
}
