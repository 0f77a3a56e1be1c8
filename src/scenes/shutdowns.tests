// What a shutdown of the relay waits for, and what it leaves behind.
import server/scenarios { checkpoint, close, send_sigterm, wait }
import ../side { Side }
import ./helpers {
  answer_to, attach, command, dial_in, end_with_unread, exchange_once, read_at_most, receive,
  receive_last, report_of_one_exchange, send, with_relay,
}

// The relay has to exit cleanly within a second.
fn shut_down_promptly() {
  since = checkpoint()
  send_sigterm()
  expect since.exit_codes() == [0]
  expect checkpoint().at - since.at < 1000
}

test "a shutdown doesn't wait for an idle program" with scenarios {
  with_relay(() => {
    expect send("client", "client bank\n") == "ok\n"
    shut_down_promptly()
  })
}

test "a shutdown doesn't wait for a program that has hung up" with scenarios {
  with_relay(() => {
    expect send("client", "client bank\n") == "ok\n"
    close("client")
    wait(1s)
    shut_down_promptly()
  })
}

test "a shutdown doesn't wait for a program whose conversation has ended" with scenarios {
  with_relay(() => {
    server = end_with_unread("1 a\n", is_redial: each(false, true))
    shut_down_promptly()
    expect read_at_most(server, 100) == "1 a\n" and read_at_most(server, 100) is none
  })
}

test "a shutdown prints the conversations that it cuts short" with scenarios {
  with_relay(() => {
    exchange_once()
    since = checkpoint()
    send_sigterm()
    expect since.output().replace("was disconnected\n", "") == report_of_one_exchange
  })
}

test "a shutdown doesn't let a held message go" with scenarios {
  with_relay(() => {
    attach()
    dial_in()
    command("break client withdraw")
    _ = send("client", "1 withdraw\n")
    since = checkpoint()
    send_sigterm()
    expect since.output().contains("sent (not delivered)      1 withdraw\n")
  })
}

// The order of arrival decides which connection a shutdown ends first.
test "a shutdown settles no message, and she's sent the report that's printed" with scenarios {
  with_relay(() => {
    her_turn = each(0..3)
    for turn, side in Side.all {
      if turn == her_turn { attach() }
      expect send("{side}", "{side} bank\n") == "ok\n"
    }

    if her_turn == 2 { attach() }
    command(each("status", "pause", "break any *"))
    _ = send("client", "1 ask\n2 more\n")
    _ = answer_to(each("status", "edit changed"))  // It's refused if nothing is held.
    _ = receive("server")
    report = command("report").trim_suffix("ok\n")

    since = checkpoint()
    shut_down_promptly()
    expect since.output().replace("was disconnected\n", "") == report
    expect receive_last("server") == ""
    expect receive_last("instructor").ends_with(since.output())
  })
}
