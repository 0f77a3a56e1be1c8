// Hang-ups, and how a conversation and its connections end.
import net
import random
import server/scenarios { checkpoint, close, wait, write_bytes }
import ../side { Side }
import ./helpers {
  attach, begin_lesson, command, dial_in, dial_socket, end_with_unread, random_burst, read_at_most,
  receive, receive_last, relayed, send, with_relay,
}

test "a hang-up follows the last whole message, and the room can be used again" with scenarios {
  with_relay(() => {
    dial_in()
    expect send("client", "1 bye\n2 unfini") == ""
    close("client")
    expect receive_last("server") == "1 bye\n"
    close("server")

    wait(1s)
    dial_in()
    expect send("client", "1 again\n") == ""
    expect receive("server") == "1 again\n"
  })
}

test "a program that closes its sending side in the middle of a line still gets its reply"
    with scenarios {
  with_relay(() => {
    (client, server) = (dial_socket(:client), dial_socket(:server))
    attach()
    client.add("1 a\n2 b".bytes)
    Net.shutdown(client)
    expect read_at_most(client, 100) == "error the last line has no ending\n"
    expect read_at_most(server, 100) == "1 a\n" and read_at_most(server, 100) is none

    server.add("1 re=1 ack\n".bytes)
    Net.shutdown(server)
    expect read_at_most(client, 100) == "1 re=1 ack\n" and read_at_most(client, 100) is none
    expect receive("instructor").contains("""
      ended: both programs have finished
      == bank, conversation 1: the client's version
      sent                      1 a
      refused                   2 b
      hung up
      got                       1 re=1 ack
      ==
      """)
  })
}

test "a program that resets misses what's sent afterward, and a second reset is the end"
    with scenarios {
  with_relay(() => {
    (client, server) = (dial_socket(:client), dial_socket(:server))
    attach()
    net.reset(client)
    expect receive("instructor") == "client was disconnected\n"
    expect command("status").starts_with("client: disconnected\n")
    expect read_at_most(server, 100) is none

    server.add("1 a\n".bytes)
    wait(1s)
    net.reset(server)
    expect receive("instructor").contains("""
      ended: no program is connected
      == bank, conversation 1: the client's version
      was disconnected
      missed                    1 a
      ==
      """)
  })
}

test "a long queue is passed on in full, before the hang-up behind it" with scenarios {
  with_relay(() => {
    lines = List.filled_by(500, i => "{i + 1} tick\n").join("")
    _ = send("client", "client bank\n{lines}")
    close("client")
    reply = write_bytes("server", "server bank\n", 1s)
    expect reply.bytes() == "ok\n{lines}" and reply.is_closed()
  })
}

test "what a program left behind is forgotten if it dials in again, or later on" with scenarios {
  with_relay(() => {
    for room in ["bank", "shop"] {
      expect send("early", "client {room}\n1 stale\n") == "ok\n"
      close("early")
    }

    wait(1s)
    dial_in()
    expect receive("server") == ""
    wait(11m)
    expect send("late", "server shop\n") == "ok\n"
  })
}

test "a program that has hung up waits for 10 minutes that aren't paused" with scenarios {
  with_relay(() => {
    begin_lesson()
    command("pause")
    close("client")
    wait(19m)
    command("continue")
    wait(9m)
    expect receive("instructor") == ""
    wait(2m)
    expect receive("instructor")
      .starts_with("ended: a program hung up, and the other stayed silent")
  })
}

test "`end` disconnects a program that forgets to end its lines" with scenarios {
  with_relay(() => {
    begin_lesson()
    expect send("client", "1 hello".repeat(3000))
      == "error a message's body is at most 16384 bytes\n"
    command("end")
    expect write_bytes("client", "1 hello", 1s).is_closed()
  })
}

test "old programs that stay connected delay no report or newcomer, and aren't heard"
    with scenarios {
  with_relay(() => {
    since = checkpoint()
    begin_lesson()
    expect relayed(:client, "1 a") == "1 a\n"
    news = command("end")
    expect since.output().ends_with("== end of report\n") and news.ends_with(since.output())
    for side in Side.all { expect send("new {side}", "{side} bank\n") == "ok\n" }

    expect receive_last("client") == ""
    expect send("server", "1 re=1 late\n") == ""
    expect send("new client", "1 b\n") == "" and receive("new server") == "1 b\n"
    command("end")
    expect not since.output().contains("late")
  })
}

test "old programs that stay connected don't keep their room, or outlast their 10 minutes"
    with scenarios {
  with_relay(() => {
    server = end_with_unread("1 a\n", is_redial: false)
    close("instructor")
    wait(1s)
    for side in Side.all { expect send("new {side}", "{side} bank\n") == "ok\n" }
    attach()
    expect command("report").starts_with("== bank, conversation 1: the client's version\n==")

    // That conversation has the old one's number, and goes on past the old one's time.
    expect read_at_most(server, 100) == "1 a\n"
    wait(11m)
    _ = Net.write(server, "1 late\n")
    wait(1s)
    expect Net.write(server, "2 late\n") is not :sent
    expect send("new client", "1 b\n") == "" and receive("new server") == "1 b\n"
  })
}

test "after the end, a program that keeps reading gets just its messages, whatever it sends" (
  seed: u64,
) with scenarios {
  with_relay(() => {
    var rng = random.new(seed)
    lines = random_burst(edit rng)
    server = end_with_unread(lines, is_redial: rng.below(2) == 0)

    chatter = ["", "1 re=1 ack\n", "garbled\n", "unfinished", "{"x".repeat(20_000)}\n"]
    var heard = ""
    while read_at_most(server, 40_000) is some(piece) {
      heard.add(piece)
      wait(1s * rng.below(20))
      server.add(chatter[rng.below(chatter.size)].bytes)
    }

    expect heard == lines
  })
}

test "a program has 10 minutes from the end, whether or not its messages have all been written"
    with scenarios {
  with_relay(() => {
    lines = List.filled_by(each(1, 100), i => "{i + 1} {"x".repeat(16_000)}\n").join("")
    server = end_with_unread(lines, is_redial: each(false, true))
    since = checkpoint()
    var heard = List<u8>()
    while Net.write(server, "1 re=1 ack\n") is :sent {
      expect checkpoint().at - since.at < 615_000
      _ = Net.read(server, edit heard, 2000)
      wait(1s)
    }

    expect checkpoint().at - since.at > 598_000
  })
}
