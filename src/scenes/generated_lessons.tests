// Plays generated lessons over connections, and compares them with the model.
import server/scenarios { checkpoint, close, wait }
import ../model { Act, Model, Step, lesson }
import ../side { Both, Side }
import ./helpers { attach, receive, receive_last, send, with_relay }

// Plays a model's steps over connections, and keeps what each program has read.
type Classroom {
  model: Model = Model(),
  heard: Both<Text> = Both { client: "", server: "" },
  instructor: Int = 0,  // the number of her connection
}

fn Classroom.her(self) -> Text { "instructor {@instructor}" }

fn Classroom.attach_next(edit self) {
  @instructor += 1
  attach(@her())
}

// Returns all that the instructor is told.
fn Classroom.perform(edit self, act: Act) -> Text {
  match act {
    :say(from, line, has_crlf, outcome) => {
      reply = send("{from}", line + if has_crlf { "\r\n" } else { "\n" })
      news = receive(@her())
      match outcome {
        :queued => expect reply == "" and news.starts_with("{from} sent: {line}\n")
        :queued_again => expect reply == "" and news.starts_with("{from} resent: {line}\n")
        :shown_to_her => expect reply == "" and news == "{from} replied to you: {line}\n"
        :refused => {
          expect reply.starts_with("error ") and reply.count("\n") == 1
          expect news == "{from} was refused ({reply.trim_prefix("error ").trim()}): {line}\n"
        }
      }

      return news
    }
    :order(line, is_accepted) => {
      news = send(@her(), "{line}\n")
      expect news.lines().has("ok") == is_accepted and news.starts_with("error ") != is_accepted
      return news
    }
    :dial(side, true) => expect send("{side}", "{side} bank\n") == "ok\n"
    :dial(side, false) => {
      expect send("another", "{side} bank\n") == "error that seat is taken\n"
      close("another")
    }
    :leave => {
      close(@her())
      wait(1s)
      @attach_next()
    }
    :hand_over => {
      replaced = @her()
      @attach_next()
      close(replaced)
    }
    :hang_up(_) | :cut_off(_) | :time_out | :nothing => panic("a scene can't take this step")
  }

  receive(@her())
}

fn Classroom.take_step(edit self, step: Step) {
  (number, since) = (@model.current(), checkpoint())
  lost_before = @model.told_of_losses(number).size
  act = @model.take_step(step)
  if step is :resend(_, _) and act is :nothing { return }  // It has sent nothing yet.
  news = @perform(act)
  expect news.lines().filter(line => line.starts_with("lost from ")).join("\n")
    == @model.told_of_losses(number)[lost_before..].join("\n")
  if step is :end {
    expect news.ends_with(@model.report("bank", number))
    expect since.output() == @model.report("bank", number)
    for side in Side.all {
      expect receive_last("{side}") == ""
      close("{side}")
      @heard.of(side).clear()
    }
  } else if step is not :dial(_) {
    for side in Side.all {
      @heard.of(side).add(receive("{side}"))
      expect @heard.of(side) == @model.stream(number, side)
    }
  }
}

// A scene can't close just one direction of a connection, so here a program only goes on `end`.
// room.tests compares hang-ups with the model.
test "what the programs read, and what she's told, agree with the model" (seed: u64)
    with scenarios {
  with_relay(() => {
    var classroom = Classroom {}
    attach(classroom.her())
    for step in lesson(seed, 100) + [Step.leave, :end] {
      if step is :hang_up(_) | :cut_off(_) | :time_out { continue }
      classroom.take_step(step)
      if step is :end {
        for side in Side.all { classroom.take_step(:dial(side)) }
      }
    }
  })
}
