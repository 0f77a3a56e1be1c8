import ./helpers { inbox, order, report_pages, say }
import ./model { Act, Model, Rule, Step, lesson }
import ./narration
import ./pattern_model { Content, Kind, Shape }

pub fn kept_sessions(room: Room) -> List<Int> { room.sessions.keys().sorted() }

test "a program can't dial in again while its messages are still being passed on" {
  var room = Room()
  _ = room.join(:client)
  room.change_session(1, session => {
    for number in 1..=100 { say(edit session, :client, "{number} tick") }
    session.hang_up(:client)
  })

  _ = room.join(:server)
  expect room.join(:client) is none
  while room.session(1).has_backlog() { room.change_session(1, session => session.advance()) }
  expect room.join(:client) == 2 and inbox(room.session(1), :server).size == 100
}

// Does to a room what the connections do.
type Driver { room: Room, instructor: InstructorId }

fn Driver.new() -> Driver {
  var room = Room()
  instructor = room.attach()
  Driver { room, instructor }
}

fn Driver.session(self) -> read Session { @room.session(@room.current) }

fn Driver.change<R, E>(edit self, change: fn(edit Session) -> R fails E) -> R fails E {
  @room.change_session(@room.current, change)
}

fn Driver.obeys(edit self, line: Str) -> Bool {
  _ = @change(session => order(edit session, line)) catch _ { return false }
  true
}

fn Driver.perform(edit self, act: Act) {
  match act {
    :say(from, line, has_crlf, outcome) => {
      refusal = @change(session => session.hear(from, line, has_crlf))
      expect (refusal is not none) == (outcome == :refused)
    }
    :order(line, is_accepted) => expect @obeys(line) == is_accepted
    :dial(side, is_accepted) => expect (@room.join(side) is not none) == is_accepted
    :hang_up(side) => @change(session => session.hang_up(side))
    :cut_off(side) => {
      number = @room.current
      @change(session => session.disconnect(side))
      @room.leave(number, side)
    }
    :time_out => @change(session => session.time_out())
    :nothing => {}
    :leave => {
      @room.detach(@instructor)
      @instructor = @room.attach()
    }
    :hand_over => @room.detach(replace(edit @instructor, @room.attach()))
  }

  while @session().has_backlog() { @change(session => session.advance()) }
}

fn stream(session: Session, side: Side) -> Text {
  count = session.conversation.received_count(side)
  List.filled_by(count, i => session.conversation.received(side, i + 1).message.line()).join("")
}

// A session that's over is printed, and its programs are disconnected.
fn Driver.clear_out(edit self, number: Int) {
  for side in Side.all {
    if @room.occupants.has((number, side)) {
      @room.change_session(number, session => session.disconnect(side))
      @room.leave(number, side)
    }
  }

  if @room.followed_by(@instructor) == number { @room.follow_next(@instructor) }
  if @room.take_notices().is_release { @room.forget_old_sessions(_ => false) }
}

fn told_of_losses(session: Session) -> List<Text> {
  var told = List<Text>(), position = 0
  while position < session.journal.size {
    page = narration.live_page(session, position)
    for line in page.lines.lines() {
      if line.starts_with("lost from ") { told.push(line) }
    }

    position = page.next
  }

  told
}

fn compare_session(session: Session, model: Model, number: Int) {
  expect session.is_over == (number < model.current())
  for side in Side.all {
    expect stream(session, side) == model.stream(number, side)
    expect session.seats.of(side).is_closed == model.is_closed(number, side)
  }

  expect report_pages(session, number).join("") == model.report("bank", number)
  expect told_of_losses(session) == model.told_of_losses(number)
}

// At the end she leaves, and all that was waiting arrives.
fn compare(steps: [Step]) {
  var model = Model(), driver = Driver()
  for step in steps + [Step.leave] {
    began_in = driver.room.current
    driver.perform(model.take_step(step))
    expect driver.room.current == model.current()
    if began_in < model.current() {
      compare_session(driver.room.session(began_in), model, began_in)
      driver.clear_out(began_in)
    }

    session = driver.session()
    compare_session(session, model, model.current())
    expect session.is_paused == model.is_paused()
    expect session.held.map(held => (held.from, held.serial, held.breakpoint)) == model.held()
    expect narration.status(session).contains("\nheld repeat from ") == model.holds_repeat()
    expect narration.status(session).lines().has(model.flow_line())
    expect session.traps.lines() == model.listing()
    expect driver.room.sessions.size() == 1
  }
}

test "a room agrees with the model" (steps: List<Step>) {
  at_each_pay = Rule { shape: Shape { from: none, kind: :pay, checks: [] }, clauses: [] }
  compare([Step.dial(:client), :dial(:server), :add_breakpoint(at_each_pay)] + steps)
  compare(steps)
}

test "a room agrees with the model through a long lesson" (seed: u64) { compare(lesson(seed, 250)) }

// An earlier message or an insert changes the numbers that the two sides know the held one by.
test "any two edits of a message of any kind agree with the model" {
  contents = Kind.all.map(kind => Content { kind, fields: [] })
  (ordinary, edited) = (Step.send(:client, contents[0], none, false), each(contents))
  var before: List<Step> = [:dial(:client), :dial(:server)]
  if each(false, true) { before.push(ordinary) }
  if each(false, true) { before.push(:insert(:server, contents[0], none)) }
  for sent in contents {
    for first in contents {
      compare(
        before + [:pause, :send(:client, sent, none, false), :rewrite(first), :rewrite(edited)]
      )
    }
  }
}
