// Compares a session with a plain model of the spec, which has no numbers at all. Each message has
// a name, and a program's number for it is just its place among those that the program has seen.
import random
import ./helpers { begun, inbox, order }
import ./session { Session }
import ./side { Both, Side }

// `answers` picks one of the messages that can be answered, counting back from the latest.
type Step =
  | send(from: Side, is_marked: Bool, answers: u8?)
  | insert(to: Side, answers: u8?)
  | pause
  | step
  | resume
  | drop
  | rewrite

data Note { from: Side, name: Int, kind: Text, answers: Int? }

type Model {
  written: Both<List<Int>> = Both { client: [], server: [] },
  seen: Both<List<Note>> = Both { client: [], server: [] },
  invented: List<Int> = [],
  queue: List<Note> = [],
  is_paused: Bool = false,
  // whether she has been stopped at the first of the queue, or has edited it
  may_pass: Bool = false,
}

fn opposite(side: Side) -> Side {
  if side == :client { :server } else { :client }
}

fn pick(choice: u8?, count: Int) -> Int? {
  if count == 0 { none } else { count - Int(try choice) % count }
}

fn reference(number: Int?) -> Text {
  if number is some(n) { "re={n} " } else { "" }
}

fn Model.remove_first(edit self) -> Note {
  @may_pass = false
  @queue.remove(0)
}

fn Model.pass_first(edit self) {
  note = @remove_first()
  @seen.of(opposite(note.from)).push(note)
}

fn Model.flow(edit self) {
  while not @is_paused and not @queue.is_empty() {
    if @queue[0].kind == "marked" and not @may_pass {
      @is_paused = true
      @may_pass = true
    } else {
      @pass_first()
    }
  }
}

fn Model.inbox(self, side: Side) -> List<Text> {
  var lines = List<Text>()
  for index, note in @seen.of(side) {
    number = note.answers.map(name => 1 + (@written.of(side).find(name) else panic("not its own")))
    lines.push("{index + 1} {reference(number)}{note.kind} name={note.name}")
  }

  lines
}

fn take_step(edit model: Model, edit session: Session, step: Step, name: Int) {
  has_held = model.is_paused and not model.queue.is_empty()
  match step {
    :send(from, is_marked, choice) => {
      kind = if is_marked { "marked" } else { "plain" }
      number = pick(choice, model.seen.of(from).size)
      answers = number.map(n => model.seen.of(from)[n - 1].name)
      model.written.of(from).push(name)
      if not (answers is some(answered) and model.invented.has(answered)) {
        model.queue.push(Note { from, name, kind, answers })
      }

      line = "{model.written.of(from).size} {reference(number)}{kind} name={name}"
      expect session.hear(from, line, false) is none
    }
    :insert(to, choice) => {
      number = pick(choice, model.written.of(to).size)
      answers = number.map(n => model.written.of(to)[n - 1])
      model.invented.push(name)
      model.seen.of(to).push(Note { from: opposite(to), name, kind: "marked", answers })
      order(edit session, "insert {to} {reference(number)}marked name={name}")
    }
    :pause => {
      expect obeys(edit session, "pause") == not model.is_paused
      model.is_paused = true
    }
    :resume => {
      expect obeys(edit session, "continue") == model.is_paused
      model.is_paused = false
    }
    :step => {
      expect obeys(edit session, "step") == has_held
      if has_held { model.pass_first() }
    }
    :drop => {
      expect obeys(edit session, "drop") == has_held
      if has_held { _ = model.remove_first() }
    }
    :rewrite => {
      expect obeys(edit session, "edit changed name={model.queue.first()?.name else 0}") == has_held
      if has_held {
        model.queue[0].kind = "changed"
        model.may_pass = true
      }
    }
  }

  model.flow()
  while session.has_backlog() { session.advance() }
}

fn obeys(edit session: Session, line: Str) -> Bool {
  order(edit session, line) catch _ { return false }
  true
}

fn compare(steps: [Step]) {
  var model = Model {}, session = begun()
  order(edit session, "break any marked")
  for name, step in steps {
    take_step(edit model, edit session, step, name)
    for side in Side.all { expect inbox(session, side) == model.inbox(side) }
  }

  // When she leaves, all that was waiting arrives.
  session.lose_instructor()
  while session.has_backlog() { session.advance() }
  while not model.queue.is_empty() { model.pass_first() }
  for side in Side.all { expect inbox(session, side) == model.inbox(side) }
}

test "a session agrees with the model" (steps: List<Step>) { compare(steps) }

// Generated lists are short and have few messages, so references seldom get far apart in them.
test "a long, talkative session agrees with the model" (seed: u64) {
  var rng = random.new(seed), steps = List<Step>()
  commands: List<Step> = [:pause, :step, :resume, :resume, :drop, :rewrite]
  for _ in 0..150 {
    side = Side.all[rng.below(2)]
    answers: u8? = if rng.below(3) == 0 { none } else { u8(rng.below(5)) }
    steps.push(match rng.below(10) {
      0..=4 => :send(side, rng.below(4) == 0, answers)
      5 => :insert(side, answers)
      else => commands[rng.below(commands.size)]
    })
  }

  compare(steps)
}
