// A plain model of a room, written from SPEC.md and NOTES.md. It has no numbers at all. Each
// message has a name, and a program's number for it is just its place among those that the program
// has seen.
import random { Rng }
import ./pattern_model { Check, Comparison, Content, Kind, Name, Shape, Value }
import ./side { Both, Side }

pub type Link = answering | after | before

pub data Rule { shape: Shape, clauses: List<(Link, Shape)> }

pub type Flaw = repeated | skipping | unknown_reference | hidden_reference | no_kind | no_number

// `answers` picks one of the messages that can be answered, counting back from the latest.
pub type Step =
  | send(from: Side, content: Content, answers: u8?, has_crlf: Bool)
  | garble(from: Side, flaw: Flaw)
  | dial(Side)
  | hang_up(Side)
  | cut_off(Side)
  | time_out
  | end
  | insert(to: Side, content: Content, answers: u8?)
  | pause
  | step
  | resume
  | drop
  | rewrite(Content)
  | set(Name, Value)
  | unset(Name)
  | add_breakpoint(Rule)
  | clear(u8)
  | leave      // She leaves, and comes back.
  | hand_over  // Another takes over, and then she leaves.

pub type Outcome = queued | shown_to_her | refused

// What to do to the real relay for a step, and whether the relay should accept it.
pub type Act =
  | say(from: Side, line: Text, has_crlf: Bool, outcome: Outcome)
  | order(line: Text, is_accepted: Bool)
  | dial(side: Side, is_accepted: Bool)
  | hang_up(Side)
  | cut_off(Side)
  | time_out
  | nothing  // The program can't take that step now.
  | leave
  | hand_over

data Note {
  from: Side,
  name: Int,
  content: Content,
  answers: Int?,
  has_crlf: Bool = false,
  is_edited: Bool = false,
}

type Seat = empty | talking | hung_up | gone

// A line of a program's version of events.
type Row = sent(Note) | got(index: Int, is_missed: Bool) | refused(Text) | hung_up | cut_off

// What each conversation begins afresh.
type Talk {
  seats: Both<Seat> = Both { client: :empty, server: :empty },
  told_of_hang_up: Set<Side> = Set(),
  sent: List<Note> = [],  // from both sides, as they were written
  seen: Both<List<Note>> = Both { client: [], server: [] },
  queue: List<Note> = [],
  rows: Both<List<Row>> = Both { client: [], server: [] },
  is_paused: Bool = false,
  stopped_by: Int? = none,  // the breakpoint at which the first of the queue was held
}

pub type Model {
  talk: Talk = Talk {},
  earlier: List<Talk> = [],
  rules: List<(Int, Rule)> = [],
  rule_count: Int = 0,
  name_count: Int = 0,
}

pub fn Model.new() -> Model { Model {} }

fn opposite(side: Side) -> Side {
  if side == :client { :server } else { :client }
}

fn pick(choice: u8?, count: Int) -> Int? {
  if count == 0 { none } else { count - Int(try choice) % count }
}

fn reference(number: Int?) -> Text {
  if number is some(n) { "re={n} " } else { "" }
}

fn Rule.text(self) -> Text {
  @shape.text() + @clauses.map(((link, shape)) => " {link} {shape.text()}").join("")
}

fn Talk.sent_by(self, side: Side) -> List<Note> { @sent.filter(note => note.from == side) }

// Returns none for a message that isn't among these.
fn place_of(name: Int?, notes: [Note]) -> Int? {
  1 + try notes.find_where(note => note.name == name)
}

fn Talk.number_of(self, note: Note) -> Int {
  place_of(note.name, @sent_by(note.from)) else panic("it was never sent")
}

fn Talk.answers_insert(self, note: Note) -> Bool {
  note.answers is not none and place_of(note.answers, @sent) is none
}

fn Talk.fits(self, shape: Shape, note: Note) -> Bool {
  shape.fits(note.from, @number_of(note), note.content)
}

fn Talk.meets(self, rule: Rule, note: Note) -> Bool {
  @fits(rule.shape, note) and rule.clauses.all(((link, shape)) => match link {
    :answering => @sent.any(each => each.name == note.answers and @fits(shape, each))
    :after => @sent.any(each => each.name < note.name and @fits(shape, each))
    :before => not @sent.any(each => each.name < note.name and @fits(shape, each))
  })
}

fn Talk.is_here(self, side: Side) -> Bool { @seats.of(side) is :talking | :hung_up }

fn Talk.has_left(self, side: Side) -> Bool { @seats.of(side) is :hung_up | :gone }

fn Talk.has_both(self) -> Bool { @seats.client != :empty and @seats.server != :empty }

fn Talk.has_held(self) -> Bool { @has_both() and @is_paused and not @queue.is_empty() }

fn Talk.remove_first(edit self) -> Note {
  @stopped_by = none
  @queue.remove(0)
}

fn Talk.give(edit self, note: Note) {
  to = opposite(note.from)
  @rows.of(to).push(:got(@seen.of(to).size, @seats.of(to) == :gone))
  @seen.of(to).push(note)
}

fn Talk.pass_first(edit self) { @give(@remove_first()) }

fn Talk.resume(edit self) {
  if @has_held() and (@stopped_by is not none or @queue[0].is_edited) { @pass_first() }
  @is_paused = false
}

// Returns false if nothing is held.
fn Talk.edit_held(edit self, change: fn(edit Content)) -> Bool {
  if not @has_held() { return false }
  change(edit @queue[0].content)
  @queue[0].is_edited = true
  true
}

fn Model.end(edit self) { @earlier.push(replace(edit @talk, Talk {})) }

fn Model.flow(edit self) {
  if Side.all.any(side => @talk.has_left(side)) and not Side.all.any(side => @talk.is_here(side)) {
    @end()
  }

  if not @talk.has_both() { return }
  while not @talk.is_paused and not @talk.queue.is_empty() {
    if @rules.first_where(((_, rule)) => @talk.meets(rule, @talk.queue[0])) is some((number, _)) {
      @talk.stopped_by = number
      @talk.is_paused = true
    } else {
      @talk.pass_first()
    }
  }

  if @talk.is_paused { return }
  for side in Side.all {
    if @talk.has_left(side) { @talk.told_of_hang_up.add(opposite(side)) }
  }

  if @talk.told_of_hang_up.size == 2 { @end() }
}

fn Model.next_name(edit self) -> Int {
  @name_count += 1
  @name_count
}

// The name follows the kind, so that it stays where it is when a field is set.
fn Note.body(self) -> Text {
  text = @content.text()
  at = text.find_or_end(' ')
  "{text[..at]} name={@name}{text[at..]}"
}

fn Talk.line_sent(self, note: Note) -> Text {
  "{@number_of(note)} {reference(place_of(note.answers, @seen.of(note.from)))}{note.body()}"
}

fn Talk.line_seen(self, side: Side, index: Int) -> Text {
  note = @seen.of(side)[index]
  "{index + 1} {reference(place_of(note.answers, @sent_by(side)))}{note.body()}"
}

fn Model.send(edit self, from: Side, content: Content, choice: u8?, has_crlf: Bool) -> Act {
  if @talk.seats.of(from) != :talking { return :nothing }
  seen = @talk.seen.of(from)
  answers = pick(choice, seen.size).map(number => seen[number - 1].name)
  note = Note { from, name: @next_name(), content, answers, has_crlf }
  @talk.sent.push(note)
  @talk.rows.of(from).push(:sent(note))
  outcome: Outcome = if @talk.answers_insert(note) { :shown_to_her } else { :queued }
  if outcome == :queued { @talk.queue.push(note) }
  :say(from, @talk.line_sent(note), has_crlf, outcome)
}

fn Model.garble(edit self, from: Side, flaw: Flaw) -> Act {
  if @talk.seats.of(from) != :talking { return :nothing }
  next = @talk.sent_by(from).size + 1
  line = match flaw {
    :repeated => "{next - 1} pay"
    :skipping => "{next + 1} pay"
    :unknown_reference => "{next} re={@talk.seen.of(from).size + 1} pay"
    :hidden_reference => "{next} pay re=1"
    :no_kind => "{next}"
    :no_number => "pay"
  }

  @talk.rows.of(from).push(:refused(line))
  :say(from, line, false, :refused)
}

fn Model.dial(edit self, side: Side) -> Act {
  if @talk.seats.of(side) == :talking { return :dial(side, false) }
  if @talk.has_left(side) {
    if @talk.is_paused { return :dial(side, false) }
    @end()
  }

  @talk.seats.of(side) = :talking
  :dial(side, true)
}

fn Model.insert(edit self, to: Side, content: Content, choice: u8?) -> Act {
  if not @talk.is_here(to) or @talk.told_of_hang_up.has(to) {
    return :order("insert {to} pay", false)
  }

  own = @talk.sent_by(to)
  number = pick(choice, own.size)
  answers = number.map(n => own[n - 1].name)
  note = Note { from: opposite(to), name: @next_name(), content, answers }
  @talk.give(note)
  :order("insert {to} {reference(number)}{note.body()}", true)
}

fn Model.add_breakpoint(edit self, rule: Rule) -> Act {
  is_valid = rule.shape.is_valid() and rule.clauses.all(((_, shape)) => shape.is_valid())
  is_accepted = is_valid and @rules.size < 100
  if is_accepted {
    @rule_count += 1
    @rules.push((@rule_count, rule))
  }

  :order("break {rule.text()}", is_accepted)
}

fn set_field(edit content: Content, name: Name, value: Value) {
  for edit field in content.fields {
    if field.0 == name { field.1 = value }
  }

  if not content.fields.has((name, value)) { content.fields.push((name, value)) }
}

fn Model.act(edit self, step: Step) -> Act {
  (has_held, was_paused) = (@talk.has_held(), @talk.is_paused)
  match step {
    :send(from, content, choice, has_crlf) => @send(from, content, choice, has_crlf)
    :garble(from, flaw) => @garble(from, flaw)
    :dial(side) => @dial(side)
    :hang_up(side) => {
      if @talk.seats.of(side) != :talking { return :nothing }
      @talk.seats.of(side) = :hung_up
      @talk.rows.of(side).push(:hung_up)
      :hang_up(side)
    }
    :cut_off(side) => {
      if not @talk.is_here(side) { return :nothing }
      @talk.seats.of(side) = :gone
      @talk.rows.of(side).push(:cut_off)
      :cut_off(side)
    }
    :time_out => {
      if not Side.all.any(side => @talk.seats.of(side) == :hung_up) { return :nothing }
      if not was_paused { @end() }
      :time_out
    }
    :end => {
      @end()
      :order("end", true)
    }
    :insert(to, content, choice) => @insert(to, content, choice)
    :pause => {
      @talk.is_paused = true
      :order("pause", not was_paused)
    }
    :resume => {
      @talk.resume()
      :order("continue", was_paused)
    }
    :step => {
      if has_held { @talk.pass_first() }
      :order("step", has_held)
    }
    :drop => {
      if has_held { _ = @talk.remove_first() }
      :order("drop", has_held)
    }
    :rewrite(content) => {
      if not @talk.edit_held((edit held) => held = content) { return :order("edit ok", false) }
      :order("edit {@talk.queue[0].body()}", true)
    }
    :set(name, value) => {
      is_set = @talk.edit_held((edit held) => set_field(edit held, name, value))
      :order("set {name}={value.written}", is_set)
    }
    :unset(name) => {
      is_unset = has_held
        and @talk.queue[0].content.fields.any(field => field.0 == name)
        and @talk.edit_held((edit held) => held.fields.retain(field => field.0 != name))
      :order("unset {name}", is_unset)
    }
    :add_breakpoint(rule) => @add_breakpoint(rule)
    :clear(choice) => {
      number = pick(choice, @rule_count) else 1
      is_known = @rules.any(each => each.0 == number)
      @rules.retain(each => each.0 != number)
      :order("clear {number}", is_known)
    }
    :leave => {
      @rules.clear()
      @rule_count = 0
      @talk.resume()
      :leave
    }
    :hand_over => :hand_over
  }
}

pub fn Model.take_step(edit self, step: Step) -> Act {
  act = @act(step)
  @flow()
  act
}

// The number of the conversation that's going on.
pub fn Model.current(self) -> Int { @earlier.size + 1 }

fn Model.conversation(self, number: Int) -> read Talk { @earlier.get(number - 1) else @talk }

// All that a program has been given in a conversation, with the line endings.
pub fn Model.stream(self, number: Int, side: Side) -> Text {
  talk = @conversation(number)
  var stream = ""
  for index, note in talk.seen.of(side) {
    stream.add(talk.line_seen(side, index) + if note.has_crlf { "\r\n" } else { "\n" })
  }

  stream
}

fn crossing_remarks(note: Note, here: Int, there: Int) -> List<Text> {
  var remarks = List<Text>()
  if note.is_edited { remarks.push("edited") }
  if here != there { remarks.push("their {there}") }
  remarks
}

fn Talk.remarks_on_sent(self, note: Note) -> List<Text> {
  arrived = @seen.of(opposite(note.from))
  if place_of(note.name, arrived) is some(there) {
    return crossing_remarks(arrived[there - 1], @number_of(note), there)
  }

  if @answers_insert(note) { return ["to the instructor"] }
  if place_of(note.name, @queue) is none { ["dropped"] } else { ["not delivered"] }
}

fn Talk.remarks_on_got(self, note: Note, here: Int) -> List<Text> {
  there = place_of(note.name, @sent_by(note.from)) else return ["inserted"]
  crossing_remarks(note, here, there)
}

fn labeled(verb: Str, remarks: [Text], line: Str) -> Text {
  label = if remarks.is_empty() { "{verb}" } else { "{verb} ({remarks.join(", ")})" }
  "{label.pad_end(25)} {line}"
}

fn Talk.row_text(self, side: Side, row: Row) -> Text {
  match row {
    :sent(note) => labeled("sent", @remarks_on_sent(note), @line_sent(note))
    :got(index, is_missed) => labeled(
      if is_missed { "missed" } else { "got" },
      @remarks_on_got(@seen.of(side)[index], index + 1),
      @line_seen(side, index),
    )
    :refused(line) => labeled("refused", [], line)
    :hung_up => "hung up"
    :cut_off => "was disconnected"
  }
}

pub fn Model.report(self, room: Str, number: Int) -> Text {
  talk = @conversation(number)
  var report = ""
  for side in Side.all {
    report.add("== {room}, conversation {number}: the {side}'s version\n")
    for row in talk.rows.of(side) { report.add("{talk.row_text(side, row)}\n") }
  }

  report + "== end of report\n"
}

pub fn Model.is_closed(self, number: Int, side: Side) -> Bool {
  number < @current() or @talk.told_of_hang_up.has(side)
}

pub fn Model.is_paused(self) -> Bool { @talk.is_paused }

// The held message's sender, its number and the breakpoint that it met.
pub fn Model.held(self) -> (Side, Int, Int?)? {
  if not @talk.has_held() { return none }
  note = @talk.queue[0]
  (note.from, @talk.number_of(note), @talk.stopped_by)
}

// Generated lists are short and have few messages, so references seldom get far apart in them, and
// conditions are seldom met. These steps make a long, talkative lesson.
pub fn lesson(seed: u64, size: Int) -> List<Step> {
  var rng = random.new(seed)
  partings_per_100 = one_of(edit rng, [0, 2, 10])
  var steps: List<Step> = [:dial(:client), :dial(:server)]
  while steps.size < size {
    steps.push(
      if rng.below(100) < partings_per_100 {
        random_parting(edit rng)
      } else {
        random_step(edit rng)
      }
    )
  }

  steps
}

fn one_of<T: Copy>(edit rng: Rng, choices: [T]) -> T { choices[rng.below(choices.size)] }

fn random_content(edit rng: Rng) -> Content {
  Content {
    kind: one_of(edit rng, Kind.all),
    fields: List.filled_by(
      rng.below(3),
      _ => (one_of(edit rng, Name.all), one_of(edit rng, Value.all)),
    ),
  }
}

fn random_shape(edit rng: Rng) -> Shape {
  Shape {
    from: one_of<Side?>(edit rng, [none, :client, :server]),
    kind: one_of<Kind?>(edit rng, [none, none, :pay, :ok]),
    checks: List.filled_by(rng.below(2), _ => Check {
      name: one_of<Name?>(edit rng, [none, :a, :ab]),
      comparison: one_of(edit rng, Comparison.all),
      value: one_of(edit rng, Value.all),
    }),
  }
}

fn random_rule(edit rng: Rng) -> Rule {
  Rule {
    shape: random_shape(edit rng),
    clauses: List.filled_by(
      rng.below(3),
      _ => (one_of(edit rng, Link.all), random_shape(edit rng)),
    ),
  }
}

fn random_parting(edit rng: Rng) -> Step {
  side = one_of(edit rng, Side.all)
  one_of<Step>(edit rng, [:hang_up(side), :hang_up(side), :cut_off(side), :time_out, :end])
}

fn random_step(edit rng: Rng) -> Step {
  (side, name) = (one_of(edit rng, Side.all), one_of(edit rng, Name.all))
  content = random_content(edit rng)
  answers: u8? = if rng.below(3) == 0 { none } else { u8(rng.below(5)) }
  match rng.below(100) {
    0..=39 => :send(side, content, answers, rng.below(4) == 0)
    40..=46 => :insert(side, content, answers)
    47..=52 => :add_breakpoint(random_rule(edit rng))
    53..=55 => :clear(u8(rng.below(3)))
    56..=64 => one_of<Step>(edit rng, [
      :rewrite(content),
      :set(name, one_of(edit rng, Value.all)),
      :unset(name),
    ])
    65 => :leave
    66 => :hand_over
    67..=69 => :garble(side, one_of(edit rng, Flaw.all))
    70..=77 => :dial(side)
    else => one_of<Step>(edit rng, [:pause, :step, :drop, :resume, :resume, :resume])
  }
}
