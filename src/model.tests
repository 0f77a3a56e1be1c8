// A plain model of a room, written from SPEC.md and NOTES.md. It has no numbers at all. Each
// message has a name, and a program's number for it is just its place among those that the program
// has seen.
import random { Rng }
import ./pattern_model { Check, Comparison, Content, Kind, Name, Shape, Value }
import ./side { Both, Side }

pub type Link = answering | after | before

pub data Rule { shape: Shape, clauses: List<(Link, Shape)>, is_again: Bool = false }

pub type Flaw = repeated | skipping | unknown_reference | hidden_reference | no_kind | no_number

// `answers` picks one of the messages that can be answered, counting back from the latest, and
// `which` picks one to resend or repeat in the same way.
pub type Step =
  | send(from: Side, content: Content, answers: u8?, has_crlf: Bool)
  | resend(from: Side, which: u8)
  | garble(from: Side, flaw: Flaw)
  | dial(Side)
  | hang_up(Side)
  | cut_off(Side)
  | time_out
  | end
  | insert(to: Side, content: Content, answers: u8?)
  | repeat(to: Side, which: u8)
  | pause
  | step
  | resume
  | drop
  | rewrite(Content)
  | set(Name, Value)
  | unset(Name)
  | add_breakpoint(Rule)
  | add_loss(Rule)
  | clear(u8)
  | leave      // She leaves, and comes back.
  | hand_over  // Another takes over, and then she leaves.

pub type Outcome = queued | queued_again | shown_to_her | refused

// What to do to the real relay for a step, and whether the relay should accept it.
pub type Act =
  | say(from: Side, line: Text, has_crlf: Bool, outcome: Outcome)
  | order(line: Text, is_accepted: Bool)
  | dial(side: Side, is_accepted: Bool)
  | hang_up(Side)
  | cut_off(Side)
  | time_out
  | nothing  // The program can't take that step now.
  | leave
  | hand_over

data Note {
  from: Side,
  name: Int,
  time: Int,  // when this copy was sent. A message is named for the time of its first copy.
  content: Content,
  answers: Int?,
  has_crlf: Bool = false,
  is_edited: Bool = false,
}

type Seat = empty | talking | hung_up | gone

// Why a program was given a line.
type Cause = new | resend | her_repeat

// A line of a program's version of events.
type Row =
  | sent(Note)
  | got(index: Int, cause: Cause, is_missed: Bool)
  | refused(Text)
  | hung_up
  | cut_off

// What each conversation begins afresh.
type Talk {
  seats: Both<Seat> = Both { client: :empty, server: :empty },
  told_of_hang_up: Set<Side> = Set(),
  sent: List<Note> = [],  // from both sides, as they were written, and each just once
  seen: Both<List<Note>> = Both { client: [], server: [] },  // each just once
  queue: List<Note> = [],
  dropped: Set<Int> = Set(),  // the times of the copies that she dropped or lost
  told_of_losses: List<Text> = [],
  rows: Both<List<Row>> = Both { client: [], server: [] },
  is_paused: Bool = false,
  stopped_by: Int? = none,  // the breakpoint at which the first of the queue was held
}

pub type Model {
  talk: Talk = Talk {},
  earlier: List<Talk> = [],
  rules: List<(Int, Rule)> = [],
  losses: List<(Int, Rule)> = [],
  rule_count: Int = 0,
  name_count: Int = 0,
}

pub fn Model.new() -> Model { Model {} }

fn opposite(side: Side) -> Side {
  if side == :client { :server } else { :client }
}

fn pick(choice: u8?, count: Int) -> Int? {
  if count == 0 { none } else { count - Int(try choice) % count }
}

fn reference(number: Int?) -> Text {
  if number is some(n) { "re={n} " } else { "" }
}

fn Rule.text(self) -> Text {
  clauses = @clauses.map(((link, shape)) => " {link} {shape.text()}").join("")
  @shape.text() + clauses + if @is_again { " again" } else { "" }
}

fn Talk.sent_by(self, side: Side) -> List<Note> { @sent.filter(note => note.from == side) }

// Returns none for a message that isn't among these.
fn place_of(name: Int?, notes: [Note]) -> Int? {
  1 + try notes.find_where(note => note.name == name)
}

fn Talk.number_of(self, note: Note) -> Int {
  place_of(note.name, @sent_by(note.from)) else panic("it was never sent")
}

fn Talk.answers_insert(self, note: Note) -> Bool {
  note.answers is not none and place_of(note.answers, @sent) is none
}

fn Talk.fits(self, shape: Shape, note: Note) -> Bool {
  shape.fits(note.from, @number_of(note), note.content)
}

// The number by which its receiver knows a message, if it has been given it.
fn Talk.known_as(self, note: Note) -> Int? { place_of(note.name, @seen.of(opposite(note.from))) }

fn Talk.meets(self, rule: Rule, note: Note) -> Bool {
  if rule.is_again != (@known_as(note) is not none) { return false }
  @fits(rule.shape, note) and rule.clauses.all(((link, shape)) => match link {
    :answering => @sent.any(each => each.name == note.answers and @fits(shape, each))
    :after => @sent.any(each => each.time < note.time and @fits(shape, each))
    :before => not @sent.any(each => each.time < note.time and @fits(shape, each))
  })
}

fn Talk.is_here(self, side: Side) -> Bool { @seats.of(side) is :talking | :hung_up }

fn Talk.has_left(self, side: Side) -> Bool { @seats.of(side) is :hung_up | :gone }

fn Talk.has_both(self) -> Bool { @seats.client != :empty and @seats.server != :empty }

fn Talk.has_held(self) -> Bool { @has_both() and @is_paused and not @queue.is_empty() }

fn Talk.remove_first(edit self) -> Note {
  @stopped_by = none
  @queue.remove(0)
}

fn Talk.show(edit self, to: Side, number: Int, cause: Cause) {
  @rows.of(to).push(:got(number - 1, cause, @seats.of(to) == :gone))
}

fn Talk.give(edit self, note: Note) {
  to = opposite(note.from)
  if @known_as(note) is some(number) { return @show(to, number, :resend) }
  @seen.of(to).push(note)
  @show(to, @seen.of(to).size, :new)
}

fn Model.pass_first(edit self) {
  note = @talk.remove_first()
  written = @talk.sent.first_where(each => each.name == note.name) else panic("it was never sent")
  met = @losses.filter(((_, rule)) => @talk.meets(rule, Note { ..written, time: note.time }))
  lowest = met.map(each => each.0).min() else return @talk.give(note)
  @losses.retain(each => each.0 != lowest)
  @talk.told_of_losses.push("lost from {note.from} by loss {lowest}: {@talk.line_sent(written)}")
  @talk.dropped.add(note.time)
}

fn Model.resume(edit self) {
  if @talk.has_held() and (@talk.stopped_by is not none or @talk.queue[0].is_edited) {
    @pass_first()
  }

  @talk.is_paused = false
}

// Returns false if nothing is held, or a repeat is.
fn Talk.edit_held(edit self, change: fn(edit Content)) -> Bool {
  if not @has_held() or @known_as(@queue[0]) is not none { return false }
  change(edit @queue[0].content)
  @queue[0].is_edited = true
  true
}

// Whether this kind is the number that the held message was shown with, and not its sender's kind.
fn Talk.mistakes_number(self, kind: Kind) -> Bool {
  @has_held() and @sent.any(note => {
    note.name == @queue[0].name
      and kind.written == "{@number_of(note)}"
      and kind != note.content.kind
  })
}

fn Model.end(edit self) { @earlier.push(replace(edit @talk, Talk {})) }

fn Model.flow(edit self) {
  if Side.all.any(side => @talk.has_left(side)) and not Side.all.any(side => @talk.is_here(side)) {
    @end()
  }

  if not @talk.has_both() { return }
  while not @talk.is_paused and not @talk.queue.is_empty() {
    if @rules.first_where(((_, rule)) => @talk.meets(rule, @talk.queue[0])) is some((number, _)) {
      @talk.stopped_by = number
      @talk.is_paused = true
    } else {
      @pass_first()
    }
  }

  if @talk.is_paused { return }
  for side in Side.all {
    if @talk.has_left(side) { @talk.told_of_hang_up.add(opposite(side)) }
  }

  if @talk.told_of_hang_up.size == 2 { @end() }
}

fn Model.next_name(edit self) -> Int {
  @name_count += 1
  @name_count
}

// The name follows the kind, so that it stays where it is when a field is set.
fn Note.body(self) -> Text {
  (text, at) = (@content.text(), @content.kind.written.size)
  "{text[..at]} name={@name}{text[at..]}"
}

fn Talk.line_sent(self, note: Note) -> Text {
  "{@number_of(note)} {reference(place_of(note.answers, @seen.of(note.from)))}{note.body()}"
}

fn Talk.line_seen(self, side: Side, index: Int) -> Text {
  note = @seen.of(side)[index]
  "{index + 1} {reference(place_of(note.answers, @sent_by(side)))}{note.body()}"
}

fn Model.send(edit self, from: Side, content: Content, choice: u8?, has_crlf: Bool) -> Act {
  if @talk.seats.of(from) != :talking { return :nothing }
  seen = @talk.seen.of(from)
  answers = pick(choice, seen.size).map(number => seen[number - 1].name)
  name = @next_name()
  note = Note { from, name, time: name, content, answers, has_crlf }
  @talk.sent.push(note)
  @talk.hear(note, :queued)
}

fn Model.resend(edit self, from: Side, choice: u8) -> Act {
  if @talk.seats.of(from) != :talking { return :nothing }
  own = @talk.sent_by(from)
  number = pick(choice, own.size) else return :nothing
  note = Note { ..own[number - 1], time: @next_name() }
  @talk.hear(note, :queued_again)
}

fn Talk.hear(edit self, note: Note, if_queued: Outcome) -> Act {
  @rows.of(note.from).push(:sent(note))
  if @answers_insert(note) {
    return :say(note.from, @line_sent(note), note.has_crlf, :shown_to_her)
  }

  @queue.push(note)
  :say(note.from, @line_sent(note), note.has_crlf, if_queued)
}

fn Model.garble(edit self, from: Side, flaw: Flaw) -> Act {
  if @talk.seats.of(from) != :talking { return :nothing }
  next = @talk.sent_by(from).size + 1
  line = match flaw {
    :repeated => "{next - 1} pay"
    :skipping => "{next + 1} pay"
    :unknown_reference => "{next} re={@talk.seen.of(from).size + 1} pay"
    :hidden_reference => "{next} pay re=1"
    :no_kind => "{next}"
    :no_number => "pay"
  }

  @talk.rows.of(from).push(:refused(line))
  :say(from, line, false, :refused)
}

fn Model.dial(edit self, side: Side) -> Act {
  if @talk.seats.of(side) == :talking { return :dial(side, false) }
  if @talk.has_left(side) {
    if @talk.is_paused { return :dial(side, false) }
    @end()
  }

  @talk.seats.of(side) = :talking
  :dial(side, true)
}

fn Model.insert(edit self, to: Side, content: Content, choice: u8?) -> Act {
  if not @talk.is_here(to) or @talk.told_of_hang_up.has(to) {
    return :order("insert {to} pay", false)
  }

  own = @talk.sent_by(to)
  number = pick(choice, own.size)
  answers = number.map(n => own[n - 1].name)
  name = @next_name()
  note = Note { from: opposite(to), name, time: name, content, answers }
  @talk.give(note)
  :order("insert {to} {reference(number)}{note.body()}", true)
}

// She sometimes names the number after the last.
fn Model.repeat(edit self, to: Side, choice: u8) -> Act {
  count = @talk.seen.of(to).size
  number = count + 1 - Int(choice) % (count + 1)
  is_accepted = number <= count and @talk.is_here(to) and not @talk.told_of_hang_up.has(to)
  if is_accepted { @talk.show(to, number, :her_repeat) }
  :order("repeat {to} {number}", is_accepted)
}

fn Model.add_rule(edit self, rule: Rule, is_loss: Bool) -> Act {
  is_valid = rule.shape.is_valid() and rule.clauses.all(((_, shape)) => shape.is_valid())
  is_accepted = is_valid and @rules.size + @losses.size < 100
  if is_accepted {
    @rule_count += 1
    if is_loss { @losses.push((@rule_count, rule)) } else { @rules.push((@rule_count, rule)) }
  }

  verb = if is_loss { "lose" } else { "break" }
  :order("{verb} {rule.text()}", is_accepted)
}

fn set_field(edit content: Content, name: Name, value: Value) {
  for edit field in content.fields {
    if field.0 == name { field.1 = value }
  }

  if not content.fields.has((name, value)) { content.fields.push((name, value)) }
}

fn Model.act(edit self, step: Step) -> Act {
  (has_held, was_paused) = (@talk.has_held(), @talk.is_paused)
  match step {
    :send(from, content, choice, has_crlf) => @send(from, content, choice, has_crlf)
    :resend(from, choice) => @resend(from, choice)
    :garble(from, flaw) => @garble(from, flaw)
    :dial(side) => @dial(side)
    :hang_up(side) => {
      if @talk.seats.of(side) != :talking { return :nothing }
      @talk.seats.of(side) = :hung_up
      @talk.rows.of(side).push(:hung_up)
      :hang_up(side)
    }
    :cut_off(side) => {
      if not @talk.is_here(side) { return :nothing }
      @talk.seats.of(side) = :gone
      @talk.rows.of(side).push(:cut_off)
      :cut_off(side)
    }
    :time_out => {
      if not Side.all.any(side => @talk.seats.of(side) == :hung_up) { return :nothing }
      if not was_paused { @end() }
      :time_out
    }
    :end => {
      @end()
      :order("end", true)
    }
    :insert(to, content, choice) => @insert(to, content, choice)
    :repeat(to, choice) => @repeat(to, choice)
    :pause => {
      @talk.is_paused = true
      :order("pause", not was_paused)
    }
    :resume => {
      @resume()
      :order("continue", was_paused)
    }
    :step => {
      if has_held { @pass_first() }
      :order("step", has_held)
    }
    :drop => {
      if has_held { @talk.dropped.add(@talk.remove_first().time) }
      :order("drop", has_held)
    }
    :rewrite(content) => {
      if @talk.mistakes_number(content.kind) { return :order("edit {content.text()}", false) }
      if not @talk.edit_held((edit held) => held = content) { return :order("edit ok", false) }
      :order("edit {@talk.queue[0].body()}", true)
    }
    :set(name, value) => {
      is_set = @talk.edit_held((edit held) => set_field(edit held, name, value))
      :order("set {name}={value.written}", is_set)
    }
    :unset(name) => {
      is_unset = has_held
        and @talk.queue[0].content.fields.any(field => field.0 == name)
        and @talk.edit_held((edit held) => held.fields.retain(field => field.0 != name))
      :order("unset {name}", is_unset)
    }
    :add_breakpoint(rule) => @add_rule(rule, is_loss: false)
    :add_loss(rule) => @add_rule(rule, is_loss: true)
    :clear(choice) => {
      number = pick(choice, @rule_count) else 1
      is_known = (@rules + @losses).any(each => each.0 == number)
      @rules.retain(each => each.0 != number)
      @losses.retain(each => each.0 != number)
      :order("clear {number}", is_known)
    }
    :leave => {
      @rules.clear()
      @losses.clear()
      @rule_count = 0
      @resume()
      :leave
    }
    :hand_over => :hand_over
  }
}

pub fn Model.take_step(edit self, step: Step) -> Act {
  act = @act(step)
  @flow()
  act
}

// The number of the conversation that's going on.
pub fn Model.current(self) -> Int { @earlier.size + 1 }

fn Model.conversation(self, number: Int) -> read Talk { @earlier.get(number - 1) else @talk }

// All that a program has been given in a conversation, with the line endings.
pub fn Model.stream(self, number: Int, side: Side) -> Text {
  talk = @conversation(number)
  var stream = ""
  for row in talk.rows.of(side) {
    :got(index, _, _) = row else continue
    ending = if talk.seen.of(side)[index].has_crlf { "\r\n" } else { "\n" }
    stream.add(talk.line_seen(side, index) + ending)
  }

  stream
}

fn crossing_remarks(note: Note, here: Int, there: Int) -> List<Text> {
  var remarks = List<Text>()
  if note.is_edited { remarks.push("edited") }
  if here != there { remarks.push("their {there}") }
  remarks
}

fn Talk.remarks_on_sent(self, note: Note) -> List<Text> {
  if @answers_insert(note) { return ["to the instructor"] }
  if @dropped.has(note.time) { return ["dropped"] }
  if @queue.any(each => each.time == note.time) { return ["not delivered"] }
  there = @known_as(note) else panic("it was passed on")
  crossing_remarks(@seen.of(opposite(note.from))[there - 1], @number_of(note), there)
}

fn Talk.remarks_on_got(self, note: Note, here: Int) -> List<Text> {
  there = place_of(note.name, @sent_by(note.from)) else return ["inserted"]
  crossing_remarks(note, here, there)
}

fn labeled(verb: Str, remarks: [Text], line: Str) -> Text {
  label = if remarks.is_empty() { "{verb}" } else { "{verb} ({remarks.join(", ")})" }
  "{label.pad_end(25)} {line}"
}

fn Talk.row_text(self, side: Side, row: Row) -> Text {
  match row {
    :sent(note) => labeled(
      if note.time == note.name { "sent" } else { "resent" },
      @remarks_on_sent(note),
      @line_sent(note),
    )
    :got(index, cause, is_missed) => {
      verb = if is_missed { "missed" } else { "got" }
      remarks = @remarks_on_got(@seen.of(side)[index], index + 1)
      match cause {
        :new => labeled(verb, remarks, @line_seen(side, index))
        :resend => labeled("{verb} again", remarks, @line_seen(side, index))
        :her_repeat => labeled("{verb} again", ["by the instructor"], @line_seen(side, index))
      }
    }
    :refused(line) => labeled("refused", [], line)
    :hung_up => "hung up"
    :cut_off => "was disconnected"
  }
}

pub fn Model.report(self, room: Str, number: Int) -> Text {
  talk = @conversation(number)
  var report = ""
  for side in Side.all {
    report.add("== {room}, conversation {number}: the {side}'s version\n")
    for row in talk.rows.of(side) { report.add("{talk.row_text(side, row)}\n") }
  }

  report + "== end of report\n"
}

pub fn Model.is_closed(self, number: Int, side: Side) -> Bool {
  number < @current() or @talk.told_of_hang_up.has(side)
}

// The live view's lines about the messages that a conversation has lost.
pub fn Model.told_of_losses(self, number: Int) -> List<Text> {
  @conversation(number).told_of_losses
}

// What `status` lists.
pub fn Model.listing(self) -> List<Text> {
  breakpoints = @rules.map(((number, rule)) => (number, "breakpoint {number}: {rule.text()}"))
  losses = @losses.map(((number, rule)) => (number, "loss {number}: {rule.text()}"))
  (breakpoints + losses).sorted_by(each => each.0).map(each => each.1)
}

pub fn Model.is_paused(self) -> Bool { @talk.is_paused }

// The line of `status` that says how many messages are waiting.
pub fn Model.flow_line(self) -> Text {
  state = if @talk.is_paused { "paused" } else { "running" }
  noun = if @talk.queue.size == 1 { "message" } else { "messages" }
  "{state}, with {@talk.queue.size} {noun} waiting"
}

// The held copy's sender, how many copies it had sent by then, and the breakpoint that it met.
pub fn Model.held(self) -> (Side, Int, Int?)? {
  if not @talk.has_held() { return none }
  note = @talk.queue[0]
  count = @talk.rows.of(note.from).count(row => row is :sent(each) and each.time <= note.time)
  (note.from, count, @talk.stopped_by)
}

pub fn Model.holds_repeat(self) -> Bool {
  @talk.has_held() and @talk.known_as(@talk.queue[0]) is not none
}

// Generated lists are short and have few messages, so references seldom get far apart in them, and
// conditions are seldom met. These steps make a long, talkative lesson.
pub fn lesson(seed: u64, size: Int) -> List<Step> {
  var rng = random.new(seed)
  partings_per_100 = one_of(edit rng, [0, 2, 10])
  var steps: List<Step> = [:dial(:client), :dial(:server)]
  while steps.size < size {
    steps.push(
      if rng.below(100) < partings_per_100 {
        random_parting(edit rng)
      } else {
        random_step(edit rng)
      }
    )
  }

  steps
}

fn one_of<T: Copy>(edit rng: Rng, choices: [T]) -> T { choices[rng.below(choices.size)] }

fn random_content(edit rng: Rng) -> Content {
  Content {
    kind: one_of<Kind>(edit rng, [:pay, :payment, :ok, one_of(edit rng, Kind.all)]),
    fields: List.filled_by(
      rng.below(3),
      _ => (one_of(edit rng, Name.all), one_of(edit rng, Value.all)),
    ),
  }
}

fn random_shape(edit rng: Rng) -> Shape {
  Shape {
    from: one_of<Side?>(edit rng, [none, :client, :server]),
    kind: one_of<Kind?>(edit rng, [none, none, none, :pay, :ok, one_of(edit rng, Kind.all)]),
    checks: List.filled_by(rng.below(2), _ => Check {
      name: one_of<Name?>(edit rng, [none, :a, :ab]),
      comparison: one_of(edit rng, Comparison.all),
      value: one_of(edit rng, Value.all),
    }),
  }
}

fn random_rule(edit rng: Rng) -> Rule {
  Rule {
    shape: random_shape(edit rng),
    clauses: List.filled_by(
      rng.below(3),
      _ => (one_of(edit rng, Link.all), random_shape(edit rng)),
    ),
    is_again: rng.below(4) == 0,
  }
}

fn random_parting(edit rng: Rng) -> Step {
  side = one_of(edit rng, Side.all)
  one_of<Step>(edit rng, [:hang_up(side), :hang_up(side), :cut_off(side), :time_out, :end])
}

fn random_step(edit rng: Rng) -> Step {
  (side, name) = (one_of(edit rng, Side.all), one_of(edit rng, Name.all))
  content = random_content(edit rng)
  answers: u8? = if rng.below(3) == 0 { none } else { u8(rng.below(5)) }
  match rng.below(133) {
    0..=39 => :send(side, content, answers, rng.below(4) == 0)
    40..=46 => :insert(side, content, answers)
    47..=52 => :add_breakpoint(random_rule(edit rng))
    53..=55 => :clear(u8(rng.below(3)))
    56..=64 => one_of<Step>(edit rng, [
      :rewrite(content),
      :set(name, one_of(edit rng, Value.all)),
      :unset(name),
    ])
    65 => :leave
    66 => :hand_over
    67..=69 => :garble(side, one_of(edit rng, Flaw.all))
    70..=77 => :dial(side)
    78..=99 => one_of<Step>(edit rng, [:pause, :step, :drop, :resume, :resume, :resume])
    100..=119 => :resend(side, u8(rng.below(5)))
    120..=124 => :repeat(side, u8(rng.below(5)))
    125..=132 => :add_loss(random_rule(edit rng))
    else => panic("the ranges cover every draw")
  }
}
