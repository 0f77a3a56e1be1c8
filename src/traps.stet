// A *trap* is a breakpoint, which pauses the conversation, or a loss, which drops a message. A user
// never sees the word. Their conditions look at messages as their senders wrote them, so a dropped
// message still counts as an earlier one, and an inserted one doesn't.
import ./body { split_words }
import ./conversation { Conversation }
import ./fifo { Fifo }
import ./journal { Event }
import ./pattern { Pattern, parse_pattern }
import ./side { Side, other }

pub const max_traps = 100

// A message that's about to be passed on, and where its `sent` event is in the journal.
pub data Candidate { from: Side, serial: Int, position: Int }

// A search of earlier messages has used up its `budget`. Ask again, and it goes on from there.
pub data OutOfBudget {}

// Looks for the first message that matches. None does before the journal's position `searched`,
// so a long conversation is only searched once.
type Search { pattern: Pattern, searched: Int = 0 }

fn Search.finds_before(
  edit self,
  position: Int,
  conversation: Conversation,
  journal: Fifo<Event>,
  edit budget: Int,
) -> Bool fails OutOfBudget {
  proved require @is_sound(conversation, journal.items) and position <= journal.size
  claim @is_sound(conversation, journal.items) and identical(@pattern, old @pattern)
  claim if succeeds {
    result == was_sent(@pattern, conversation, journal.items, position)
  }

  while @searched < position {
    if budget <= 0 { fail OutOfBudget {} }
    if journal.get(@searched) is some(:sent(from, serial))
        and @pattern.matches(from, conversation.sent(from, serial)) {
      return true
    }

    @searched += 1
    budget -= 1
  }

  false
}

type Clause = answering(Pattern) | after(Search) | before(Search)

// One that's for repeats is met by nothing else, and no other is met by a repeat.
pub type Condition { written: Text, pattern: Pattern, clauses: List<Clause>, is_for_repeats: Bool }

pub type BadTrap = bad_clause | too_many | no_such_number

BadTrap is Shown {
  fn text(self) -> Text {
    match self {
      :bad_clause =>
        "what follows a kind has to be a test, or answering, after, before or a final again"
      :too_many => "a room has at most {max_traps} breakpoints and losses"
      :no_such_number => "there's no such breakpoint or loss"
    }
  }
}

// Reads a pattern, then any number of `answering PATTERN`, `after PATTERN` and `before PATTERN`,
// and perhaps `again`.
pub fn parse_condition(written: Str) -> Condition {
  words = split_words(written)
  (pattern, size) = parse_pattern(words)
  var clauses = List<Clause>(), at = size
  while words[at..] is not [] | ["again"] {
    keyword = words[at]
    if keyword is not "answering" | "after" | "before" { fail BadTrap.bad_clause }
    (subject, subject_size) = parse_pattern(words[at + 1..])
    clauses.push(match keyword {
      "answering" => :answering(subject)
      "after" => :after(Search { pattern: subject })
      else => :before(Search { pattern: subject })
    })

    at += 1 + subject_size
  }

  Condition { written, pattern, clauses, is_for_repeats: at < words.size }
}

fn Clause.holds(
  edit self,
  candidate: Candidate,
  conversation: Conversation,
  journal: Fifo<Event>,
  edit budget: Int,
) -> Bool fails OutOfBudget {
  proved require @is_sound(conversation, journal.items) and candidate.position <= journal.size
  claim @is_sound(conversation, journal.items) and @is_like(old self)
  claim if succeeds {
    result == (old self).is_true_of(candidate, conversation, journal.items)
  }

  Candidate { from, serial, position } = candidate
  match edit self {
    :answering(pattern) => conversation.answered(from, serial) is some(:relayed(original, _))
      and pattern.matches(other(from), conversation.sent(other(from), original))
    :after(search) => search.finds_before(position, conversation, journal, edit budget)
    :before(search) => not search.finds_before(position, conversation, journal, edit budget)
  }
}

fn Condition.is_met(
  edit self,
  candidate: Candidate,
  is_repeat: Bool,
  conversation: Conversation,
  journal: Fifo<Event>,
  edit budget: Int,
) -> Bool fails OutOfBudget {
  proved require @is_sound(conversation, journal.items) and candidate.position <= journal.size
  proved require is_repeat == conversation.spec_is_repeat(candidate.from, candidate.serial)
  claim @is_sound(conversation, journal.items) and @is_like(old self)
  claim if succeeds {
    result == (old self).is_true_of(candidate, conversation, journal.items)
  }

  if is_repeat != @is_for_repeats { return false }
  Candidate { from, serial, .. } = candidate
  if not @pattern.matches(from, conversation.sent(from, serial)) { return false }
  for edit clause in @clauses {
    if not clause.holds(candidate, conversation, journal, edit budget) { return false }
  }

  true
}

fn Condition.rewind(edit self) {
  claim @is_like(old self) and @is_fresh()

  for edit clause in @clauses {
    if edit clause is :after(search) | :before(search) { search.searched = 0 }
  }
}

// A breakpoint holds each message that meets its condition. A loss drops one, and is then used up.
pub type Role = breakpoint | loss

data Trap { number: Int, role: Role, condition: Condition }

// Breakpoints and losses are in one list, since they share their numbers, limit and lifetime.
pub type Traps { list: List<Trap> = [], added: Int = 0 }
  // They're in order of number, and no number is given out twice.
  claim every at, each in @list {
    each.number <= @added and every before in 0..at { @list[before].number < each.number }
  }

pub fn Traps.new() -> Traps { Traps {} }

// Returns the new trap's number.
pub fn Traps.add(edit self, role: Role, take condition: Condition) -> Int fails BadTrap {
  claim succeeds == (old @list.size < max_traps)
  claim if succeeds {
    @list.size == old @list.size + 1
      and identical(@list[..old @list.size], old @list)
      and @list[old @list.size].number == result
      and result > old @added
      and @list[old @list.size].role == role
      and @list[old @list.size].condition.is_like(old condition)
      and @list[old @list.size].condition.is_fresh()
  } else {
    identical(self, old self)
  }

  if @list.size >= max_traps { fail :too_many }
  condition.rewind()
  @added += 1
  @list.push(Trap { number: @added, role, condition })
  @added
}

pub fn Traps.remove(edit self, number: Int) fails BadTrap {
  claim if old @list.find_where(each => each.number == number) is some(at) {
    succeeds and identical(@list, (old @list).without(at))
  } else {
    fails and identical(self, old self)
  }

  claim not @has(number) and @added == old @added
  claim if (old self).has_loss(number) {
    @loss_count() == old @loss_count() - 1 and @is_like_but_for_losses(old self)
  }

  _ = @list.remove(@list.find_where(each => each.number == number) else fail :no_such_number)
}

pub fn Traps.lines(self) -> List<Text> {
  @list.map(each => "{each.role} {each.number}: {each.condition.written}")
}

// Returns the number of the first breakpoint, or the first loss, that the candidate meets.
pub fn Traps.first_met(
  edit self,
  role: Role,
  candidate: Candidate,
  conversation: Conversation,
  journal: Fifo<Event>,
  edit budget: Int,
) -> Int? fails OutOfBudget {
  proved require @is_sound(conversation, journal.items) and candidate.position <= journal.size
  claim @is_sound(conversation, journal.items) and @is_like(old self)
  claim if succeeds {
    (result is not none) == (old self).is_met(role, candidate, conversation, journal.items)
  }

  claim if succeeds and result is some(number) {
    @is_first_met(number, role, candidate, conversation, journal.items)
  }

  claim if succeeds and result is none { not @is_met(role, candidate, conversation, journal.items) }

  claim @loss_count() == old @loss_count() and @is_like_but_for_losses(old self)

  claim if old @is_empty() { succeeds }

  if not @list.any(each => each.role == role) { return none }
  is_repeat = conversation.is_repeat(candidate.from, candidate.serial)
  for at in 0..@list.size {
    edit each = @list[at]
    if each.role == role
        and each.condition.is_met(candidate, is_repeat, conversation, journal, edit budget) {
      return each.number
    }
  }

  none
}

// The same traps, for a conversation that has no history yet.
pub fn Traps.rewound(take self) -> Traps {
  claim result.is_like(old self) and every each in result.list { each.condition.is_fresh() }

  for edit each in @list { each.condition.rewind() }
  self
}

// The rest defines the terms of the claims above.

spec fn fits(pattern: Pattern, conversation: Conversation, from: Side, serial: Int) -> Bool {
  conversation.spec_sent(from, serial) is some(message)
    and if pattern.matches(from, message) returns is_match { is_match }
}

// One of the journal's first `count` events is a message that matches.
spec fn was_sent(
  pattern: Pattern,
  conversation: Conversation,
  events: [Event],
  count: Int,
) -> Bool {
  any at in 0..count {
    events.get(at) is some(:sent(from, serial)) and fits(pattern, conversation, from, serial)
  }
}

spec fn Search.is_sound(self, conversation: Conversation, events: [Event]) -> Bool {
  0 <= @searched <= events.size and not was_sent(@pattern, conversation, events, @searched)
}

// What a clause means, as README.md and NOTES.md give it.
spec fn Clause.is_true_of(
  self,
  next: Candidate,
  conversation: Conversation,
  events: [Event],
) -> Bool {
  match self {
    :answering(pattern) => {
      conversation.spec_answered(next.from, next.serial) is some(:relayed(original, _))
        and fits(pattern, conversation, other(next.from), original)
    }
    :after(search) => was_sent(search.pattern, conversation, events, next.position)
    :before(search) => not was_sent(search.pattern, conversation, events, next.position)
  }
}

spec fn Clause.is_sound(self, conversation: Conversation, events: [Event]) -> Bool {
  if self is :after(search) | :before(search) { search.is_sound(conversation, events) }
}

// They differ at most in how far they have searched.
spec fn Clause.is_like(self, was: Clause) -> Bool {
  match self {
    :answering(pattern) => was is :answering(before) and identical(pattern, before)
    :after(search) => was is :after(before) and identical(search.pattern, before.pattern)
    :before(search) => was is :before(before) and identical(search.pattern, before.pattern)
  }
}

spec fn Condition.is_true_of(
  self,
  next: Candidate,
  conversation: Conversation,
  events: [Event],
) -> Bool {
  @is_for_repeats == conversation.spec_is_repeat(next.from, next.serial)
    and fits(@pattern, conversation, next.from, next.serial)
    and every clause in @clauses { clause.is_true_of(next, conversation, events) }
}

spec fn Condition.is_sound(self, conversation: Conversation, events: [Event]) -> Bool {
  every clause in @clauses { clause.is_sound(conversation, events) }
}

spec fn Condition.is_like(self, was: Condition) -> Bool {
  identical(@pattern, was.pattern)
    and @is_for_repeats == was.is_for_repeats
    and @clauses.size == was.clauses.size
    and every at in 0..@clauses.size { @clauses[at].is_like(was.clauses[at]) }
}

spec fn Condition.is_fresh(self) -> Bool {
  every clause in @clauses {
    if clause is :after(search) | :before(search) { search.searched == 0 }
  }
}

pub spec fn Traps.is_empty(self) -> Bool { @list.is_empty() }

// No search has gone past a message that it should have found.
pub spec fn Traps.is_sound(self, conversation: Conversation, events: [Event]) -> Bool {
  every each in @list { each.condition.is_sound(conversation, events) }
}

spec fn Trap.is_like(self, was: Trap) -> Bool {
  @number == was.number and @role == was.role and @condition.is_like(was.condition)
}

// They're the same traps, though they may have searched further.
pub spec fn Traps.is_like(self, was: Traps) -> Bool {
  @list.size == was.list.size and every at in 0..@list.size { @list[at].is_like(was.list[at]) }
}

// They're the same too, except that some losses may have gone.
pub spec fn Traps.is_like_but_for_losses(self, was: Traps) -> Bool {
  (every each in @list {
    any before in was.list { each.is_like(before) }
  }) and every before in was.list { before.role == :loss or @has(before.number) }
}

pub proof fn stays_alike(first: Traps, second: Traps, third: Traps) {
  require second.is_like_but_for_losses(first) and third.is_like_but_for_losses(second)
  claim third.is_like_but_for_losses(first)
}

pub spec fn Traps.has(self, number: Int) -> Bool {
  any each in @list { each.number == number }
}

pub spec fn Traps.has_loss(self, number: Int) -> Bool {
  any each in @list { each.number == number and each.role == :loss }
}

pub spec fn Traps.loss_count(self) -> Int { @list.count(each => each.role == :loss) }

pub spec fn Traps.is_met(
  self,
  role: Role,
  next: Candidate,
  conversation: Conversation,
  events: [Event],
) -> Bool {
  any each in @list {
    each.role == role and each.condition.is_true_of(next, conversation, events)
  }
}

// Of those with this role that the message meets, this is the lowest number.
pub spec fn Traps.is_first_met(
  self,
  number: Int,
  role: Role,
  next: Candidate,
  conversation: Conversation,
  events: [Event],
) -> Bool {
  (any each in @list { each.number == number and each.role == role }) and every each in @list {
    if each.role == role and each.number <= number {
      each.condition.is_true_of(next, conversation, events) == (each.number == number)
    }
  }
}
