// The conditions that pause a conversation. They look at messages as their senders wrote them, so
// a dropped message still counts as an earlier one, and an inserted one doesn't.
import shared_state { Queue }
import ./body { split_words }
import ./conversation { Conversation }
import ./journal { Event }
import ./pattern { Pattern, parse_pattern }
import ./side { Side, other }

pub const max_breakpoints = 100

// A message that's about to be passed on, and where its `sent` event is in the journal.
pub data Candidate { from: Side, number: Int, position: Int }

// A search of earlier messages has used up its `budget`. Ask again, and it goes on from there.
pub data OutOfBudget {}

// Looks for the first message that matches. None does before the journal's position `searched`,
// so a long conversation is only searched once.
type Search { pattern: Pattern, searched: Int = 0 }

fn Search.finds_before(
  edit self,
  position: Int,
  conversation: Conversation,
  journal: Queue<Event>,
  edit budget: Int,
) -> Bool fails OutOfBudget {
  while @searched < position {
    if budget <= 0 { fail OutOfBudget {} }
    if journal.get(@searched) is some(:sent(from, number))
        and @pattern.matches(from, conversation.sent(from, number)) {
      return true
    }

    @searched += 1
    budget -= 1
  }

  false
}

type Clause = answering(Pattern) | after(Search) | before(Search)

pub type Condition { written: Text, pattern: Pattern, clauses: List<Clause> }

pub type BadBreakpoint = bad_clause | too_many | no_such_number

BadBreakpoint is Shown {
  fn text(self) -> Text {
    match self {
      :bad_clause => "what follows a kind has to be a test, or answering, after or before"
      :too_many => "a room has at most {max_breakpoints} breakpoints"
      :no_such_number => "there's no such breakpoint"
    }
  }
}

// Reads a pattern, and then any number of `answering PATTERN`, `after PATTERN` and
// `before PATTERN`.
pub fn parse_condition(written: Str) -> Condition {
  words = split_words(written)
  (pattern, size) = parse_pattern(words)
  var clauses = List<Clause>(), at = size
  while at < words.size {
    keyword = words[at]
    if keyword is not "answering" | "after" | "before" { fail BadBreakpoint.bad_clause }
    (subject, subject_size) = parse_pattern(words[at + 1..])
    clauses.push(match keyword {
      "answering" => :answering(subject)
      "after" => :after(Search { pattern: subject })
      else => :before(Search { pattern: subject })
    })

    at += 1 + subject_size
  }

  Condition { written, pattern, clauses }
}

fn Condition.is_met(
  edit self,
  candidate: Candidate,
  conversation: Conversation,
  journal: Queue<Event>,
  edit budget: Int,
) -> Bool fails OutOfBudget {
  Candidate { from, number, position } = candidate
  if not @pattern.matches(from, conversation.sent(from, number)) { return false }
  for edit clause in @clauses {
    holds = match edit clause {
      :answering(pattern) => conversation.answered(from, number) is some(:relayed(original, _))
        and pattern.matches(other(from), conversation.sent(other(from), original))
      :after(search) => search.finds_before(position, conversation, journal, edit budget)
      :before(search) => not search.finds_before(position, conversation, journal, edit budget)
    }

    if not holds { return false }
  }

  true
}

data Breakpoint { number: Int, condition: Condition }

pub type Breakpoints { list: List<Breakpoint> = [], added: Int = 0 }

pub fn Breakpoints.new() -> Breakpoints { Breakpoints {} }

pub spec fn Breakpoints.is_empty(self) -> Bool { @list.is_empty() }

// Returns the new breakpoint's number.
pub fn Breakpoints.add(edit self, take condition: Condition) -> Int fails BadBreakpoint {
  if @list.size >= max_breakpoints { fail :too_many }
  @added += 1
  @list.push(Breakpoint { number: @added, condition })
  @added
}

pub fn Breakpoints.remove(edit self, number: Int) fails BadBreakpoint {
  _ = @list.remove(@list.find_where(each => each.number == number) else fail :no_such_number)
}

pub fn Breakpoints.lines(self) -> List<Text> {
  @list.map(each => "breakpoint {each.number}: {each.condition.written}")
}

// Returns the number of the first breakpoint that the candidate meets.
pub fn Breakpoints.first_met(
  edit self,
  candidate: Candidate,
  conversation: Conversation,
  journal: Queue<Event>,
  edit budget: Int,
) -> Int? fails OutOfBudget {
  claim if old @is_empty() { succeeds and result is none and @is_empty() }

  for edit each in @list {
    if each.condition.is_met(candidate, conversation, journal, edit budget) { return each.number }
  }

  none
}

// The same breakpoints, for a conversation that has no history yet.
pub fn Breakpoints.rewound(take self) -> Breakpoints {
  for edit each in @list {
    for edit clause in each.condition.clauses {
      if edit clause is :after(search) | :before(search) { search.searched = 0 }
    }
  }

  self
}
