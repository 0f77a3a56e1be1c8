// The rooms, which all connections share. A room exists for as long as somebody is in it, or it
// has a report to be printed.
import shared_state { KeyQueue, SharedState, Table, Tx, Visitor }
import tasks
import ./room { Notices, Room, RoomName }

pub shared port Rooms = SharedState<State>

pub type State {
  rooms: Table<RoomName, Room> = Table(),

  // The reports that are due, by room and session, in the order that their conversations ended.
  unprinted: KeyQueue<(RoomName, Int)> = KeyQueue(),
}

fn State.visit_tables(edit self, edit visitor: Visitor) {
  @rooms.visit_with_rows(edit visitor, Room.visit_tables)
  @unprinted.visit(edit visitor)
}

pub fn new() -> SharedState<State> { shared_state.new(State {}, State.visit_tables) }

const room_changed = tasks.Notify.new()

// What to wait on for a change to this room.
pub fn changes_to(name: RoomName) -> tasks.Notify { room_changed.derive_from_text(name) }

const seating_changed = tasks.Notify.new()

// What to wait on for a program's hang-up or a conversation's end, without waking at each message.
pub fn changes_to_seating(name: RoomName) -> tasks.Notify { seating_changed.derive_from_text(name) }

const report_due = tasks.Notify.new()

// A newcomer's first change to a room, which makes the room if there's none of that name.
pub fn enter<R: Owned>(name: RoomName, apply: pure fn(edit Room) -> R) -> R {
  shared_state.change(Rooms, (state, tx) => {
    if not state.rooms.has(name) { state.rooms.put(name, Room()) }
    state.change_room(name, edit tx, apply)
  })
}

// The caller has to be in the room. If `apply` fails, the room stays as it was.
pub fn change<R: Owned, E>(name: RoomName, apply: pure fn(edit Room) -> R fails E) -> R fails E {
  shared_state.change(Rooms, (state, tx) => state.change_room(name, edit tx, apply))
}

fn State.change_room<R, E>(
  edit self,
  name: RoomName,
  edit tx: Tx,
  apply: pure fn(edit Room) -> R fails E,
) -> R fails E {
  edit room = @rooms.at_to_edit(name)
  answer = apply(edit room)
  @act_on(room.take_notices(), name, edit tx)
  tx.wake_all(changes_to(name))
  answer
}

fn State.act_on(edit self, notices: Notices, name: RoomName, edit tx: Tx) {
  if notices.is_seating_changed { tx.wake_all(changes_to_seating(name)) }
  for number in notices.reports_due {
    @unprinted.push_back((name, number))
    tx.wake_all(report_due)
  }

  // This comes last, so that it keeps a session whose report has only just fallen due.
  if notices.is_release { @clear_out(name) }
}

// Forgets the sessions that nobody needs, and then the room itself if nothing is left.
fn State.clear_out(edit self, name: RoomName) {
  edit room = @rooms.at_to_edit(name)
  room.forget_old_sessions(number => @unprinted.has((name, number)))
  if room.is_empty() { @rooms.remove(name) }
}

// The caller has to be in the room, or be printing one of its reports.
pub fn read<R: Owned>(name: RoomName, look: pure fn(Room) -> R) -> R {
  shared_state.read(Rooms, state => look(state.rooms.at(name)))
}

// Unlike `read`, this may be asked by a caller that has left the room.
pub fn is_current(name: RoomName, number: Int) -> Bool {
  shared_state.read(Rooms, state => state.rooms.get(name)?.current == number)
}

// Waits for a conversation to print. A canceled task gets those that are left, and then none.
pub fn next_unprinted() -> (RoomName, Int)? {
  _ = report_due.wait_until(forever, () => first_unprinted() is not none)
  first_unprinted()
}

fn first_unprinted() -> (RoomName, Int)? {
  shared_state.read(Rooms, state => state.unprinted.first())
}

// Call this for each conversation that `next_unprinted` returns.
pub fn mark_printed() {
  shared_state.change(Rooms, (state, _) => {
    (name, _) = state.unprinted.pop_front() else panic("a report was due")
    state.clear_out(name)
  })
}
