// The rooms, which all connections share. A room exists for as long as somebody is in it, or it
// has a report to be printed.
import shared_state { Queue, SharedState, Table, Visitor }
import tasks
import ./room { Room, RoomName }

pub shared port Rooms = SharedState<State>

pub type State {
  rooms: Table<RoomName, Room> = Table(),
  unprinted: Queue<(RoomName, Int)> = Queue(),  // conversations, in the order that they ended
}

fn State.visit_tables(edit self, edit visitor: Visitor) {
  @rooms.visit_with_rows(edit visitor, Room.visit_tables)
  @unprinted.visit(edit visitor)
}

pub fn new() -> SharedState<State> { shared_state.new(State {}, State.visit_tables) }

const room_changed = tasks.Notify.new()

// What to wait on for a change to this room.
pub fn changes_to(name: RoomName) -> tasks.Notify { room_changed.derive_from_text(name) }

const seating_changed = tasks.Notify.new()

// What to wait on for a program's hang-up or a conversation's end, without waking at each message.
pub fn changes_to_seating(name: RoomName) -> tasks.Notify { seating_changed.derive_from_text(name) }

const report_due = tasks.Notify.new()

// If `change` fails, the room stays as it was.
pub fn change<R: Owned, E>(name: RoomName, apply: pure fn(edit Room) -> R fails E) -> R fails E {
  shared_state.change(Rooms, (state, tx) => {
    if not state.rooms.has(name) { state.rooms.put(name, Room()) }
    edit room = state.rooms.at_to_edit(name)
    (number, seats) = (room.current, room.session(room.current).seats)
    answer = apply(edit room)
    if room.current != number or room.session(number).seats != seats {
      tx.wake_all(changes_to_seating(name))
    }

    if room.current != number and room.unprinted.last() == number {
      state.unprinted.push_back((name, number))
      tx.wake_all(report_due)
    }

    if room.is_empty() { state.rooms.remove(name) }
    tx.wake_all(changes_to(name))
    answer
  })
}

// The caller has to be in the room, or be printing one of its reports.
pub fn read<R: Owned>(name: RoomName, look: pure fn(Room) -> R) -> R {
  shared_state.read(Rooms, state => look(state.rooms.at(name)))
}

// Waits for a conversation to print. A canceled task gets those that are left, and then none.
pub fn next_unprinted() -> (RoomName, Int)? {
  _ = report_due.wait_until(forever, () => first_unprinted() is not none)
  first_unprinted()
}

fn first_unprinted() -> (RoomName, Int)? {
  shared_state.read(Rooms, state => copy state.unprinted.first())
}

// Call this for each conversation that `next_unprinted` returns.
pub fn mark_printed() {
  shared_state.change(Rooms, (state, _) => {
    (name, _) = state.unprinted.pop_front() else panic("a report was due")
    state.rooms.at_to_edit(name).mark_printed()
    if state.rooms.at(name).is_empty() { state.rooms.remove(name) }
  })
}
