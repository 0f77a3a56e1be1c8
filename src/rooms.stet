// The rooms, which all connections share. A room exists for as long as somebody is in it.
import shared_state { SharedState, Table, Visitor }
import tasks
import ./room { Room, RoomName }

pub shared port Rooms = SharedState<State>

pub type State { rooms: Table<RoomName, Room> = Table() }

fn State.visit_tables(edit self, edit visitor: Visitor) {
  @rooms.visit_with_rows(edit visitor, Room.visit_tables)
}

pub fn new() -> SharedState<State> { shared_state.new(State {}, State.visit_tables) }

const room_changed = tasks.Notify.new()

// What to wait on for a change to this room.
pub fn changes_to(name: RoomName) -> tasks.Notify { room_changed.derive_from_text(name) }

const seating_changed = tasks.Notify.new()

// What to wait on for a program's hang-up or a conversation's end, without waking at each message.
pub fn changes_to_seating(name: RoomName) -> tasks.Notify { seating_changed.derive_from_text(name) }

// If `change` fails, the room stays as it was.
pub fn change<R: Owned, E>(name: RoomName, apply: pure fn(edit Room) -> R fails E) -> R fails E {
  shared_state.change(Rooms, (state, tx) => {
    if not state.rooms.has(name) { state.rooms.put(name, Room()) }
    edit room = state.rooms.at_to_edit(name)
    (number, seats) = (room.current, room.session(room.current).seats)
    answer = apply(edit room)
    if room.current != number or room.session(number).seats != seats {
      tx.wake_all(changes_to_seating(name))
    }

    if room.is_empty() { state.rooms.remove(name) }
    tx.wake_all(changes_to(name))
    answer
  })
}

// The caller has to be in the room.
pub fn read<R: Owned>(name: RoomName, look: pure fn(Room) -> R) -> R {
  shared_state.read(Rooms, state => look(state.rooms.at(name)))
}
