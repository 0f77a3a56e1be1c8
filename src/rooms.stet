// The rooms, which all connections share. A room exists for as long as somebody is in it.
import shared_state { SharedState, Table, Visitor }
import ./side { Both, Side }

pub shared port Rooms = SharedState<State>

pub type RoomName = Text where is_room_name(it)

const max_name_size = 64
const name_bytes = ascii_set_where(c => c is 'a'..='z' | 'A'..='Z' | '0'..='9' | '-' | '_')

fn is_room_name(name: Str) -> Bool {
  1 <= name.size <= max_name_size and name.bytes.all(byte => name_bytes.has(byte))
}

type Room { is_taken: Both<Bool> = Both { client: false, server: false } }

pub type State { rooms: Table<RoomName, Room> = Table() }

fn State.visit_tables(edit self, edit visitor: Visitor) { @rooms.visit(edit visitor) }

pub fn new() -> SharedState<State> { shared_state.new(State {}, State.visit_tables) }

// Returns false if the room already has a program on that side.
pub fn join(name: RoomName, side: Side) -> Bool {
  shared_state.change(Rooms, (state, _) => {
    edit room = state.rooms.get_or_insert(name, Room {})
    not replace(edit room.is_taken.of(side), true)
  })
}

pub fn leave(name: RoomName, side: Side) {
  shared_state.change(Rooms, (state, _) => {
    edit room = state.rooms.at_to_edit(name)
    room.is_taken.of(side) = false
    if not room.is_taken.client and not room.is_taken.server { state.rooms.remove(name) }
  })
}
