// The two programs in a conversation.

pub type Side = client | server

pub table other(side: Side) -> Side {
  :client => :server
  :server => :client
}

// One value for each side.
pub data Both<T> { client: T, server: T }

pub fn Both.of(self, side: Side) -> edit T {
  match side {
    :client => @client
    :server => @server
  }
}
