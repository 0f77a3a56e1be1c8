// A first-in, first-out queue. It stands in for shared_state's Queue, which has no claims.
import shared_state { Table, Visitor }

pub type Fifo<T: Copy + Owned> {
  rows: Table<Int, T> = Table(),
  removed: Size = 0,
  pub readonly size: Size = 0,
  pub readonly items: ProofOnly<List<T>> = proof_only([]),  // what it holds, for claims
}
  claim @items.size == @size
  claim every index in 0..@size { identical(@rows.get(@removed + index), some(@items[index])) }

pub fn Fifo.new<T: Copy + Owned>() -> Fifo<T> {
  claim result.size == 0

  Fifo {}
}

pub fn Fifo.is_empty(self) -> Bool { @size == 0 }

// Finds the item that has `index` items ahead of it.
pub fn Fifo.get(self, index: Int) -> read T? {
  claim if 0 <= index < @size { identical(result, some(@items[index])) } else { result is none }

  if 0 <= index < @size { @rows.get(@removed + index) } else { none }
}

pub fn Fifo.first(self) -> read T? { @get(0) }

pub fn Fifo.push_back(edit self, take item: T) {
  claim identical(@items, old @items + [old item])

  @items = proof_only(@items + [item])
  @rows.put(@removed + @size, item)
  @size += 1
}

pub fn Fifo.remove_first(edit self) {
  require @size > 0
  claim identical(@items, (old @items)[1..])

  @items = proof_only(@items[1..])
  @rows.remove(@removed)
  @removed += 1
  @size -= 1
}

pub fn Fifo.visit(edit self, edit visitor: Visitor) {
  claim identical(@items, old @items)

  @rows.visit(edit visitor)
}
