// A list that only grows, whose items are numbered from 1. It's built on a Table, whose claims say
// what a change leaves alone, where a Queue's don't.
import shared_state { Table, Visitor }

pub type Numbered<T: Copy + Owned> { rows: Table<Int, T> = Table(), pub readonly count: Size = 0 }
  claim every number: Int { (@rows.get(number) is not none) == (1 <= number <= @count) }

pub fn Numbered.new<T: Copy + Owned>() -> Numbered<T> {
  claim result.count == 0

  Numbered {}
}

pub fn Numbered.get(self, number: Int) -> read T? { @rows.get(number) }

pub fn Numbered.add(edit self, take item: T) {
  claim @count == old @count + 1
  claim identical(@get(@count), some(old item))
  claim every number: Int {
    number == @count or identical(@get(number), (old self).get(number))
  }

  @count += 1
  @rows.put(@count, item)
}

pub fn Numbered.visit(edit self, edit visitor: Visitor) {
  claim @count == old @count
  claim every number: Int { identical(@get(number), (old self).get(number)) }

  @rows.visit(edit visitor)
}
