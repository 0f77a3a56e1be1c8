// For each of the numbers 1, 2, 3 and so on, the serial of the first copy that had it. The two are
// equal until something is sent twice, so an ordinary conversation stores nothing here.
import shared_state { Table, Visitor }

pub type FirstCopies { shifted: Table<Int, Int> = Table(), pub readonly count: Size = 0 }
  claim every number: Int {
    if @shifted.get(number) is not none { 1 <= number <= @count }
  }

pub fn FirstCopies.new() -> FirstCopies {
  claim result.count == 0

  FirstCopies {}
}

pub fn FirstCopies.get(self, number: Int) -> Int? {
  if 1 <= number <= @count { @shifted.get(number) else number } else { none }
}

pub fn FirstCopies.add(edit self, serial: Int) {
  claim @count == old @count + 1 and @get(@count) == serial
  claim every number: Int { number == @count or @get(number) == (old self).get(number) }

  @count += 1
  if serial != @count { @shifted.put(@count, serial) }
}

pub fn FirstCopies.visit(edit self, edit visitor: Visitor) {
  claim @count == old @count
  claim every number: Int { @get(number) == (old self).get(number) }

  @shifted.visit(edit visitor)
}
