// Each step pushes a number, or removes the first.
test "a Fifo agrees with a plain list" (steps: List<u8?>) {
  var fifo = Fifo<u8>(), model = List<u8>()
  for step in steps {
    if step is some(item) {
      fifo.push_back(item)
      model.push(item)
    } else if not model.is_empty() {
      fifo.remove_first()
      _ = model.remove(0)
    }

    expect fifo.size == model.size and fifo.rows.size() == model.size
    for index in -1..=model.size { expect fifo.get(index) == model.get(index) }
  }
}
