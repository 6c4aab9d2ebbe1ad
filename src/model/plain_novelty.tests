fn memory_with(changes: [(u8, u8)]) -> Memory {
  var memory: Memory = [0; memory_size]
  for (address, value) in changes { memory[address] = value }
  memory
}

test "a value is new once at each address" {
  var seen = Seen.new()
  expect seen.record(memory_with([])) == 256
  expect seen.record(memory_with([(0, 255), (255, 255)])) == 2
  expect seen.record(memory_with([(1, 255)])) == 1
  expect seen.record(memory_with([])) == 0
}

test "a new combination of old values isn't new" {
  var seen = Seen.new()
  _ = seen.record(memory_with([(1, 5)]))
  _ = seen.record(memory_with([(2, 6)]))
  expect seen.record(memory_with([(1, 5), (2, 6)])) == 0
}

test "it agrees with a plain set of addresses and values" (memories: List<List<(u8, u8)>>) {
  var seen = Seen.new(), model = Set<(Int, u8)>()
  for changes in memories {
    memory = memory_with(changes)
    size_before = model.size
    for address, value in memory { model.add((address, value)) }
    expect seen.record(memory) == model.size - size_before
  }
}
