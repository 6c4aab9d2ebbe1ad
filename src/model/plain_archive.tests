fn save_at(frame: Size) -> PlainSave {
  PlainSave { state: machine.power_on(), route: List.filled(frame, 0) }
}

fn Archive.frames(self) -> List<Int> { @saves.map(save => save.route.size) }

test "a full archive drops its oldest save, and the others keep their numbers" {
  var archive = Archive.new(2)
  for frame in [3, 4, 5] { archive.add(save_at(frame)) }
  expect archive.frames() == [4, 5] and archive.next_number() == 3
  expect archive.restore(0) is none and archive.restore(3) is none
  expect archive.restore(1) == save_at(4) and archive.restore(2) == save_at(5)
}

test "old saves are dropped by their frame" {
  var archive = Archive.new(9)
  for frame in [1, 2, 2, 3] { archive.add(save_at(frame)) }
  archive.drop_through(0)
  expect archive.frames() == [1, 2, 2, 3]
  archive.drop_through(2)
  expect archive.frames() == [3] and archive.restore(3) == save_at(3)
  archive.drop_through(3)
  expect archive.frames().is_empty() and archive.next_number() == 4
}
