const input_count = 2

fn Fans.add_pair(edit self, parent: SaveNumber, first: u8, second: u8) {
  @add(Hold { parent, buttons: first % 64, frames: 2 }, input_count, at => [first, second][at])
}

// Returns the inputs in a save's last lane.
fn Fans.pair(self, number: SaveNumber) -> (u8, u8) {
  inputs = @inputs_of(number, input_count)
  (inputs[0][63], inputs[1][63])
}

test "a full archive drops its oldest save, and the others keep their numbers" {
  var fans = Fans.new(2, input_count)
  expect fans.pair(0) == (0, 0)
  fans.add_pair(0, 1, 2)
  fans.add_pair(0, 3, 4)
  expect fans.first_number == 1 and fans.next_number() == 3 and fans.largest_size() == 2
  expect fans.pair(1) == (1, 2) and fans.pair(2) == (3, 4)
}

test "playing a fan changes no other, and leaves nothing for the slot's next save" {
  var fans = Fans.new(9, input_count)
  fans.add_pair(0, 1, 2)
  var inputs = fans.inputs_of(0, input_count)
  inputs[1][63] = 7
  fans.update(0, input_count, inputs, Winners { lanes: 1, frames: 1 })
  expect fans.winners_of(0).lanes == 1 and fans.winners_of(1) == Winners {}
  expect fans.pair(0) == (0, 7) and fans.pair(1) == (1, 2)
  fans.drop_before(1)
  fans.add_pair(1, 3, 4)
  expect fans.size() == 2 and fans.largest_size() == 2 and fans.pair(2) == (3, 4)
  expect fans.winners_of(2) == Winners {}
}

test "a route goes back through saves that were dropped" {
  var fans = Fans.new(1, input_count)
  fans.add_pair(0, 5, 0)
  fans.add_pair(0, 6, 0)
  fans.add_pair(1, 7, 0)
  expect fans.route(Hold { parent: 3, buttons: 8, frames: 1 }) == [5, 5, 7, 7, 8]
}
