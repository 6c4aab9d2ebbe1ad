import ./machine { Buttons }

// test/plain.stet tries the large archives, which take the plain search too long for a test.
test "each edition's search finds what the plain one does" {
  edition = each(Edition.all)
  capacity = each(1, 3)
  expect explore(edition, capacity) == plain_explore(edition, capacity)
}

test "a replay is the same as the plain one" (edition: Edition, holds: List<(Buttons, u8)>) {
  var inputs: Route = []
  for (buttons, frames) in holds {
    // Most choices of buttons go nowhere, so each hold is followed by one in a single direction.
    inputs.grow_by(frames % 3, buttons)
    inputs.grow_by(frames % 20, (buttons & 48) | (u8(1) << (buttons % 4)))
  }

  expect replay(edition, inputs) == plain_replay(edition, inputs)
}

test "a route that's found wins on the plain console, and a replay stops there" {
  edition = each(Edition.all)
  best = explore(edition, 16).best else panic("an archive of 16 is enough to win")
  ending = plain_replay(edition, best).ending
  expect ending.state.has_won and ending.frames == best.size
  expect replay(edition, best + [1, 2]) == plain_replay(edition, best)
}
