import ./machine { Buttons }
import ./maze { Edition }
import ./samples { SmallCapacity, drawn_maze }

// test/plain.stet tries the large archives, which take the plain search too long for a test.
test "each edition's search finds what the plain one does" {
  level = maze.built_in(each(Edition.all))
  capacity = each(1, 3)
  expect explore(level, capacity) == plain_engine.explore(level, capacity)
}

test "so does the search of any other maze" (edition: Edition, seed: u32, capacity: SmallCapacity) {
  level = Level { layout: drawn_maze(seed, 6), edition }
  expect explore(level, capacity) == plain_engine.explore(level, capacity)
}

test "a replay is the same as the plain one" (
  edition: Edition,
  seed: u32,
  holds: List<(Buttons, u8)>,
) {
  var inputs: Route = []
  for (buttons, frames) in holds {
    // Most choices of buttons go nowhere, so each hold is followed by one in a single direction.
    inputs.grow_by(frames % 3, buttons)
    inputs.grow_by(frames % 20, (buttons & 48) | (u8(1) << (buttons % 4)))
  }

  for level in [maze.built_in(edition), Level { layout: drawn_maze(seed, 12), edition }] {
    expect replay(level, inputs) == plain_engine.replay(level, inputs)
  }
}

test "a route that's found wins on the plain console, and a replay stops there" {
  level = maze.built_in(each(Edition.all))
  best = explore(level, 16).best else panic("an archive of 16 is enough to win")
  ending = plain_engine.replay(level, best).ending
  expect ending.state.has_won and ending.frames == best.size
  expect replay(level, best + [1, 2]) == plain_engine.replay(level, best)
}
