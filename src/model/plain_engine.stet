// A model that the command never runs: the plain search and replay of a level, which the claims and
// tests of src/engine.stet compare its own with.
import /src/drawing { Trail }
import /src/engine { Replay }
import /src/maze { Level }
import /src/route { Route }
import /src/terms { Capacity, Findings }
import ./plain_replay
import ./plain_search

pub fn explore(level: Level, capacity: Capacity) -> Findings {
  plain_search.explore(maze.cartridge(level), capacity)
}

pub fn replay(level: Level, inputs: Route) -> Replay {
  var trail = Trail.new(level.layout)
  ending = plain_replay.play(maze.cartridge(level), inputs, state => trail.follow(state))
  Replay { ending, trail }
}
