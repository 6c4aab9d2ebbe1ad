// The search and the replay, built once for each edition of the maze with its circuit as a
// constant.
import ./archive { Capacity }
import ./drawing { Trail }
import ./fast_search
import ./lanes { Game }
import ./machine
import ./maze { Edition }
import ./route { Ending, Route }
import ./search { Findings }

const original: Game = game_of(:original)
const patched: Game = game_of(:patched)

fn game_of(edition: Edition) -> Game {
  Game.of(maze.cartridge(edition)) else panic("the maze's code has to have a circuit")
}

pub fn explore(edition: Edition, capacity: Capacity) -> Findings {
  tested claim same as plain_explore

  match edition {
    :original => explore_original(capacity)
    :patched => explore_patched(capacity)
  }
}

simd fn explore_original(capacity: Capacity) -> Findings { fast_search.explore(original, capacity) }

simd fn explore_patched(capacity: Capacity) -> Findings { fast_search.explore(patched, capacity) }

fn plain_explore(edition: Edition, capacity: Capacity) -> Findings {
  search.explore(maze.cartridge(edition), capacity)
}

pub data Replay { ending: Ending, trail: Trail }

// Plays a route from power-on. If the game is won, it stops at that frame.
pub simd fn replay(edition: Edition, inputs: Route) -> Replay {
  tested claim same as plain_replay

  match edition {
    :original => replay_on(original, inputs)
    :patched => replay_on(patched, inputs)
  }
}

inline fn replay_on(game: Game, inputs: Route) -> Replay {
  var state = machine.power_on(), trail = Trail.new(), frames = 0
  while frames < inputs.size and not state.has_won {
    game.circuit.run_frame(game.data, edit state, inputs[frames])
    trail.follow(state)
    frames += 1
  }

  Replay { ending: Ending { state, frames }, trail }
}

fn plain_replay(edition: Edition, inputs: Route) -> Replay {
  var trail = Trail.new()
  ending = route.replay(maze.cartridge(edition), inputs, state => trail.follow(state))
  Replay { ending, trail }
}
