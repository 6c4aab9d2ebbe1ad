// The search and the replay, built once for each edition of the maze with its circuit as a
// constant.
import ./archive { Capacity }
import ./drawing { Trail }
import ./fast_search
import ./lanes { Game }
import ./machine
import ./maze { Edition }
import ./route { Ending, Route, played, wins_exactly }
import ./rules { History }
import ./search { Findings }

const original: Game = game_of(:original)
const patched: Game = game_of(:patched)

fn game_of(edition: Edition) -> Game {
  claim identical(result.cartridge, maze.cartridge(edition))

  Game.of(maze.cartridge(edition)) else panic("the maze's code has to have a circuit")
}

pub fn explore(edition: Edition, capacity: Capacity) -> Findings {
  // The route wins on the plain console, from power-on, in its last frame and not before.
  claim if result.best is some(best) { wins_exactly(maze.cartridge(edition), best) }
  claim result.effort.most_archived <= capacity

  // States are kept just if they're new, and the fastest win is reported. See src/rules.stet.
  claim any history: History {
    history.accounts_for(maze.cartridge(edition), capacity, result)
  }

  // Most generated calls take the plain search too long, so test/plain.stet compares the two.
  tested claim same as plain_explore

  match edition {
    :original => explore_original(capacity)
    :patched => explore_patched(capacity)
  }
}

simd fn explore_original(capacity: Capacity) -> Findings { fast_search.explore(original, capacity) }

simd fn explore_patched(capacity: Capacity) -> Findings { fast_search.explore(patched, capacity) }

fn plain_explore(edition: Edition, capacity: Capacity) -> Findings {
  search.explore(maze.cartridge(edition), capacity)
}

pub data Replay { ending: Ending, trail: Trail }

// Plays a route from power-on. If the game is won, it stops at that frame.
pub simd fn replay(edition: Edition, inputs: Route) -> Replay {
  claim result.ending.is_of(maze.cartridge(edition), inputs)
  claim result == plain_replay(edition, inputs)

  match edition {
    :original => replay_on(edition, inputs, original)
    :patched => replay_on(edition, inputs, patched)
  }
}

// The edition is only there for the claims.
inline fn replay_on(_edition: Edition, inputs: Route, game: Game) -> Replay {
  proved require identical(game.cartridge, maze.cartridge(_edition))
  claim result.ending.is_of(game.cartridge, inputs)
  claim same as plain_replay

  var state = machine.power_on(), trail = Trail.new()
  for frame, buttons in inputs {
    invariant state == played(game.cartridge, inputs[..frame]) and not state.has_won

    game.run_console(edit state, buttons)
    trail.follow(state)
    if state.has_won {
      return Replay { ending: Ending { state, frames: frame + 1 }, trail }
    }
  }

  Replay { ending: Ending { state, frames: inputs.size }, trail }
}

fn plain_replay(edition: Edition, inputs: Route) -> Replay {
  var trail = Trail.new()
  ending = route.replay(maze.cartridge(edition), inputs, state => trail.follow(state))
  Replay { ending, trail }
}
