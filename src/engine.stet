// The way in to the work of all three commands, on any maze and either edition: `explore` for a
// search, `solve` and `replay`. Their claims say what each one owes its user.
//
// The search and the replay are built once for each edition of the built-in maze, with its circuit
// as a constant, and once for any other maze, whose circuit is made as the program runs. `solve`
// always makes its circuit as it runs.
import ./drawing { Trail }
import ./lanes { Game }
import ./layout
import ./machine
import ./maze { Level }
import ./model/plain_engine
import ./playback { Ending, played, wins_exactly }
import ./route { Route }
import ./rules { History }
import ./search
import ./solver { Answer }
import ./terms { Capacity, Findings }

const original: Game = game_of(maze.built_in(:original))
const patched: Game = game_of(maze.built_in(:patched))

fn game_of(level: Level) -> Game {
  claim identical(result.cartridge, maze.cartridge(level))

  Game.of(maze.cartridge(level)) else panic("the maze's code has to have a circuit")
}

pub fn explore(level: Level, capacity: Capacity) -> Findings {
  // The route wins on the plain console, from power-on, in its last frame and not before.
  claim if result.best is some(best) { wins_exactly(maze.cartridge(level), best) }
  claim result.effort.most_archived <= capacity

  // It never holds more states at once than it kept.
  claim result.effort.most_archived <= result.effort.kept

  // States are kept just if they're new, and the fastest win is reported. See src/rules.stet.
  claim any history: History {
    history.accounts_for(maze.cartridge(level), capacity, result)
  }

  // Most generated calls take the plain search too long, so test/plain.stet compares the two.
  tested claim same as plain_engine.explore

  if level.layout != layout.built_in { return explore_other(game_of(level), capacity) }
  match level.edition {
    :original => explore_original(capacity)
    :patched => explore_patched(capacity)
  }
}

simd fn explore_original(capacity: Capacity) -> Findings { search.explore(original, capacity) }

simd fn explore_patched(capacity: Capacity) -> Findings { search.explore(patched, capacity) }

simd fn explore_other(game: Game, capacity: Capacity) -> Findings { search.explore(game, capacity) }

pub fn solve(level: Level, opening: Route, capacity: Capacity) -> Answer {
  // No inputs with this opening win sooner than its route, and it only says that none win if that's
  // so.
  claim result.is_right(maze.cartridge(level), opening)

  solver.solve(game_of(level), opening, capacity)
}

pub data Replay { ending: Ending, trail: Trail }

// Plays a route from power-on. If the game is won, it stops at that frame.
pub simd fn replay(level: Level, inputs: Route) -> Replay {
  claim result.ending.is_of(maze.cartridge(level), inputs)
  claim if plain_engine.replay(level, inputs) returns plain { result == plain }

  if level.layout != layout.built_in { return replay_on(level, inputs, game_of(level)) }
  match level.edition {
    :original => replay_on(level, inputs, original)
    :patched => replay_on(level, inputs, patched)
  }
}

inline fn replay_on(level: Level, inputs: Route, game: Game) -> Replay {
  proved require identical(game.cartridge, maze.cartridge(level))
  claim result.ending.is_of(game.cartridge, inputs)
  claim same as plain_engine.replay

  var state = machine.power_on(), trail = Trail.new(level.layout)
  for frame, buttons in inputs {
    invariant state == played(game.cartridge, inputs[..frame]) and not state.has_won

    game.run_console(edit state, buttons)
    trail.follow(state)
    if state.has_won {
      return Replay { ending: Ending { state, frames: frame + 1 }, trail }
    }
  }

  Replay { ending: Ending { state, frames: inputs.size }, trail }
}
