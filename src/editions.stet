// The fast search, built once for each edition of the maze with its circuit as a constant.
import ./archive { Capacity }
import ./fast_search
import ./lanes { Game }
import ./maze { Edition }
import ./search { Findings }

const original: Game = game_of(:original)
const patched: Game = game_of(:patched)

fn game_of(edition: Edition) -> Game {
  Game.of(maze.cartridge(edition)) else panic("the maze's code has to have a circuit")
}

pub fn explore(edition: Edition, capacity: Capacity) -> Findings {
  tested claim same as plain_explore

  match edition {
    :original => explore_original(capacity)
    :patched => explore_patched(capacity)
  }
}

simd fn explore_original(capacity: Capacity) -> Findings { fast_search.explore(original, capacity) }

simd fn explore_patched(capacity: Capacity) -> Findings { fast_search.explore(patched, capacity) }

fn plain_explore(edition: Edition, capacity: Capacity) -> Findings {
  search.explore(maze.cartridge(edition), capacity)
}
