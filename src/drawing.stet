// Draws the player's path over the maze, two characters to a tile.
import ./machine { State }
import ./maze { Position, layout, tile_pixels }

type Tile = (Int, Int)

// The tile that the player is on, and the way that they last went from each one that they've left.
pub type Trail { tile: Tile, arrows: Map<Tile, Char> = Map() }

// Walls that the path went through are counted by the tile.
pub data Drawing { picture: Text, slips: Size }

pub fn Trail.new() -> Trail { Trail { tile: tile_of(maze.start) } }

// Takes the state after the next frame. A step that jumps over a tile marks that one too.
pub fn Trail.follow(edit self, state: State) {
  target = tile_of(maze.position(state.memory))
  while @tile != target {
    (right, down) = ((target.0 - @tile.0).sign(), (target.1 - @tile.1).sign())
    @arrows[@tile] = arrow(right, down)
    @tile = (@tile.0 + right, @tile.1 + down)
  }
}

pub fn Trail.draw(self) -> Drawing {
  var picture = "", slips = 0
  for row, line in layout {
    for column, symbol in line.bytes {
      passed = @arrows.get((column, row))
      if symbol == '#' and passed is not none { slips += 1 }
      picture.add(tile_text(symbol, passed, has_player: (column, row) == @tile))
    }

    picture.add("\n")
  }

  Drawing { picture, slips }
}

fn tile_of(position: Position) -> Tile { (position.x / tile_pixels, position.y / tile_pixels) }

table arrow(right: Int, down: Int) -> Char {
  1  | _ => '→'
  -1 | _ => '←'
  _  | 1 => '↓'
  _  | _ => '↑'
}

fn tile_text(symbol: u8, passed: Char?, has_player: Bool) -> Text {
  match (symbol, passed) {
    ('#', none) => "██"
    ('#', some(_)) => "**"
    ('S' | 'G', _) => "{Char(symbol)} "
    _ if has_player => "@ "
    (_, some(way)) => "{way} "
    (_, none) => "  "
  }
}
