// Draws the player's path over the maze, two characters to a tile.
import ./layout { Layout, Tile }
import ./machine { State }
import ./maze { Position, tile_pixels }

table Way | arrow: Str {
  right   | "→ "
  left    | "← "
  down    | "↓ "
  up      | "↑ "
}

// The tile that the player is on, and the way that they last went from each one that they've left.
pub type Trail { layout: Layout, tile: Tile, ways: List<Way?> }

// Walls that the path went through are counted by the tile.
pub data Drawing { picture: Text, slips: Size }

pub fn Trail.new(layout: Layout) -> Trail {
  Trail { layout, tile: layout.start, ways: List.filled(layout.rows.size * layout.width(), none) }
}

// Takes the state after the next frame. A step that jumps over a tile marks that one too.
pub inline fn Trail.follow(edit self, state: State) {
  target = tile_of(maze.position(state.memory))
  if @tile != target { @walk_to(target) }
}

fn Trail.walk_to(edit self, target: Tile) {
  columns = @layout.width()
  while @tile != target {
    (right, down) = ((target.0 - @tile.0).sign(), (target.1 - @tile.1).sign())
    if @tile.0 < columns and @tile.1 < @layout.rows.size {
      @ways[@tile.1 * columns + @tile.0] = way_of(right, down)
    }

    @tile = (@tile.0 + right, @tile.1 + down)
  }
}

pub fn Trail.draw(self) -> Drawing {
  columns = @layout.width()
  var picture = "", slips = 0
  picture.reserve(@ways.size * "██".size + @layout.rows.size)
  for row, line in @layout.rows {
    for column, symbol in line.bytes {
      passed = @ways[row * columns + column]
      if symbol == '#' and passed is not none { slips += 1 }
      add_tile(edit picture, symbol, passed, has_player: (column, row) == @tile)
    }

    picture.add("\n")
  }

  Drawing { picture, slips }
}

fn tile_of(position: Position) -> Tile { (position.x / tile_pixels, position.y / tile_pixels) }

table way_of(right: Int, down: Int) -> Way {
  1  | _ => :right
  -1 | _ => :left
  _  | 1 => :down
  _  | _ => :up
}

inline fn add_tile(edit picture: Text, symbol: u8, passed: Way?, has_player: Bool) {
  match (symbol, passed) {
    ('#', none) => picture.add("██")
    ('#', some(_)) => picture.add("**")
    ('S', _) => picture.add("S ")
    ('G', _) => picture.add("G ")
    _ if has_player => picture.add("@ ")
    (_, some(way)) => picture.add(way.arrow)
    (_, none) => picture.add("  ")
  }
}
