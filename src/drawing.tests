import ./model/plain_replay
import ./route

fn drawing_of(holds: [Text]) -> Drawing {
  var trail = Trail.new(layout.built_in)
  cartridge = maze.cartridge(maze.built_in(:original))
  _ = plain_replay.play(cartridge, route.from_words(holds), state => trail.follow(state))
  trail.draw()
}

fn corner(drawing: Drawing) -> List<Text> {
  drawing.picture.lines()[..5].map(line => line.char_list()[..12].map(c => "{c}").join(""))
}

test "arrows follow the player, who is shown where the route ends" {
  drawing = drawing_of(["down:8", "right:12"])
  expect drawing.slips == 0
  expect corner(drawing)
    == ["████████████", "██S ██      ", "██↓ ████████", "██→ → → @   ", "██████████  "]
}

test "a tile shows the last way out of it" {
  expect corner(drawing_of(["down:8", "right:12", "left:12", "up:8"]))[2..4]
    == ["██↑ ████████", "██↑ ← ← ←   "]
}

test "an empty route leaves the maze bare" {
  expect drawing_of([]).picture
    == layout.built_in.rows
      .map(line => line.replace("#", "██").replace(".", "  ") + "\n")
      .join("")
      .replace("S", "S ")
      .replace("G", "G ")
}

test "a wall that's jumped is marked" {
  var trail = Trail.new(layout.built_in)
  for (x, y) in [(6, 14), (23, 14), (28, 14)] {
    var state = machine.power_on()
    state.memory[..2].copy_from([u8(x), u8(y)])
    trail.follow(state)
  }

  drawing = trail.draw()
  expect drawing.slips == 1
  expect drawing.picture.lines()[3].starts_with("██→ → → → → **@ ")
}

// The drawing of a path through these tiles, kept in a Map.
fn plain_drawing(tiles: [Tile]) -> Drawing {
  var arrows = Map<Tile, Text>(), x = 1, y = 1
  for (to_x, to_y) in tiles {
    while (x, y) != (to_x, to_y) {
      arrows[(x, y)] = if x < to_x {
        "→"
      } else if x > to_x {
        "←"
      } else if y < to_y {
        "↓"
      } else {
        "↑"
      }

      (x, y) = (x + (to_x - x).sign(), y + (to_y - y).sign())
    }
  }

  var picture = ""
  for row, line in layout.built_in.rows {
    for column, symbol in line.bytes {
      picture.add(match (symbol, arrows.get((column, row))) {
        ('#', none) => "██"
        ('#', some(_)) => "**"
        ('S' | 'G', _) => "{Char(symbol)} "
        _ if (column, row) == (x, y) => "@ "
        (_, some(arrow)) => "{arrow} "
        (_, none) => "  "
      })
    }

    picture.add("\n")
  }

  Drawing { picture, slips: picture.count("**") }
}

test "any path is drawn as a plain version does, even outside the maze" (spots: List<(u8, u8)>) {
  var trail = Trail.new(layout.built_in), state = machine.power_on()
  for (x, y) in spots {
    state.memory[..2].copy_from([x, y])
    trail.follow(state)
  }

  expect trail.draw() == plain_drawing(spots.map(((x, y)) => (Int(x) / 4, Int(y) / 4)))
}
