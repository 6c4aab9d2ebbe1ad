import random
import ./circuit
import ./model/game_rules { Player, symbol_at }
import ./model/plain_replay
import ./route
import ./samples { drawn_maze, walled }

const original: Level = built_in(:original)

// Puts the player at a spot, and returns where these holds leave them.
fn moved(level: Level, x: u8, y: u8, holds: [Text]) -> Position {
  game = cartridge(level)
  var state = machine.power_on()
  state.memory[player_x] = x
  state.memory[player_y] = y
  for buttons in route.from_words(holds) { state.run_frame(game, buttons) }
  position(state.memory)
}

test "the player starts 2 pixels into the S" (seed: u32) {
  expect moved(original, 0, 0, ["wait:1"]) == Position { x: 6, y: 6 }
  level = Level { layout: drawn_maze(seed, 64), edition: :original }
  start = moved(level, 0, 0, ["wait:1"])
  expect symbol_at(level.layout, start) == 'S' and start.x % 4 == 2 and start.y % 4 == 2
}

// Only the start and the edition change the code, so this covers every maze.
test "the cartridge has a circuit wherever the start is" {
  (edition, row) = (each(Edition.all), each(0..62))
  for column in 0..62 {
    var rows = List.filled(max(row + 1, 2), "G".repeat(column + 1))
    rows[row] = "S".pad_start(column + 1, '.')
    level = Level { layout: walled(rows), edition }
    expect level.layout.start == (column + 1, row + 1)
    expect circuit.translate(cartridge(level)) is not none
  }
}

// These start in the bottom corridor, which has a wall from x = 72 to x = 75.
test "walking stops at a wall" { expect moved(original, 60, 77, ["right:50"]).x == 71 }

test "a lunge at top speed slips through a wall, but only from its edge" {
  expect moved(original, 47, 77, ["right+b:12"]).x == 71
  expect moved(original, 47, 77, ["right+b:12", "right+a+b:1"]).x == 76
  expect moved(original, 47, 77, ["right+b:13"]).x == 71
  expect moved(original, 46, 77, ["right+b:12", "right+a+b:1"]).x == 70
  expect moved(built_in(:patched), 47, 77, ["right+b:12", "right+a+b:1"]).x == 71
}

test "nobody slips out of the maze" {
  expect moved(original, 28, 77, ["left+b:12", "left+a+b:1"]).x == 4
  expect moved(original, 5, 55, ["down+b:12", "down+a+b:1"]).y == 79
  expect moved(original, 45, 28, ["up+b:12", "up+a+b:1"]).y == 4
}

test "nobody slips round the edge of the largest maze" {
  rows = ["SG".pad_start(32, '.').pad_end(62, '.')] + List.filled(61, ".".repeat(62))
  level = Level { layout: walled(rows), edition: :original }
  expect moved(level, 28, 77, ["left+b:12", "left+a+b:1"]).x == 4
  expect moved(level, 227, 77, ["right+b:12", "right+a+b:1"]).x == 251
  expect moved(level, 77, 28, ["up+b:12", "up+a+b:1"]).y == 4
  expect moved(level, 77, 227, ["down+b:12", "down+a+b:1"]).y == 251
}

test "jumping over a goal doesn't win, and landing on any does" {
  game = cartridge(Level { layout: walled(["S......G.G"]), edition: :original })
  run_up: List<Text> = ["right+a+b:1", "right+b:11"]
  landed = plain_replay.play(game, route.from_words(run_up + ["right+b:9"]), _ => {})
  expect landed.state.has_won and landed.frames == 13 and position(landed.state.memory).x == 35
  jumped = plain_replay.play(game, route.from_words(run_up + ["right+a+b:9"]), _ => {})
  expect jumped.state.has_won and jumped.frames == 14 and position(jumped.state.memory).x == 41
}

test "the cartridge follows the game's rules" (edition: Edition, seed: u32) {
  expect_rules(built_in(edition), seed)
  expect_rules(Level { layout: drawn_maze(seed, 64), edition }, seed)
}

fn expect_rules(level: Level, seed: u32) {
  game = cartridge(level)
  var rng = random.new(seed), player = Player { spot: Position { x: 0, y: 0 } }
  while symbol_at(level.layout, player.spot) is '#' | 'G' {
    player.spot = Position {
      x: rng.below(level.layout.width() * 4),
      y: rng.below(level.layout.rows.size * 4),
    }
  }

  var state = machine.power_on()
  state.memory[player_x] = u8(player.spot.x)
  state.memory[player_y] = u8(player.spot.y)
  for _ in 0..30 {
    // Most holds run in one direction, so that they reach top speed.
    held = if rng.chance(0.8) { 32 + (1 << rng.below(4)) } else { rng.below(64) }
    for _ in 0..rng.below(24) {
      buttons = u8(held ^ (16 * rng.below(2)))
      state.run_frame(game, buttons)
      player.move(level, buttons)
      expect position(state.memory) == player.spot
      expect state.has_won == (symbol_at(level.layout, player.spot) == 'G')
      if state.has_won { return }
    }
  }
}
