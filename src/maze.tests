import random
import ./machine { Buttons }
import ./route

fn symbol_at(spot: Position) -> u8 {
  if spot.x < 0 or spot.y < 0 { return '#' }
  layout.get(spot.y / 4)?.get(spot.x / 4) else '#'
}

// Puts the player at a spot, and returns where these holds leave them.
fn moved(edition: Edition, x: u8, y: u8, holds: [Text]) -> Position {
  game = cartridge(edition)
  var state = machine.power_on()
  state.memory[player_x] = x
  state.memory[player_y] = y
  for buttons in route.from_words(holds) { state.run_frame(game, buttons) }
  position(state.memory)
}

test "the player starts on the S" {
  expect symbol_at(start) == 'S'
  expect position(route.replay(cartridge(:original), [0], _ => {}).state.memory) == start
}

// These start in the bottom corridor, which has a wall from x = 72 to x = 75.
test "walking stops at a wall" { expect moved(:original, 60, 77, ["right:50"]).x == 71 }

test "a lunge at top speed slips through a wall, but only from its edge" {
  expect moved(:original, 47, 77, ["right+b:12"]).x == 71
  expect moved(:original, 47, 77, ["right+b:12", "right+a+b:1"]).x == 76
  expect moved(:original, 47, 77, ["right+b:13"]).x == 71
  expect moved(:original, 46, 77, ["right+b:12", "right+a+b:1"]).x == 70
  expect moved(:patched, 47, 77, ["right+b:12", "right+a+b:1"]).x == 71
}

test "nobody slips out of the maze" {
  expect moved(:original, 28, 77, ["left+b:12", "left+a+b:1"]).x == 4
  expect moved(:original, 5, 55, ["down+b:12", "down+a+b:1"]).y == 79
  expect moved(:original, 45, 28, ["up+b:12", "up+a+b:1"]).y == 4
}

// The game's rules, as README.md gives them.
type Player { spot: Position, heading: u8 = 0, run_frames: Int = 0 }

fn Player.move(edit self, edition: Edition, buttons: Buttons) {
  heading = buttons % 16
  @run_frames = if buttons >= 32 and heading == @heading { @run_frames + 1 } else { 0 }
  @heading = heading
  var pixels = min(1 + @run_frames / 4, 4) + Int(buttons / 16 % 2)
  if edition == :patched { pixels = min(pixels, 4) }
  landing = match heading {
    1 => Position { ..@spot, y: @spot.y - pixels }
    2 => Position { ..@spot, y: @spot.y + pixels }
    4 => Position { ..@spot, x: @spot.x - pixels }
    8 => Position { ..@spot, x: @spot.x + pixels }
    else => @spot
  }

  if symbol_at(landing) == '#' { @run_frames = 0 } else { @spot = landing }
}

test "the cartridge follows the game's rules" (edition: Edition, seed: u32) {
  game = cartridge(edition)
  var rng = random.new(seed), player = Player { spot: Position { x: 0, y: 0 } }
  while symbol_at(player.spot) is '#' | 'G' {
    player.spot = Position { x: rng.below(156), y: rng.below(84) }
  }

  var state = machine.power_on()
  state.memory[player_x] = u8(player.spot.x)
  state.memory[player_y] = u8(player.spot.y)
  for _ in 0..30 {
    // Most holds run in one direction, so that they reach top speed.
    held = if rng.chance(0.8) { 32 + (1 << rng.below(4)) } else { rng.below(64) }
    for _ in 0..rng.below(24) {
      buttons = u8(held ^ (16 * rng.below(2)))
      state.run_frame(game, buttons)
      player.move(edition, buttons)
      expect position(state.memory) == player.spot
      expect state.has_won == (symbol_at(player.spot) == 'G')
      if state.has_won { return }
    }
  }
}
