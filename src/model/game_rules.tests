// A model of the game's rules as README.md gives them, with no console. The tests of the cartridge
// and of the solver compare with it.
import /src/layout { Layout }
import /src/machine { Buttons }
import /src/maze { Level, Position }

pub fn symbol_at(layout: Layout, spot: Position) -> u8 {
  if spot.x < 0 or spot.y < 0 { return '#' }
  layout.rows.get(spot.y / 4)?.get(spot.x / 4) else '#'
}

pub data Player { spot: Position, heading: u8 = 0, run_frames: Int = 0 }

pub fn Player.move(edit self, level: Level, buttons: Buttons) {
  heading = buttons % 16
  @run_frames = if buttons >= 32 and heading == @heading { @run_frames + 1 } else { 0 }
  @heading = heading
  var pixels = min(1 + @run_frames / 4, 4) + Int(buttons / 16 % 2)
  if level.edition == :patched { pixels = min(pixels, 4) }
  landing = match heading {
    1 => Position { ..@spot, y: @spot.y - pixels }
    2 => Position { ..@spot, y: @spot.y + pixels }
    4 => Position { ..@spot, x: @spot.x - pixels }
    8 => Position { ..@spot, x: @spot.x + pixels }
    else => @spot
  }

  if symbol_at(level.layout, landing) == '#' { @run_frames = 0 } else { @spot = landing }
}
