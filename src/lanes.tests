import random
import ./machine { State }
import ./maze { Edition }
import ./samples { cartridge_of, in_lanes, tangled_game }

// Holds each choice of buttons in a lane, and on a plain console beside it.
fn expect_same_frames(cartridge: Cartridge, game: Game, start: State) {
  var inputs: Cells = [[0; lane_count]; max_cells], consoles = List.filled(lane_count, start)
  for at, cell in game.circuit.inputs { inputs[at] = [start.memory[cell.address]; lane_count] }
  for _ in 0..4 {
    wires = game.run_frame(edit inputs, row_of(lane => u8(lane)))
    for lane, edit console in consoles {
      if console.has_won { continue }
      var memory = console.memory
      for cell in game.circuit.outputs { memory[cell.address] = wires[cell.value][lane] }
      for store in game.circuit.stores {
        if holds(store.is_skipped, wires, lane) { continue }
        memory[wires[store.address][lane]] = wires[store.value][lane]
      }

      console.run_frame(cartridge, u8(lane))
      expect console == State { memory, has_won: not holds(game.circuit.is_unwon, wires, lane) }
    }
  }
}

test "each lane plays as a console does" (seed: u32) {
  cartridge = tangled_game(seed, 255)
  if Game.of(cartridge) is some(game) { expect_same_frames(cartridge, game, machine.power_on()) }
}

test "each lane plays the maze as a console does" (edition: Edition, x: u8, y: u8, momentum: u8) {
  cartridge = maze.cartridge(maze.built_in(edition))
  var start = machine.power_on()
  start.memory[..4].copy_from([x % 160, y % 90, 8, momentum % 13])
  expect_same_frames(cartridge, in_lanes(cartridge), start)
}

test "data is read in line with the first lane, away from it, and outside the corner" (seed: u32) {
  var rng = random.new(seed)
  data =
    List.filled_by(rng.between(60, 70) * page_size + rng.below(page_size), _ => u8(rng.below(256)))
  game = in_lanes(cartridge_of([], data))
  for limit in [corner_size, corner_size + 1, 256] {
    var pages = [u8(rng.below(limit)); lane_count], places = [u8(rng.below(limit)); lane_count]
    for lane in 1..lane_count {
      edit moved = if rng.chance(0.5) { pages } else { places }
      moved[lane] = u8(rng.below(limit))
    }

    if rng.chance(0.5) { pages[rng.below(lane_count)] = u8(rng.below(limit)) }
    expect game.read_data(pages, places)
      == row_of(lane => data.get(Int(pages[lane]) * page_size + places[lane]) else 0)
  }
}

test "a read just past the corner doesn't wrap around it" {
  data = List.filled_by(65 * page_size, at => u8(at % 251))
  game = in_lanes(cartridge_of([], data))
  (page, place) = each((64, 0), (0, 64))
  expect game.read_data([u8(page); lane_count], [u8(place); lane_count])
    == [data[page * page_size + place]; lane_count]
}
