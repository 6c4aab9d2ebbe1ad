import random
import ./maze { Edition }
import ./samples { cartridge_of, circuit_of, tangled_game }

fn expect_same_frames(cartridge: Cartridge, circuit: Circuit, seed: u32) {
  var rng = random.new(seed), state = machine.power_on()
  for _ in 0..50 {
    for edit byte in state.memory[..8] { byte = u8(rng.below(1 << rng.between(1, 8))) }
    buttons = Buttons(rng.below(64))
    var after = copy state
    circuit.run_frame(cartridge.data, edit after, buttons)
    expect after == state.after_frame(cartridge, buttons)
    if after.has_won {
      circuit.run_frame(cartridge.data, edit after, 63 - buttons)
      expect after == state.after_frame(cartridge, buttons)
    }
  }
}

test "a circuit works out the same frame as the console" (first_seed: u32) {
  for offset in 0..20 {
    seed = first_seed +% u32(offset)
    game = tangled_game(seed, 255)
    if translate(game) is some(circuit) { expect_same_frames(game, circuit, seed) }
  }
}

// Each step leaves a mark at address 2, and may jump by one of only a few tests. So paths
// often meet that came from different splits by the same test.
fn jumpy_game(edit rng: random.Rng) -> Cartridge {
  var program = List<Instruction>()
  for step in 0..7 {
    program.extend([:load(2), :add(2), :add_number(u8(step % 2)), :store(2)])
    program.extend([:load(u8(rng.below(2))), :add_number(0 -% u8(rng.below(2)))])
    target = u8(7 * rng.between(step + 1, 7))
    program.push(
      [:jump_if_zero(target), :jump_unless_zero(target), Instruction.jump(target)][rng.below(5) / 2]
    )
  }

  cartridge_of(program)
}

test "paths are told apart however their jumps cross" (seed: u32) {
  var rng = random.new(seed)
  for _ in 0..20 {
    game = jumpy_game(edit rng)
    circuit = circuit_of(game)
    for choice in 0..9 {
      var state = machine.power_on()
      state.memory[..3].copy_from([u8(choice / 3), u8(choice % 3), 1])
      expected = state.after_frame(game, 0)
      circuit.run_frame(game.data, edit state, 0)
      expect state == expected
    }
  }
}

test "most generated games have a circuit" {
  expect List
      .filled_by(50, seed => tangled_game(u32(seed), 255))
      .count(game => translate(game) is not none)
    >= 40
}

test "the maze has a circuit, and its next frame depends on four bytes" {
  game = maze.cartridge(maze.built_in(each(Edition.all)))
  circuit = circuit_of(game)
  expect circuit.inputs.map(cell => cell.address).sorted() == [0, 1, 2, 3]
  expect_same_frames(game, circuit, u32(each(0..10)))
}

test "a byte can be halved any number of times" {
  game = cartridge_of([:load(0)] + List.filled(each(0..12), Instruction.halve) + [:store(1)])
  expect_same_frames(game, circuit_of(game), 1)
}

fn has_circuit(program: [Instruction]) -> Bool { translate(cartridge_of(program)) is not none }

test "code that may loop has no circuit" {
  expect not has_circuit([:jump(0)])
  expect not has_circuit([:read_buttons, :halve, :jump_unless_zero(1)])
  expect not has_circuit(List.filled(code_size, :set_index))
  expect has_circuit([:end_frame, :jump(0)])
}

test "an indexed store has to stay clear of the addresses that are named" {
  named: Instruction = each(:load(20), :store(20))
  expect has_circuit([named, :read_buttons, :mask(7), :set_index, :store_indexed(each(12, 21))])
  expect not has_circuit([named, :read_buttons, :mask(7), :set_index, :store_indexed(each(13, 20))])
  expect not has_circuit([named, :read_buttons, :mask(31), :set_index, :store_indexed(250)])
}

test "a circuit has limits" {
  extra = each(0, 1)
  expect has_circuit(List.filled(max_gates - 2 + extra, :mask(1))) == (extra == 0)
  expect has_circuit(List.filled_by(max_cells + extra, at => :load(u8(at)))) == (extra == 0)
  expect has_circuit(List.filled_by(max_cells + extra, at => :store(u8(at)))) == (extra == 0)
  expect has_circuit(List.filled(max_stores + extra, :store_indexed(0))) == (extra == 0)
}

test "every wire stays within its span" (seed: u32, memory: [u8; 4], buttons: Buttons) {
  game = tangled_game(seed, 255)
  circuit = translate(game) else return
  for wire, span in spans_of(circuit.gates) {
    var state = machine.power_on()
    state.memory[..4].copy_from(memory)
    probe = Circuit { ..circuit, outputs: [Cell { address: 0, value: wire }], stores: [] }
    probe.run_frame(game.data, edit state, buttons)
    expect span.has(state.memory[0])
  }
}
