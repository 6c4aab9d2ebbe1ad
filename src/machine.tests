import ./samples { cartridge_of }

fn after_frames(start: State, cartridge: Cartridge, inputs: [Buttons]) -> State {
  var state = start
  for buttons in inputs { state.run_frame(cartridge, buttons) }
  state
}

fn after_one_frame(program: [Instruction], data: [u8] = []) -> Memory {
  after_frames(power_on(), cartridge_of(program, data), [0]).memory
}

test "sums wrap at 256" {
  expect after_one_frame([:set(200), :store(0), :add(0), :store(1)])[1] == 144
  expect after_one_frame([:set(3), :store(0), :set(1), :subtract(0), :store(1)])[1] == 254
  expect after_one_frame([:set(255), :add_number(3), :store(1)])[1] == 2
}

test "mask and halve drop bits" {
  expect after_one_frame([:set(0b1101), :mask(0b0110), :store(0)])[0] == 0b0100
  expect after_one_frame([:set(255), :halve, :store(0)])[0] == 127
}

test "an indexed store wraps around the memory" {
  memory = after_one_frame([:set(10), :set_index, :set(7), :store_indexed(250)])
  expect memory[4] == 7 and memory.sum() == 7
}

test "data is read by page, and is 0 past its end" {
  data = List.filled(page_size, u8(1)) + [8, 9]
  expect after_one_frame([:set(1), :set_index, :read_data, :store(0)], data)[0] == 9
  expect after_one_frame([:set(1), :set_index, :set(2), :read_data, :store(0)], data)[0] == 0
}

fn is_taken(jump: Instruction, a: u8) -> Bool {
  after_one_frame([:set(a), jump, :set(1), :store(0)])[0] == 0
}

test "a jump is taken only if its condition holds" (a: u8) {
  expect is_taken(:jump(4), a)
  expect is_taken(:jump_if_zero(4), a) == (a == 0)
  expect is_taken(:jump_unless_zero(4), a) == (a != 0)
}

test "memory lasts from frame to frame, and the registers don't" {
  cartridge = cartridge_of([:store_indexed(1), :read_buttons, :add(0), :store(0), :set_index])

  state = after_frames(power_on(), cartridge, [3, 4])
  expect state.memory[0] == 7 and state.memory.sum() == 7
}

test "an endless loop is cut off, and the next frame starts from the top" {
  // Each pass takes five instructions, and the last one is cut off after its store.
  cartridge = cartridge_of([:load(0), :add_number(1), :store(0), :set_index, :jump(0)])
  expect after_frames(power_on(), cartridge, [0]).memory[0] == 205
  expect after_frames(power_on(), cartridge, [0, 0]).memory[0] == 410 % 256
}

test "winning stops the console" {
  cartridge = cartridge_of([:read_buttons, :store(0), :jump_if_zero(4), :win])
  expect not after_frames(power_on(), cartridge, [0]).has_won
  state = after_frames(power_on(), cartridge, [0, 5, 6])
  expect state.has_won and state.memory[0] == 5
}

test "restoring a state and repeating the inputs gives identical memory" (
  program: List<Instruction>,
  before: List<Buttons>,
  inputs: List<Buttons>,
  detour: List<Buttons>,
) {
  cartridge = cartridge_of(program, [1, 2, 3])
  var state = after_frames(power_on(), cartridge, before)
  saved = state
  for buttons in detour { state.run_frame(cartridge, buttons) }
  state = copy saved
  for buttons in inputs { state.run_frame(cartridge, buttons) }
  expect state == after_frames(power_on(), cartridge, before + inputs)
}
