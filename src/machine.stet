// The Pocket-8, an invented console with six buttons, 256 bytes of memory and a win signal.
//
// Each frame runs the cartridge from its first instruction, with both registers at 0. So nothing
// but the memory and the signal lasts from one frame to the next, and a copy of a State is a
// complete save state.
must not panic

pub const memory_size = 256
pub const code_size = 256
pub const page_size = 256

// A frame that's still running after this many instructions is cut off where it is.
pub const instructions_per_frame = 1024

pub type Address = u8
pub type Memory = [u8; memory_size]

pub table Button | bit: u8 {
  up             | 1
  down           | 2
  left           | 4
  right          | 8
  a              | 16
  b              | 32
}

// The bits of the buttons that are held.
pub type Buttons = u8 where it < 64

// There are two registers, the accumulator A and the index X. Sums and addresses wrap at 256, and
// so does the place in the code.
pub type Instruction =
  | end_frame
  | win                     // raises the win signal, and ends the frame
  | read_buttons            // A = the buttons that are held
  | set(u8)                 // A = the number
  | load(Address)           // A = memory[address]
  | store(Address)          // memory[address] = A
  | store_indexed(Address)  // memory[address + X] = A
  | set_index               // X = A
  | read_data               // A = byte A of page X of the cartridge's data, or 0 past its end
  | add(Address)            // A += memory[address]
  | subtract(Address)       // A -= memory[address]
  | add_number(u8)          // A += the number
  | mask(u8)                // A &= the number
  | halve                   // A /= 2
  | jump(u8)
  | jump_if_zero(u8)
  | jump_unless_zero(u8)

pub data Cartridge { code: [Instruction; code_size], data: List<u8> }

pub data State { memory: Memory, has_won: Bool }

pub fn power_on() -> State { State { memory: [0; memory_size], has_won: false } }

// Runs one frame. Once the game is won the console has stopped, and a frame changes nothing.
pub fn State.run_frame(edit self, cartridge: Cartridge, buttons: Buttons) {
  claim if old @has_won { self == old self }
  claim if swept_frame(cartridge, old self, buttons) is some(after) { self == after }

  if @has_won { return }
  var a: u8 = 0, x: u8 = 0, next: u8 = 0
  for _steps in 0..instructions_per_frame {
    invariant if swept_frame(cartridge, old self, buttons) is not none {
      _steps <= next
        and swept(cartridge, (old self).memory, buttons, next)
          == Processor { state: self, a, x, next }
    }

    proof waits_for_its_turn(cartridge, (old self).memory, buttons, next + 1)
    instruction = cartridge.code[next]
    next = next +% 1
    match instruction {
      :end_frame => return
      :win => {
        @has_won = true
        return
      }
      :read_buttons => a = buttons
      :set(number) => a = number
      :load(address) => a = @memory[address]
      :store(address) => @memory[address] = a
      :store_indexed(address) => @memory[address +% x] = a
      :set_index => x = a
      :read_data => a = cartridge.data.get(Int(x) * page_size + a) else 0
      :add(address) => a = a +% @memory[address]
      :subtract(address) => a = a -% @memory[address]
      :add_number(number) => a = a +% number
      :mask(bits) => a &= bits
      :halve => a >>= 1
      :jump(target) => next = target
      :jump_if_zero(target) => if a == 0 { next = target }
      :jump_unless_zero(target) => if a != 0 { next = target }
    }
  }
}

// The same as `run_frame`, in a form that claims can use.
pub fn State.after_frame(self, cartridge: Cartridge, buttons: Buttons) -> State {
  var next = copy self
  next.run_frame(cartridge, buttons)
  next
}

// The console partway through a frame.
pub spec data Processor { state: State, a: u8, x: u8, next: Int }

// What `next` is once the frame has ended. It isn't `code_size`, where code runs off the end.
pub const end_of_frame = code_size + 1

pub spec fn Processor.after(
  self,
  instruction: Instruction,
  data: [u8],
  buttons: Buttons,
) -> Processor {
  var after = Processor { ..self, next: @next + 1 }
  memory = @state.memory
  match instruction {
    :end_frame => after.next = end_of_frame
    :win => {
      after.state.has_won = true
      after.next = end_of_frame
    }
    :read_buttons => after.a = buttons
    :set(number) => after.a = number
    :load(address) => after.a = memory[address]
    :store(address) => after.state.memory[address] = @a
    :store_indexed(address) => after.state.memory[address +% @x] = @a
    :set_index => after.x = @a
    :read_data => after.a = data_byte(data, @x, @a)
    :add(address) => after.a = @a +% memory[address]
    :subtract(address) => after.a = @a -% memory[address]
    :add_number(number) => after.a = @a +% number
    :mask(bits) => after.a = @a & bits
    :halve => after.a = @a >> 1
    :jump(target) => after.next = target
    :jump_if_zero(target) => if @a == 0 { after.next = target }
    :jump_unless_zero(target) => if @a != 0 { after.next = target }
  }

  after
}

pub spec fn data_byte(data: [u8], page: u8, place: u8) -> u8 {
  data.get(Int(page) * page_size + place) else 0
}

// The console after one sweep over the first `count` instructions, in which each is run if it's
// the next. That's how a translator sees a frame, and it's right if no jump goes backward.
pub spec fn swept(cartridge: Cartridge, memory: Memory, buttons: Buttons, count: Int) -> Processor {
  decreases count

  if count <= 0 {
    return Processor { state: State { memory, has_won: false }, a: 0, x: 0, next: 0 }
  }

  before = swept(cartridge, memory, buttons, count - 1)
  if before.next != count - 1 or count > code_size { return before }
  before.after(cartridge.code[count - 1], cartridge.data, buttons)
}

// The state after a frame, if one sweep gets to its end.
pub spec fn swept_frame(cartridge: Cartridge, state: State, buttons: Buttons) -> State? {
  opaque

  end = swept(cartridge, state.memory, buttons, code_size)
  if not state.has_won and end.next == end_of_frame { end.state } else { none }
}

// A sweep changes nothing until it gets to the next instruction, or ever if it has passed that.
proof fn waits_for_its_turn(cartridge: Cartridge, memory: Memory, buttons: Buttons, count: Int) {
  spec now = swept(cartridge, memory, buttons, count)

  require count >= 0

  claim every later in count..=code_size {
    if now.next < count or later <= now.next { swept(cartridge, memory, buttons, later) == now }
  }
}
