// The Pocket-8, an invented console with six buttons, 256 bytes of memory and a win signal.
//
// Each frame runs the cartridge from its first instruction, with both registers at 0. So nothing
// but the memory and the signal lasts from one frame to the next, and a copy of a State is a
// complete save state.
must not panic

pub const memory_size = 256
pub const code_size = 256
pub const page_size = 256

// A frame that's still running after this many instructions is cut off where it is.
pub const instructions_per_frame = 1024

pub type Address = u8
pub type Memory = [u8; memory_size]

pub table Button | bit: u8 {
  up             | 1
  down           | 2
  left           | 4
  right          | 8
  a              | 16
  b              | 32
}

// The bits of the buttons that are held.
pub type Buttons = u8 where it < 64

// There are two registers, the accumulator A and the index X. Sums and addresses wrap at 256, and
// so does the place in the code.
pub type Instruction =
  | end_frame
  | win                     // raises the win signal, and ends the frame
  | read_buttons            // A = the buttons that are held
  | set(u8)                 // A = the number
  | load(Address)           // A = memory[address]
  | store(Address)          // memory[address] = A
  | store_indexed(Address)  // memory[address + X] = A
  | set_index               // X = A
  | read_data               // A = byte A of page X of the cartridge's data, or 0 past its end
  | add(Address)            // A += memory[address]
  | subtract(Address)       // A -= memory[address]
  | add_number(u8)          // A += the number
  | mask(u8)                // A &= the number
  | halve                   // A /= 2
  | jump(u8)
  | jump_if_zero(u8)
  | jump_unless_zero(u8)

pub data Cartridge { code: [Instruction; code_size], data: List<u8> }

pub data State { memory: Memory, has_won: Bool }

pub fn power_on() -> State { State { memory: [0; memory_size], has_won: false } }

// Runs one frame. Once the game is won the console has stopped, and a frame changes nothing.
pub fn State.run_frame(edit self, cartridge: Cartridge, buttons: Buttons) {
  claim if old @has_won { self == old self }

  if @has_won { return }
  var a: u8 = 0, x: u8 = 0, next: u8 = 0
  for _ in 0..instructions_per_frame {
    instruction = cartridge.code[next]
    next = next +% 1
    match instruction {
      :end_frame => return
      :win => {
        @has_won = true
        return
      }
      :read_buttons => a = buttons
      :set(number) => a = number
      :load(address) => a = @memory[address]
      :store(address) => @memory[address] = a
      :store_indexed(address) => @memory[address +% x] = a
      :set_index => x = a
      :read_data => a = cartridge.data.get(Int(x) * page_size + a) else 0
      :add(address) => a = a +% @memory[address]
      :subtract(address) => a = a -% @memory[address]
      :add_number(number) => a = a +% number
      :mask(bits) => a &= bits
      :halve => a >>= 1
      :jump(target) => next = target
      :jump_if_zero(target) => if a == 0 { next = target }
      :jump_unless_zero(target) => if a != 0 { next = target }
    }
  }
}

// The same as `run_frame`, in a form that claims can use.
pub fn State.after_frame(self, cartridge: Cartridge, buttons: Buttons) -> State {
  var next = copy self
  next.run_frame(cartridge, buttons)
  next
}
