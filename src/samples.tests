// Cartridges and mazes for the tests of several modules.
import random
import ./assembler { Assembler }
import ./circuit { Circuit }
import ./lanes { Game }
import ./layout { Layout }
import ./machine { Cartridge, Instruction, code_size, page_size }

pub fn cartridge_of(program: [Instruction], data: [u8] = []) -> Cartridge {
  var code = [Instruction.end_frame; code_size]
  for at, instruction in program.first_items(code_size) { code[at] = instruction }
  Cartridge { code, data: copy data }
}

// These two are for a cartridge that's known to have a circuit.
pub fn circuit_of(cartridge: Cartridge) -> Circuit {
  circuit.translate(cartridge) else panic("this cartridge has no circuit")
}

pub fn in_lanes(cartridge: Cartridge) -> Game {
  Game.of(cartridge) else panic("this cartridge has no circuit")
}

// A game that runs these instructions, and is won if they leave A at 0.
pub fn game_of(instructions: [Instruction]) -> Cartridge {
  var program = Assembler.new()
  program.emit(instructions)
  program.if_zero((edit done) => done.emit([:win]))
  program.finish([])
}

// Holding down wins in 6 frames, and shows a new count in each. Holding up wins in `up_frames`, but
// its counts are never new, since B shows them all in the first frame of a game that's then lost.
// So that win is only found by a hold of 8, after the other one.
pub fn race(up_frames: u8) -> Cartridge {
  var program = Assembler.new()
  program.emit([:load(0)])
  program.unless_zero((edit lost) => lost.emit([:end_frame]))
  program.emit([:read_buttons, :mask(32)])
  program.unless_zero((edit b) => b.emit([
    :store(0),
    :read_buttons,
    :mask(7),
    :store(1),
    :end_frame,
  ]))
  for (buttons, frames) in [(u8(1), up_frames), (2, 6)] {
    program.emit([:read_buttons, :add_number(0 -% buttons)])
    program.if_zero((edit held) => {
      held.emit([:load(buttons), :add_number(1), :store(buttons), :add_number(0 -% frames)])
      held.if_zero((edit done) => done.emit([:win]))
    })
  }

  program.finish([])
}

pub const small_game_addresses = 3

// A game that mixes the buttons into three small counters, and is won when they have a certain sum.
pub fn small_game(seed: u32) -> Cartridge {
  var rng = random.new(seed), instructions = List<Instruction>()
  for address in 0..small_game_addresses {
    instructions.extend([:read_buttons, :mask(u8(rng.below(2) << rng.below(3)))])
    instructions.extend([:add(u8(address)), :add(u8(rng.below(small_game_addresses)))])
    instructions.extend([:add_number(u8(rng.below(3))), :mask(7), :store(u8(address))])
  }

  instructions.extend([:add(0), :add(1), :add_number(u8(256 - rng.between(10, 21)))])
  game_of(instructions)
}

pub type SmallCapacity = Int where 1 <= it <= 24

// A short game with every kind of instruction. Its jumps go forward, but cross each other freely,
// and most such games have a circuit. Each byte that it stores is first masked by `stored_bits`, so
// a smaller mask leaves less for a search to find.
pub fn tangled_game(seed: u32, stored_bits: u8) -> Cartridge {
  var rng = random.new(seed), program = List<Instruction>(), starts = List<Int>()
  for _ in 0..rng.between(4, 20) {
    starts.push(program.size)
    program.extend(any_phrase(edit rng, stored_bits))
  }

  starts.push(program.size)
  for at, edit instruction in program {
    later = starts.filter(start => start > at).first_items(4)
    target = u8(later[rng.below(later.size)])
    instruction = match instruction {
      :jump(_) => :jump(target)
      :jump_if_zero(_) => :jump_if_zero(target)
      :jump_unless_zero(_) => :jump_unless_zero(target)
      else => instruction
    }
  }

  cartridge_of(program, List.filled_by(rng.below(70 * page_size), at => u8.wrap(at * at / 7)))
}

// A jump's target is left for the caller to fill in.
fn any_phrase(edit rng: random.Rng, stored_bits: u8) -> List<Instruction> {
  address = u8(rng.below(4))
  number = u8(rng.below(if rng.chance(0.5) { 4 } else { 256 }))
  base = u8(8 + rng.below(3) * 60)
  match rng.below(21) {
    0 => [:read_buttons, :mask(number)]
    1 => [:set(number)]
    2 => [:load(address), :halve]
    3 => [:subtract(address), :mask(stored_bits), :store(u8(rng.below(4)))]
    4 | 5 | 6 => [:read_buttons, :mask(number), :add(address), :mask(stored_bits), :store(address)]
    7 => [:add_number(number), :set_index, :load(address), :read_data]
    8 | 9 => [:mask(stored_bits & 63), :set_index, :load(address), :store_indexed(base)]
    10 | 11 => [:mask(number), :jump_if_zero(0)]
    12 | 13 => [:mask(number), :jump_unless_zero(0)]
    14 => [
      :load(address),
      :add_number(0 -% ((number & stored_bits) | 1)),
      :jump_unless_zero(0),
      :win,
    ]
    15 => [:read_buttons, :mask(number & 63), :set_index]
    16 => [:mask(stored_bits), :store_indexed(base)]
    17 | 18 | 19 => [:load(address % 2), :add_number(0 -% (number % 4)), :jump_if_zero(0)]
    else => if rng.chance(0.5) { [:jump(0)] } else { [:jump_if_zero(0), :end_frame] }
  }
}

// A maze with scattered walls and one or two goals, which may be out of reach.
pub fn drawn_maze(seed: u32, max_side: Size) -> Layout {
  var rng = random.new(seed)
  (width, height) = (rng.between(2, max_side - 2), rng.between(1, max_side - 2))
  walls = rng.float() / 2.0
  var tiles = List.filled_by(width * height, _ => if rng.chance(walls) { u8('#') } else { '.' })
  tiles[..2].copy_from("SG")
  if rng.chance(0.3) { tiles[tiles.size - 1] = 'G' }
  rng.shuffle(edit tiles)
  walled(tiles.chunks(width).map(row => row.utf8_lossy()))
}

// The maze that has these rows inside its border.
pub fn walled(rows: [Text]) -> Layout {
  edge = "#".repeat(rows[0].size + 2)
  layout.parse("{edge}\n#{rows.join("#\n#")}#\n{edge}")
}
