// Cartridges for the tests of several modules.
import random
import ./machine { Cartridge, Instruction, code_size, page_size }

pub fn cartridge_of(program: [Instruction], data: [u8] = []) -> Cartridge {
  var code = [Instruction.end_frame; code_size]
  for at, instruction in program.first_items(code_size) { code[at] = instruction }
  Cartridge { code, data: copy data }
}

// A short game with every kind of instruction. Its jumps go forward, but cross each other freely,
// and most such games have a circuit. Each byte that it stores is first masked by `stored_bits`, so
// a smaller mask leaves less for a search to find.
pub fn tangled_game(seed: u32, stored_bits: u8) -> Cartridge {
  var rng = random.new(seed), program = List<Instruction>(), starts = List<Int>()
  for _ in 0..rng.between(4, 20) {
    starts.push(program.size)
    program.extend(any_phrase(edit rng, stored_bits))
  }

  starts.push(program.size)
  for at, edit instruction in program {
    later = starts.filter(start => start > at).first_items(4)
    target = u8(later[rng.below(later.size)])
    instruction = match instruction {
      :jump(_) => :jump(target)
      :jump_if_zero(_) => :jump_if_zero(target)
      :jump_unless_zero(_) => :jump_unless_zero(target)
      else => instruction
    }
  }

  cartridge_of(program, List.filled_by(rng.below(70 * page_size), at => u8.wrap(at * at / 7)))
}

// A jump's target is left for the caller to fill in.
fn any_phrase(edit rng: random.Rng, stored_bits: u8) -> List<Instruction> {
  address = u8(rng.below(4))
  number = u8(rng.below(if rng.chance(0.5) { 4 } else { 256 }))
  base = u8(8 + rng.below(3) * 60)
  match rng.below(16) {
    0 => [:read_buttons, :mask(number)]
    1 => [:set(number)]
    2 => [:load(address), :halve]
    3 => [:subtract(address), :mask(stored_bits), :store(u8(rng.below(4)))]
    4 | 5 | 6 => [:read_buttons, :mask(number), :add(address), :mask(stored_bits), :store(address)]
    7 => [:add_number(number), :set_index, :load(address), :read_data]
    8 | 9 => [:mask(stored_bits & 63), :set_index, :load(address), :store_indexed(base)]
    10 | 11 => [:mask(number), :jump_if_zero(0)]
    12 | 13 => [:mask(number), :jump_unless_zero(0)]
    14 => [
      :load(address),
      :add_number(0 -% ((number & stored_bits) | 1)),
      :jump_unless_zero(0),
      :win,
    ]
    else => if rng.chance(0.5) { [:jump(0)] } else { [:jump_if_zero(0), :end_frame] }
  }
}
