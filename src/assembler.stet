// Builds a cartridge by calls, so that nobody has to count instructions to aim a jump.
import ./machine { Cartridge, Instruction, code_size }

pub type Assembler { code: List<Instruction> = [] }

pub fn Assembler.new() -> Assembler { Assembler {} }

pub fn Assembler.emit(edit self, instructions: [Instruction]) { @code.extend(instructions) }

// The code that `body` emits runs only if A is 0.
pub fn Assembler.if_zero(edit self, body: fn(edit Assembler)) {
  @jump_over(target => :jump_unless_zero(target), body)
}

// The code that `body` emits runs only if A isn't 0.
pub fn Assembler.unless_zero(edit self, body: fn(edit Assembler)) {
  @jump_over(target => :jump_if_zero(target), body)
}

fn Assembler.jump_over(edit self, jump_to: fn(u8) -> Instruction, body: fn(edit Assembler)) {
  jump_at = @code.size
  @code.push(:end_frame)  // This holds the jump's place until its target is known.
  body(edit self)
  @code[jump_at] = jump_to(@next_address())
}

fn Assembler.next_address(self) -> u8 { u8.of(@code.size) else panic("the program is too long") }

// The frame ends after the last instruction that was emitted.
pub fn Assembler.finish(self, take data: List<u8>) -> Cartridge {
  var code = [Instruction.end_frame; code_size]
  code[..@next_address()].copy_from(@code)
  Cartridge { code, data }
}
