import sim
import tasks

test "each jump lands just after its body, even when they nest" {
  var program = Assembler.new()
  program.emit([:read_buttons])
  program.unless_zero((edit outer) => {
    outer.emit([:halve])
    outer.if_zero((edit inner) => inner.emit([:win]))
    outer.emit([:store(0)])
  })

  cartridge = program.finish([7])
  expected: List<Instruction> = [
    :read_buttons,
    :jump_if_zero(6),
    :halve,
    :jump_unless_zero(5),
    :win,
    :store(0),
    :end_frame,
  ]

  expect cartridge.code[..7] == expected and cartridge.data == [7]
}

fn assemble_halves(count: Size) -> Cartridge {
  var program = Assembler.new()
  program.emit(List.filled(count, Instruction.halve))
  program.finish([])
}

test "a program has to leave room for the end of the frame" {
  expect assemble_halves(255).code[255] == :end_frame
  sim.allow_panics(1)
  expect tasks.isolated(() => assemble_halves(256)) fails _
}
