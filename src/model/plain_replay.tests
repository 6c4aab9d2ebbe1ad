import /src/assembler { Assembler }

test "a replay stops at the frame that wins" {
  var program = Assembler.new()
  program.emit([:read_buttons, :store(0)])
  program.unless_zero((edit pressed) => pressed.emit([:win]))
  cartridge = program.finish([])
  lost = play(cartridge, [0, 0], _ => {})
  expect lost.frames == 2 and not lost.state.has_won

  var watched = List<(u8, Bool)>()
  won = play(cartridge, [0, 9, 3], state => watched.push((state.memory[0], state.has_won)))
  expect won.frames == 2 and won.state.has_won
  expect watched == [(0, false), (9, true)]
}
