// Plays one frame from a save, with each choice of buttons.
import ./circuit { max_cells }
import ./lanes {
  Cells, Game, Lane, Lanes, buttons_in, has_wires, holds, lane_buttons, lane_count, lanes_where,
}
import ./machine { State }

// The solver's save holds only the circuit's inputs, which are all the memory that a later frame
// can depend on. The rest of it is 0.
pub type CompactSave = [u8; max_cells]

pub spec fn is_save_of(save: CompactSave, game: Game, state: State) -> Bool {
  not state.has_won
    and every at, cell in game.circuit.inputs { save[at] == state.memory[cell.address] }
}

pub fn save_of(game: Game, state: State) -> CompactSave {
  claim state.has_won or is_save_of(result, game, state)

  var save: CompactSave = [0; max_cells]
  for at, cell in game.circuit.inputs { save[at] = state.memory[cell.address] }
  save
}

// Where each lane's buttons led.
pub type Step { inputs: Cells, input_count: Size, pub readonly winners: Lanes }
  claim @input_count <= max_cells

pub spec fn Step.is_from(self, game: Game, state: State) -> Bool {
  every lane: Lane {
    next = state.after_frame(game.cartridge, buttons_in(lane))
    has_bit(@winners, lane) == next.has_won
      and (next.has_won or is_save_of(@save(lane), game, next))
  }
}

pub inline fn Step.of(game: Game, parent: CompactSave) -> Step {
  // Each lane gives what the console would, from any state that the parent is a save of.
  claim every state: State {
    if is_save_of(parent, game, state) { result.is_from(game, state) }
  }

  input_count = game.circuit.inputs.size
  var inputs: Cells = [[0; lane_count]; max_cells]
  for at in 0..input_count { inputs[at] = [parent[at]; lane_count] }
  wires = game.run_frame(edit inputs, lane_buttons)
  prove every state: State, lane: Lane {
    if is_save_of(parent, game, state) {
      frame = game.frame(state, buttons_in(lane))
      has_wires(wires, lane, game.circuit.gates.size, frame)
        and frame.gives(state.after_frame(game.cartridge, buttons_in(lane)))
    }
  } by {
    lanes.frame_is_right(game, state, buttons_in(lane))
  }

  winners = lanes_where(lane => not holds(game.circuit.is_unwon, wires, lane))
  Step { inputs, input_count, winners }
}

pub inline fn Step.save(self, lane: Lane) -> CompactSave {
  claim every at in 0..max_cells {
    result[at] == if at < @input_count { @inputs[at][lane] } else { 0 }
  }

  var save: CompactSave = [0; max_cells]
  for at in 0..@input_count { save[at] = @inputs[at][lane] }
  save
}

// The lanes whose save isn't the one that they have in the other step.
pub inline fn Step.lanes_unlike(self, other: Step) -> Lanes {
  require @input_count == other.input_count
  claim every lane: Lane { has_bit(result, lane) or @save(lane) == other.save(lane) }

  var unlike: Lanes = 0
  for at in 0..@input_count {
    invariant every lane: Lane {
      has_bit(unlike, lane)
        or every done in 0..at { @inputs[done][lane] == other.inputs[done][lane] }
    }

    unlike |= lanes_where(lane => @inputs[at][lane] != other.inputs[at][lane])
  }

  unlike
}
