// Plays one frame from a save, with each choice of buttons.
import ./circuit { max_cells }
import ./lanes { Cells, Game, Lane, Lanes, Row, holds, lane_count, lanes_where, row_of }
import ./search { button_choices }

// A save holds only the circuit's inputs, which are all the memory that a later frame can depend
// on. The rest of it is 0.
pub type Save = [u8; max_cells]

pub const power_on: Save = [0; max_cells]

// Lanes are in the order that ties are settled.
const lane_buttons: Row = row_of(lane => button_choices[lane])

// Where each lane's buttons led.
pub type Step { inputs: Cells, input_count: Size, pub readonly winners: Lanes }

pub inline fn Step.of(game: Game, parent: Save) -> Step {
  input_count = game.circuit.inputs.size
  var inputs: Cells = [[0; lane_count]; max_cells]
  for at in 0..input_count { inputs[at] = [parent[at]; lane_count] }
  wires = game.run_frame(edit inputs, lane_buttons)
  winners = lanes_where(lane => not holds(game.circuit.is_unwon, wires, lane))
  Step { inputs, input_count, winners }
}

pub inline fn Step.save(self, lane: Lane) -> Save {
  var save: Save = [0; max_cells]
  for at in 0..@input_count { save[at] = @inputs[at][lane] }
  save
}

// The lanes whose save isn't the one that they have in the other step.
pub inline fn Step.lanes_unlike(self, other: Step) -> Lanes {
  var unlike: Lanes = 0
  for at in 0..@input_count {
    unlike |= lanes_where(lane => @inputs[at][lane] != other.inputs[at][lane])
  }

  unlike
}
