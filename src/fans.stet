// The fast search's archive. Each save in it is a fan: a console for each choice of buttons, which
// all start from the saved state and are played further for each longer hold.
import ./archive { Capacity }
import ./circuit
import ./lanes { Cells, Lanes, Row, lane_count }
import ./machine { Buttons }
import ./route { Route }

// Saves are numbered as they arrive, and power-on is 0. Each of the others uses up one of the
// 65,280 pairs of an address and a value that isn't 0.
pub type SaveNumber = u16

// The last hold of a route, and the save that it started from.
pub data Hold { parent: SaveNumber, buttons: Buttons, frames: u8 }

// The lanes of a fan that have won, and the frames that they took, added together.
pub data Winners { lanes: Lanes = 0, frames: Size = 0 }

pub fn Winners.add(edit self, lanes: Lanes, frames: Size) {
  @lanes |= lanes
  @frames += lanes.count_ones() * frames
}

// A dropped save's slot is used again, so there are only as many as were needed at one time.
type Slot = u16

type Save { hold: Hold, slot: Slot }

// Room that's reserved costs no memory until it's used, while a list that grows leaves its old
// copies behind. These aren't limits.
const reserved_slots = 256
const reserved_saves = 2048

pub type Fans {
  capacity: Capacity,
  pub readonly first_number: Size = 0,
  saves: List<Save> = [],       // by number, including those that were dropped
  inputs: List<Row> = [],       // `input_count` rows for each slot
  winners: List<Winners> = [],  // by slot
  free_slots: List<Slot> = [],
}

// The archive starts with the state at power-on. Every call has to pass the same `input_count`,
// which isn't a field so that the loops over it can be unrolled.
pub inline fn Fans.new(capacity: Capacity, input_count: Size) -> Fans {
  var fans = Fans { capacity }
  fans.inputs.reserve(min(capacity, reserved_slots) * input_count)
  fans.winners.reserve(min(capacity, reserved_slots))
  fans.saves.reserve(reserved_saves)
  fans.add(Hold { parent: 0, buttons: 0, frames: 0 }, input_count, _ => 0)
  fans
}

pub fn Fans.next_number(self) -> Size { @saves.size }

pub fn Fans.size(self) -> Int { @saves.size - @first_number }

// The slots that were ever needed at one time.
pub fn Fans.largest_size(self) -> Size { @winners.size }

// Adds the save that a hold led to, given the value of each input. A full archive drops its oldest.
pub inline fn Fans.add(edit self, hold: Hold, input_count: Size, input: fn(Size) -> u8) {
  if @size() == @capacity { @drop_before(@first_number + 1) }
  slot = @free_slots.pop() else @new_slot(input_count)
  @saves.push(Save { hold, slot })
  @winners[slot] = Winners {}
  for at in 0..input_count { @inputs[slot * input_count + at] = [input(at); lane_count] }
}

fn Fans.new_slot(edit self, input_count: Size) -> Slot {
  @inputs.grow_by(input_count, [0; lane_count])
  @winners.push(Winners {})
  Slot(@winners.size - 1)
}

pub inline fn Fans.drop_before(edit self, number: Size) {
  while @first_number < number {
    @free_slots.push(@saves[@first_number].slot)
    @first_number += 1
  }
}

pub inline fn Fans.inputs_of(self, number: SaveNumber, input_count: Size) -> Cells {
  rows = @inputs[@slot_of(number) * input_count..][..input_count]
  var inputs: Cells = [[0; lane_count]; circuit.max_cells]
  for at in 0..input_count { inputs[at] = rows[at] }
  inputs
}

pub inline fn Fans.winners_of(self, number: SaveNumber) -> Winners { @winners[@slot_of(number)] }

// Keeps where a save's fan has got to.
pub inline fn Fans.update(
  edit self,
  number: SaveNumber,
  input_count: Size,
  inputs: Cells,
  winners: Winners,
) {
  slot = @slot_of(number)
  @winners[slot] = winners
  edit rows = @inputs[slot * input_count..][..input_count]
  for at in 0..input_count { rows[at] = inputs[at] }
}

inline fn Fans.slot_of(self, number: SaveNumber) -> Slot {
  require number >= @first_number

  @saves[number].slot
}

// The route from power-on that ends with this hold.
pub fn Fans.route(self, last: Hold) -> Route {
  var route = List<Buttons>(), hold = last
  while hold.frames > 0 {
    route.grow_by(hold.frames, hold.buttons)
    hold = @saves[hold.parent].hold
  }

  route.reverse()
  route
}
