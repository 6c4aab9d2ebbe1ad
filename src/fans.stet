// The search's archive. Each save in it is a fan: a console for each choice of buttons, which
// all start from the saved state and are played further for each longer hold.
import ./circuit
import ./lanes { Cells, Lanes, Row, lane_count }
import ./machine { Buttons }
import ./route { Route, with_hold }
import ./terms { Capacity }

// Saves are numbered as they arrive, and power-on is 0. Each of the others uses up one of the
// 65,280 pairs of an address and a value that isn't 0.
pub type SaveNumber = u16

// The last hold of a route, and the save that it started from.
pub data Hold { parent: SaveNumber, buttons: Buttons, frames: u8 }

// The route that ends with this hold, given each save's. A hold of no frames stands for power-on.
pub spec fn Hold.route(self, routes: [Route]) -> [Buttons] {
  if @frames > 0 and @parent < routes.size {
    with_hold(routes[@parent], @buttons, @frames)
  } else {
    []
  }
}

// The lanes of a fan that have won, and the frames that they took, added together.
pub data Winners { lanes: Lanes = 0, frames: Size = 0 }

pub fn Winners.add(edit self, lanes: Lanes, frames: Size) {
  @lanes |= lanes
  @frames += lanes.count_ones() * frames
}

// A dropped save's slot is used again, so there are only as many as were needed at one time.
type Slot = u16

// The hold that led to a save, and the slot that has its fan until it's dropped.
type SaveEntry { hold: Hold, slot: Slot }

// Room that's reserved costs no memory until it's used, while a list that grows leaves its old
// copies behind. These aren't limits.
const reserved_slots = 256
const reserved_saves = 2048

pub type Fans {
  pub readonly capacity: Capacity,
  pub readonly first_number: Size = 0,
  saves: List<SaveEntry> = [],  // by number, including those that were dropped
  inputs: List<Row> = [],       // `input_count` rows for each slot
  winners: List<Winners> = [],  // by slot
  free_slots: List<Slot> = [],
  pub readonly input_count: ProofOnly<Size>,
  pub readonly routes: ProofOnly<List<Route>> = proof_only([]),  // by number
}
  claim @first_number <= @saves.size == @routes.size
  claim @saves.size - @first_number + @free_slots.size == @winners.size <= @capacity
  claim @winners.size <= @saves.size
  claim @inputs.size == @winners.size * @input_count and @input_count <= circuit.max_cells
  claim are_linked(@saves, @routes)
  claim are_apart(@saves, @first_number, @free_slots, @winners.size)

// Each save's hold leads from an earlier save's route to its own.
spec fn are_linked(saves: [SaveEntry], routes: [Route]) -> Bool {
  opaque

  saves.size == routes.size and every number, save in saves {
    (save.hold.frames == 0 or save.hold.parent < number)
      and routes[number] == save.hold.route(routes)
  }
}

// No slot belongs to two saves, or is free while it belongs to one, or is free twice.
spec fn are_apart(saves: [SaveEntry], first_number: Size, free: [Slot], slots: Int) -> Bool {
  (every number in first_number..saves.size {
    saves[number].slot < slots
      and (every earlier in first_number..number { saves[earlier].slot != saves[number].slot })
      and every slot in free { slot != saves[number].slot }
  })
    and every at, slot in free {
      slot < slots and every earlier in 0..at { free[earlier] != slot }
    }
}

// All that the archive holds of one save.
pub spec data Fan { inputs: [Row], winners: Winners }

pub spec fn Fans.has(self, number: Int) -> Bool { @first_number <= number < @routes.size }

pub spec fn Fans.fan(self, number: Int) -> Fan {
  opaque

  if not @has(number) { return Fan { inputs: [], winners: Winners {} } }
  slot = @saves[number].slot
  start = slot * @input_count
  Fan { inputs: @inputs[start..start + @input_count], winners: @winners[slot] }
}

// The save was just made, and each lane has these inputs.
pub spec fn Fan.is_fresh(self, input_count: Size, input: fn(Size) -> u8) -> Bool {
  @winners == Winners {} and @inputs.size == input_count and every at in 0..input_count {
    every lane in 0..lane_count { @inputs[at][lane] == input(at) }
  }
}

// The archive starts with the state at power-on. Every call has to pass the same `input_count`,
// which isn't a field so that the loops over it can be unrolled.
pub inline fn Fans.new(capacity: Capacity, input_count: Size) -> Fans {
  proved require input_count <= circuit.max_cells
  claim result.capacity == capacity and result.input_count == input_count
  claim result.first_number == 0 and result.routes.size == 1 and result.routes[0].is_empty()
  claim result.fan(0).is_fresh(input_count, _ => 0)

  var fans = Fans { capacity, input_count: proof_only(input_count) }
  fans.inputs.reserve(min(capacity, reserved_slots) * input_count)
  fans.winners.reserve(min(capacity, reserved_slots))
  fans.saves.reserve(reserved_saves)
  fans.add(Hold { parent: 0, buttons: 0, frames: 0 }, input_count, _ => 0)
  fans
}

pub fn Fans.next_number(self) -> Size { @saves.size }

pub fn Fans.size(self) -> Int { @saves.size - @first_number }

// The slots that were ever needed at one time.
pub fn Fans.largest_size(self) -> Size { @winners.size }

// Adds the save that a hold led to, given the value of each input. A full archive drops its oldest.
pub inline fn Fans.add(edit self, hold: Hold, input_count: Size, input: fn(Size) -> u8) {
  proved require input_count == @input_count, hold.frames == 0 or hold.parent < @routes.size
  claim @routes == old @routes + [hold.route(old @routes)]
  claim @first_number == old @first_number + if (old self).size() == @capacity { 1 } else { 0 }
  claim @largest_size() == max((old self).largest_size(), @size())

  // The new save gets nothing from the last one in its slot, and no other save is altered.
  claim @fan(old @routes.size).is_fresh(input_count, input)
  claim every number in @first_number..old @routes.size { @fan(number) == (old self).fan(number) }

  if @size() == @capacity { @drop_before(@first_number + 1) }
  slot = @free_slots.pop() else new_slot(edit @inputs, edit @winners, input_count)
  @saves.push(SaveEntry { hold, slot })
  @routes = proof_only(@routes + [hold.route(@routes)])
  @winners[slot] = Winners {}
  for at in 0..input_count { @inputs[slot * input_count + at] = [input(at); lane_count] }
}

fn new_slot(edit inputs: List<Row>, edit winners: List<Winners>, input_count: Size) -> Slot {
  inputs.grow_by(input_count, [0; lane_count])
  winners.push(Winners {})
  Slot(winners.size - 1)
}

pub inline fn Fans.drop_before(edit self, number: Size) {
  claim @first_number == max(old @first_number, number)
  claim every kept in @first_number..@routes.size { @fan(kept) == (old self).fan(kept) }

  while @first_number < number {
    @free_slots.push(@saves[@first_number].slot)
    @first_number += 1
  }
}

pub inline fn Fans.inputs_of(self, number: SaveNumber, input_count: Size) -> Cells {
  proved require input_count == @input_count
  claim @has(number) and result[..input_count] == @fan(number).inputs

  rows = @inputs[@slot_of(number) * input_count..][..input_count]
  var inputs: Cells = [[0; lane_count]; circuit.max_cells]
  for at in 0..input_count { inputs[at] = rows[at] }
  inputs
}

pub inline fn Fans.winners_of(self, number: SaveNumber) -> Winners {
  claim result == @fan(number).winners

  @winners[@slot_of(number)]
}

// Keeps where a save's fan has got to.
pub inline fn Fans.update(
  edit self,
  number: SaveNumber,
  input_count: Size,
  inputs: Cells,
  winners: Winners,
) {
  proved require input_count == @input_count
  claim @fan(number) == Fan { inputs: inputs[..input_count], winners }
  claim every other in @first_number..@routes.size {
    other == number or @fan(other) == (old self).fan(other)
  }

  slot = @slot_of(number)
  @winners[slot] = winners
  edit rows = @inputs[slot * input_count..][..input_count]
  for at in 0..input_count { rows[at] = inputs[at] }
}

inline fn Fans.slot_of(self, number: SaveNumber) -> Slot {
  require number >= @first_number

  @saves[number].slot
}

// The route from power-on that ends with this hold.
pub fn Fans.route(self, last: Hold) -> Route {
  claim result == last.route(@routes)

  var route = List<Buttons>(), hold = last
  while hold.frames > 0 {
    invariant hold.route(@routes) + route.reversed() == last.route(@routes)

    route.grow_by(hold.frames, hold.buttons)
    hold = @saves[hold.parent].hold
  }

  route.reverse()
  route
}
