// The search of src/search.stet, with the same findings, in far less time.
//
// A save's 64 choices of buttons are played side by side, and each hold goes on from where the one
// before it stopped. That one left all of each lane's memory seen, so only what the lanes have
// written since then can be new.
part proofs/fast_search

import masks
import ./archive { Capacity }
import ./circuit { Circuit, Store, max_cells, max_stores }
import ./fans { Fans, Hold, SaveNumber }
import ./lanes {
  Cells, Game, Lane, Lanes, Row, Wires, has_cells, has_wires, holds, lane_count, lanes_where,
  row_of,
}
import ./machine { Address, Memory, State, memory_size }
import ./search { Effort, Findings, button_choices, hold_lengths, longest_hold }
import ./sieve { Sieve }
import ./wiring { Frame }

// Lanes are in the order that the plain search tries the buttons.
const lane_buttons: Row = row_of(lane => button_choices[lane])

// Each hold is twice the one before, so it adds at most this many frames.
const longest_stretch = longest_hold / 2

// For speed, pass a constant game, and call this from a `simd fn`.
pub inline fn explore(game: Game, capacity: Capacity) -> Findings {
  var robot = Robot { fans: Fans.new(capacity, game.circuit.inputs.size), sieve: Sieve.new() }
  var writes = Writes {}

  // The saves made at a frame have the numbers from its item up to the next.
  var first_numbers: List<Size> = [0], frame = 0
  while not robot.is_finished(frame) {
    frame += 1
    first_numbers.push(robot.fans.next_number())
    for length in hold_lengths {
      start_frame = frame - length
      if start_frame < 0 { continue }
      for number in first_numbers[start_frame]..first_numbers[start_frame + 1] {
        if number < robot.fans.first_number { continue }
        robot.branch(
          game,
          Branching { parent: SaveNumber(number), start_frame, length },
          edit writes,
        )
      }
    }

    if frame >= longest_hold {
      robot.fans.drop_before(first_numbers[frame - longest_hold + 1])
    }
  }

  robot.findings()
}

type Win { last_hold: Hold, frames: Size }

type Robot { fans: Fans, sieve: Sieve, best: Win? = none, frames: Size = 0, branches: Size = 0 }

// The 64 branches that hold each choice of buttons for `length` frames, from one save.
type Branching { parent: SaveNumber, start_frame: Size, length: Size }

fn Branching.hold(self, lane: Lane, frames: Size) -> Hold {
  Hold { parent: @parent, buttons: lane_buttons[lane], frames: u8(frames) }
}

// The first `count` of the stores are the indexed ones since the hold before, in order.
type Writes {
  stores: [StoreRows; longest_stretch * max_stores] = [StoreRows {}; longest_stretch * max_stores],
  count: Size = 0,
  inputs: Cells = [[0; lane_count]; max_cells],
  outputs: Cells = [[0; lane_count]; max_cells],
  scratch: Memory = [0; memory_size],
}

type StoreRows { addresses: Row = [0; lane_count], values: Row = [0; lane_count], lanes: Lanes = 0 }

fn Robot.is_finished(self, frame: Int) -> Bool {
  earliest_win = frame - longest_hold + 2
  @fans.size() == 0 or (@best is some(best) and best.frames <= earliest_win)
}

fn Robot.findings(self) -> Findings {
  effort = Effort {
    frames: @frames,
    branches: @branches,
    kept: @fans.next_number() - 1,
    most_archived: @fans.largest_size(),
  }

  Findings { best: @best.map(best => @fans.route(best.last_hold)), effort }
}

inline fn Robot.branch(edit self, game: Game, branching: Branching, edit writes: Writes) {
  input_count = game.circuit.inputs.size
  var suspects = @play(game, branching, edit writes)
  while suspects != 0 {
    lane = masks.first_set_bit(suspects)
    suspects = masks.clear_first_set_bit(suspects)
    if writes.record(game.circuit, lane, edit @sieve) {
      @fans.add(branching.hold(lane, branching.length), input_count, at => writes.inputs[at][lane])
    }
  }
}

// Plays the frames that this hold adds to the last. Returns the lanes that may show something new,
// which leaves out those that have won.
inline fn Robot.play(edit self, game: Game, branching: Branching, edit writes: Writes) -> Lanes {
  circuit = game.circuit
  var inputs = @fans.inputs_of(branching.parent, circuit.inputs.size)
  var winners = @fans.winners_of(branching.parent), suspects: Lanes = 0
  writes.count = 0
  for held in branching.length / 2 + 1..=branching.length {
    wires = game.run_frame(edit inputs, lane_buttons)
    suspects |= writes.add_frame(circuit, wires, @sieve)
    won = lanes_where(lane => not holds(circuit.is_unwon, wires, lane)) & ~winners.lanes
    if won != 0 {
      winners.add(won, held)
      @count_win(branching.hold(masks.first_set_bit(won), held), branching.start_frame + held)
    }
  }

  @fans.update(branching.parent, circuit.inputs.size, inputs, winners)
  @branches += lane_count
  @frames += winners.frames + (lane_count - winners.lanes.count_ones()) * branching.length
  for at in 0..circuit.inputs.size { writes.inputs[at] = inputs[at] }
  for at in 0..circuit.outputs.size {
    suspects |= @sieve.new_at(circuit.outputs[at].address, writes.outputs[at])
  }

  suspects & ~winners.lanes
}

fn Robot.count_win(edit self, last_hold: Hold, frames: Size) {
  if @best is some(best) and best.frames <= frames { return }
  @best = Win { last_hold, frames }
}

// Takes down what a frame wrote, and returns the lanes in which a store may have left a new value.
inline fn Writes.add_frame(edit self, circuit: Circuit, wires: Wires, sieve: Sieve) -> Lanes {
  claim every lane: Lane {
    if are_old((old self).made(), lane, sieve) and not has_bit(result, lane) {
      are_old(@made(), lane, sieve)
    }
  }

  claim every lane: Lane, frame: Frame, after: State {
    if identical(frame.circuit, circuit)
        and circuit.is_well_formed()
        and has_wires(wires, lane, circuit.gates.size, frame)
        and frame.spares_cells()
        and frame.gives(after)
        and explain((old self).made(), lane, circuit, sieve, frame.memory) {
      @explains(lane, circuit, sieve, after.memory)
    }
  }

  var suspects: Lanes = 0
  for at in 0..circuit.outputs.size { @outputs[at] = wires[circuit.outputs[at].value] }
  for at in 0..circuit.stores.size {
    invariant every lane: Lane {
      if are_old((old self).made(), lane, sieve) and not has_bit(suspects, lane) {
        are_old(@made(), lane, sieve)
      }
    }

    invariant every lane: Lane, frame: Frame {
      if identical(frame.circuit, circuit)
          and circuit.is_well_formed()
          and has_wires(wires, lane, circuit.gates.size, frame)
          and frame.spares_cells()
          and explain((old self).made(), lane, circuit, sieve, frame.memory) {
        every address: Address {
          if last_stored(@made(), lane, address) is some(value) {
            frame.stored(at, address) == value and not circuit.has_output(address)
          } else {
            circuit.has_output(address) or sieve.has(address, frame.stored(at, address))
          }
        }
      }
    }

    store = StoreRows.of(circuit.stores[at], wires)
    suspects |= store.lanes & sieve.maybe_new(store.addresses, store.values)
    spec before = @made()
    @stores[@count] = store
    @count += 1
    prove @made()[..@count - 1] == before
    prove every lane: Lane, address: Address {
      last_stored(@made(), lane, address)
        == if store.hits(lane, address) {
          some(store.values[lane])
        } else {
          last_stored(before, lane, address)
        }
    }
  }

  suspects
}

inline fn StoreRows.of(store: Store, wires: Wires) -> StoreRows {
  lanes = lanes_where(lane => not holds(store.is_skipped, wires, lane))
  StoreRows { addresses: wires[store.address], values: wires[store.value], lanes }
}

fn StoreRows.happens_in(self, lane: Lane) -> Bool { ((@lanes >> lane) & 1) == 1 }

// Records the values that a lane's writes left in its memory, and returns whether any was new.
inline fn Writes.record(edit self, circuit: Circuit, lane: Lane, edit sieve: Sieve) -> Bool {
  claim every memory: Memory {
    if (old self).explains(lane, circuit, old sieve, memory) {
      is_recording(sieve, old sieve, memory, result) and sieve.has_all(memory)
    }
  }

  claim has_grown(sieve, old sieve)

  var is_new = false
  for at in 0..circuit.outputs.size {
    invariant has_grown(sieve, old sieve)
    invariant every done in 0..at {
      done < max_cells and sieve.has(circuit.outputs[done].address, @outputs[done][lane])
    }

    invariant every memory: Memory {
      if (old self).explains(lane, circuit, old sieve, memory) {
        is_recording(sieve, old sieve, memory, is_new)
      }
    }

    is_new = sieve.record_by_address(circuit.outputs[at].address, @outputs[at][lane]) | is_new
  }

  // A value that was overwritten was never shown, so each address is read back after all the
  // stores.
  for _at, store in @stores[..@count] {
    invariant every address: Address {
      if last_stored(@made()[.._at], lane, address) is some(value) { @scratch[address] == value }
    }

    if store.happens_in(lane) { @scratch[store.addresses[lane]] = store.values[lane] }
  }

  spec with_outputs = sieve
  for _at, store in @stores[..@count] {
    invariant has_grown(sieve, with_outputs)
    invariant every address: Address {
      if last_stored(@made()[.._at], lane, address) is not none {
        sieve.has(address, @scratch[address])
      }
    }

    invariant every memory: Memory {
      if (old self).explains(lane, circuit, old sieve, memory) {
        is_recording(sieve, old sieve, memory, is_new)
      }
    }

    address = store.addresses[lane]
    if store.happens_in(lane) { is_new = sieve.record(address, @scratch[address]) | is_new }
  }

  is_new
}
