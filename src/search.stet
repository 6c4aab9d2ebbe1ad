// The robot that `search` runs. It knows a console's buttons, memory and win signal, and nothing
// about the game. src/model/plain_search.stet is a slow model of it, which is easier to read first.
//
// A branch restores a save, holds some buttons for a few frames, and is kept only if the memory
// then shows something new. Only the first branch to show a value gets credit for it, so branches
// are tried in order of the frame at which they end. That way the quickest one is first, and a
// shortcut isn't thrown away because the long way round was found earlier.
//
// A save's 64 choices of buttons are played side by side, and each hold goes on from where the one
// before it stopped. That one left all of each lane's memory seen, so only what the lanes have
// written since then can be new.
part proofs/search

import masks
import ./circuit { Circuit, Store, max_cells, max_stores }
import ./fans { Fan, Fans, Hold, SaveNumber }
import ./lanes {
  Cells, Game, Lane, Lanes, Row, Wires, buttons_in, has_cells, has_wires, holds, lane_buttons,
  lane_count, lane_of, lanes_where, row_of,
}
import ./machine { Address, Buttons, Memory, State, memory_size }
import ./playback { after_hold, played, wins_exactly }
import ./route { Route, with_hold }
import ./rules {
  History, are_rightly_kept, has_no_faster_win, has_nothing_new, is_branch_of, is_shown,
  shows_something_new, wins_within,
}
import ./sieve { Sieve }
import ./terms { Capacity, Effort, Findings, hold_lengths, longest_hold }
import ./wiring { Frame }

// Each hold is twice the one before, so it adds at most this many frames.
const longest_stretch = longest_hold / 2

// For speed, pass a constant game, and call this from a `simd fn`.
pub inline fn explore(game: Game, capacity: Capacity) -> Findings {
  claim if result.best is some(best) { wins_exactly(game.cartridge, best) }
  claim result.effort.most_archived <= min(capacity, result.effort.kept)
  claim any history: History { history.accounts_for(game.cartridge, capacity, result) }

  var robot = Robot { fans: Fans.new(capacity, game.circuit.inputs.size), sieve: Sieve.new() }
  var writes = Writes {}
  proof starts_sound(robot, game)

  // The saves made at a frame have the numbers from its item up to the next.
  var first_numbers: List<Size> = [0], frame = 0
  while not robot.is_finished(frame) {
    // Each fan is what restoring its save would give, and has had just the holds that are due.
    invariant robot.is_sound(game)
      and robot.fans.capacity == capacity
      and are_by_frame(robot.fans.routes, first_numbers, frame)
      and robot.is_on_time(frame, 0, 0)
      and robot.has_no_stale_save(frame)

    frame += 1
    first_numbers.push(robot.fans.next_number())
    for length in hold_lengths {
      robot.branch_all(game, first_numbers, frame, length, edit writes)
    }

    if frame >= longest_hold {
      robot.fans.drop_before(first_numbers[frame - longest_hold + 1])
    }
  }

  findings = robot.findings()
  proof finished(robot, game, first_numbers, frame, findings)
  findings
}

type Win { last_hold: Hold, frames: Size }

type Robot {
  fans: Fans,
  sieve: Sieve,
  best: Win? = none,
  frames: Size = 0,
  branches: Size = 0,
  held: ProofOnly<List<Int>> = proof_only([0]),  // the longest hold that each save has had
}

// The 64 branches that hold each choice of buttons for `length` frames, from one save.
type Branching { parent: SaveNumber, start_frame: Size, length: Size }

fn Branching.hold(self, lane: Lane, frames: Size) -> Hold {
  Hold { parent: @parent, buttons: lane_buttons[lane], frames: u8(frames) }
}

// The first `count` of the stores are the indexed ones since the hold before, in order.
type Writes {
  stores: [StoreRows; longest_stretch * max_stores] = [StoreRows {}; longest_stretch * max_stores],
  count: Size = 0,
  inputs: Cells = [[0; lane_count]; max_cells],
  outputs: Cells = [[0; lane_count]; max_cells],
  scratch: Memory = [0; memory_size],
}

type StoreRows { addresses: Row = [0; lane_count], values: Row = [0; lane_count], lanes: Lanes = 0 }

fn Robot.is_finished(self, frame: Int) -> Bool {
  earliest_win = frame - longest_hold + 2
  @fans.size() == 0 or (@best is some(best) and best.frames <= earliest_win)
}

fn Robot.findings(self) -> Findings {
  claim @reports(result)

  effort = Effort {
    frames: @frames,
    branches: @branches,
    kept: @fans.next_number(),
    most_archived: @fans.largest_size(),
  }

  Findings { best: @best.map(best => @fans.route(best.last_hold)), effort }
}

// Tries every choice of buttons, for `length` frames, on each save that's that many frames old.
inline fn Robot.branch_all(
  edit self,
  game: Game,
  first_numbers: [Size],
  frame: Int,
  length: Size,
  edit writes: Writes,
) {
  proved require @is_sound(game) and hold_lengths.has(length)
  proved require are_by_frame(@fans.routes, first_numbers, frame) and @is_on_time(frame, length, 0)
  claim @is_sound(game) and @fans.capacity == old @fans.capacity
  claim are_by_frame(@fans.routes, first_numbers, frame) and @is_on_time(frame, length / 2, 0)

  start_frame = frame - length
  if start_frame < 0 { return }
  for number in first_numbers[start_frame]..first_numbers[start_frame + 1] {
    invariant are_by_frame(@fans.routes, first_numbers, frame)
      and @is_on_time(frame, length, number)

    if number < @fans.first_number { continue }
    @branch(game, Branching { parent: SaveNumber(number), start_frame, length }, edit writes)
  }
}

inline fn Robot.branch(edit self, game: Game, branching: Branching, edit writes: Writes) {
  spec route = (old @fans).routes[branching.parent]
  spec length = branching.length
  proved require @is_sound(game) and @fans.has(branching.parent) and hold_lengths.has(length)
  proved require route.size == branching.start_frame and @held.get(branching.parent) == length / 2
  claim @is_sound(game)
  claim @has_branched(old self, branching)

  // Every win among these branches is counted, and the best one never gets slower.
  claim has_counted(@best, game, route, length) and is_no_slower(@best, old @best)

  // Each branch that didn't win now shows nothing that the kept states don't.
  claim has_seen(@sieve, game, route, length)

  input_count = game.circuit.inputs.size
  var suspects = @play(game, branching, edit writes)
  @held = proof_only(@held.with_item_at(branching.parent, length))
  while suspects != 0 {
    invariant are_faithful(@fans, game, @held) and remembers(@sieve, game, @fans.routes)
    invariant @has_branched(old self, branching) and has_grown(@sieve, old @sieve)
    invariant writes.is_left_to_record(suspects, @sieve, game, route, length)

    lane = masks.first_set_bit(suspects)
    suspects = masks.clear_first_set_bit(suspects)
    spec earlier = @sieve
    is_new = writes.record(game.circuit, lane, edit @sieve)
    proof recorded(@sieve, earlier, game, @fans.routes, branching.parent, lane, length, is_new)
    if is_new {
      @fans.add(branching.hold(lane, branching.length), input_count, at => writes.inputs[at][lane])
      @held = proof_only(@held + [0])
      proof starts_faithful(
        @fans.fan(@held.size - 1),
        game,
        with_hold(route, buttons_in(lane), length),
      )
    }
  }

  prove every number, kept in (old @fans).routes {
    has_tried(@sieve, @best, game, kept, (old @held)[number])
  } by {
    stays_tried(@sieve, @best, old self, game, kept, (old @held)[number])
  }

  proof tried_further(@sieve, @best, game, route, length)
}

// Plays the frames that this hold adds to the last. Returns the lanes that may show something new,
// which leaves out those that have won.
inline fn Robot.play(edit self, game: Game, branching: Branching, edit writes: Writes) -> Lanes {
  spec route = (old @fans).routes[branching.parent]
  proved require @fans.has(branching.parent) and @fans.input_count == game.circuit.inputs.size
  proved require route.size == branching.start_frame and 1 <= branching.length <= longest_hold
  proved require is_faithful(@fans.fan(branching.parent), game, route, branching.length / 2)
  proved require has_seen(@sieve, game, route, branching.length / 2)
  proved require has_counted(@best, game, route, branching.length / 2)
    and is_real(@best, game, @fans.routes)

  // Going on from the last hold gives just what restoring the parent would, and alters no other
  // save.
  claim is_faithful(@fans.fan(branching.parent), game, route, branching.length)
  claim every other in @fans.first_number..@fans.routes.size {
    other == branching.parent or @fans.fan(other) == (old @fans).fan(other)
  }

  // Every win is counted, and the best one never gets slower.
  claim is_real(@best, game, @fans.routes) and is_no_slower(@best, old @best)
  claim has_counted(@best, game, route, branching.length)

  claim writes.is_left_to_record(result, @sieve, game, route, branching.length)

  circuit = game.circuit
  var inputs = @fans.inputs_of(branching.parent, circuit.inputs.size)
  var winners = @fans.winners_of(branching.parent), suspects: Lanes = 0
  writes.count = 0
  for held in branching.length / 2 + 1..branching.length + 1 {
    invariant are_consoles(inputs, winners.lanes, game, route, held - 1)
    invariant is_real(@best, game, @fans.routes) and is_no_slower(@best, old @best)
    invariant has_counted(@best, game, route, held - 1)
    invariant every lane: Lane {
      has_bit(suspects, lane) or are_old(writes.made(), lane, @sieve)
    }

    invariant every lane: Lane {
      state = console(game, route, lane, held - 1)
      state.has_won
        or (explain(writes.made(), lane, circuit, @sieve, state.memory)
          and (held == branching.length / 2 + 1
            or has_cells(writes.outputs, lane, circuit.outputs, state.memory)))
    }

    wires = game.run_frame(edit inputs, lane_buttons)
    prove every lane: Lane {
      frame = next_frame(game, route, lane, held - 1)
      next = console(game, route, lane, held)
      if console(game, route, lane, held - 1).has_won {
        next.has_won
      } else {
        has_wires(wires, lane, circuit.gates.size, frame)
          and frame.spares_cells()
          and frame.gives(next)
          and (not next.has_won
            or wins_exactly(game.cartridge, with_hold(route, buttons_in(lane), held)))
      }
    } by {
      holding_on(game, route, lane, held - 1)
    }

    suspects |= writes.add_frame(circuit, wires, @sieve)
    won = lanes_where(lane => not holds(circuit.is_unwon, wires, lane)) & ~winners.lanes
    if won != 0 {
      winners.add(won, held)
      @count_win(branching.hold(masks.first_set_bit(won), held), branching.start_frame + held)
    }
  }

  @fans.update(branching.parent, circuit.inputs.size, inputs, winners)
  @branches += lane_count
  @frames += winners.frames + (lane_count - winners.lanes.count_ones()) * branching.length
  for at in 0..circuit.inputs.size { writes.inputs[at] = inputs[at] }
  spec by_stores = suspects
  for at in 0..circuit.outputs.size {
    invariant every lane: Lane {
      if not has_bit(suspects, lane) {
        not has_bit(by_stores, lane) and every done in 0..at {
          @sieve.has(circuit.outputs[done].address, writes.outputs[done][lane])
        }
      }
    }

    suspects |= @sieve.new_at(circuit.outputs[at].address, writes.outputs[at])
  }

  prove every lane: Lane {
    state = console(game, route, lane, branching.length)
    state.has_won
      or (writes.explains(lane, circuit, @sieve, state.memory)
        and has_cells(writes.inputs, lane, circuit.inputs, state.memory))
  }

  prove every lane: Lane {
    state = console(game, route, lane, branching.length)
    state.has_won or has_bit(suspects, lane) or @sieve.has_all(state.memory)
  }

  suspects & ~winners.lanes
}

fn Robot.count_win(edit self, last_hold: Hold, frames: Size) {
  if @best is some(best) and best.frames <= frames { return }
  @best = Win { last_hold, frames }
}

// Takes down what a frame wrote, and returns the lanes in which a store may have left a new value.
inline fn Writes.add_frame(edit self, circuit: Circuit, wires: Wires, sieve: Sieve) -> Lanes {
  claim every lane: Lane {
    if are_old((old self).made(), lane, sieve) and not has_bit(result, lane) {
      are_old(@made(), lane, sieve)
    }
  }

  claim every lane: Lane, frame: Frame, after: State {
    if identical(frame.circuit, circuit)
        and circuit.is_well_formed()
        and has_wires(wires, lane, circuit.gates.size, frame)
        and frame.spares_cells()
        and frame.gives(after)
        and explain((old self).made(), lane, circuit, sieve, frame.memory) {
      @explains(lane, circuit, sieve, after.memory)
    }
  }

  var suspects: Lanes = 0
  for at in 0..circuit.outputs.size { @outputs[at] = wires[circuit.outputs[at].value] }
  for at in 0..circuit.stores.size {
    invariant every lane: Lane {
      if are_old((old self).made(), lane, sieve) and not has_bit(suspects, lane) {
        are_old(@made(), lane, sieve)
      }
    }

    invariant every lane: Lane, frame: Frame {
      if identical(frame.circuit, circuit)
          and circuit.is_well_formed()
          and has_wires(wires, lane, circuit.gates.size, frame)
          and frame.spares_cells()
          and explain((old self).made(), lane, circuit, sieve, frame.memory) {
        every address: Address {
          if last_stored(@made(), lane, address) is some(value) {
            frame.stored(at, address) == value and not circuit.has_output(address)
          } else {
            circuit.has_output(address) or sieve.has(address, frame.stored(at, address))
          }
        }
      }
    }

    store = StoreRows.of(circuit.stores[at], wires)
    suspects |= store.lanes & sieve.maybe_new(store.addresses, store.values)
    spec before = @made()
    @stores[@count] = store
    @count += 1
    prove @made()[..@count - 1] == before
    prove every lane: Lane, address: Address {
      last_stored(@made(), lane, address)
        == if store.hits(lane, address) {
          some(store.values[lane])
        } else {
          last_stored(before, lane, address)
        }
    }
  }

  suspects
}

inline fn StoreRows.of(store: Store, wires: Wires) -> StoreRows {
  lanes = lanes_where(lane => not holds(store.is_skipped, wires, lane))
  StoreRows { addresses: wires[store.address], values: wires[store.value], lanes }
}

fn StoreRows.happens_in(self, lane: Lane) -> Bool { ((@lanes >> lane) & 1) == 1 }

// Records the values that a lane's writes left in its memory, and returns whether any was new.
inline fn Writes.record(edit self, circuit: Circuit, lane: Lane, edit sieve: Sieve) -> Bool {
  claim every memory: Memory {
    if (old self).explains(lane, circuit, old sieve, memory) {
      is_recording(sieve, old sieve, memory, result) and sieve.has_all(memory)
    }
  }

  claim has_grown(sieve, old sieve)

  var is_new = false
  for at in 0..circuit.outputs.size {
    invariant every done in 0..at {
      done < max_cells and sieve.has(circuit.outputs[done].address, @outputs[done][lane])
    }

    is_new = sieve.record_by_address(circuit.outputs[at].address, @outputs[at][lane]) | is_new
  }

  // A value that was overwritten was never shown, so each address is read back after all the
  // stores.
  for _at, store in @stores[..@count] {
    invariant every address: Address {
      if last_stored(@made()[.._at], lane, address) is some(value) { @scratch[address] == value }
    }

    if store.happens_in(lane) { @scratch[store.addresses[lane]] = store.values[lane] }
  }

  spec with_outputs = sieve
  for _at, store in @stores[..@count] {
    invariant has_grown(sieve, with_outputs)
    invariant every address: Address {
      if last_stored(@made()[.._at], lane, address) is not none {
        sieve.has(address, @scratch[address])
      }
    }

    invariant every memory: Memory {
      if (old self).explains(lane, circuit, old sieve, memory) {
        is_recording(sieve, old sieve, memory, is_new)
      }
    }

    address = store.addresses[lane]
    if store.happens_in(lane) { is_new = sieve.record(address, @scratch[address]) | is_new }
  }

  is_new
}
