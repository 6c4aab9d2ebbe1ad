// Why the search is right. It's all said of whole consoles, which the search never holds.
part of search

// The console that a lane stands for, once it has held its buttons for some frames after a route.
spec fn console(game: Game, route: [Buttons], lane: Lane, held: Int) -> State {
  after_hold(game.cartridge, route, buttons_in(lane), held)
}

// The circuit's part in that console's next frame.
spec fn next_frame(game: Game, route: [Buttons], lane: Lane, held: Int) -> Frame {
  game.frame(console(game, route, lane, held), buttons_in(lane))
}

proof fn holding_on(game: Game, route: [Buttons], lane: Lane, held: Int) {
  spec now = console(game, route, lane, held)
  spec next = console(game, route, lane, held + 1)
  spec frame = next_frame(game, route, lane, held)

  require held >= 0

  claim if now.has_won { next.has_won } else { frame.spares_cells() and frame.gives(next) }
  claim if next.has_won and not now.has_won {
    wins_exactly(game.cartridge, with_hold(route, buttons_in(lane), held + 1))
  }
}

// Each lane has won just if its console has, and otherwise it has that console's inputs.
spec fn are_consoles(inputs: [Row], won: Lanes, game: Game, route: [Buttons], held: Int) -> Bool {
  every lane: Lane {
    state = console(game, route, lane, held)
    has_bit(won, lane) == state.has_won
      and (state.has_won or has_cells(inputs, lane, game.circuit.inputs, state.memory))
  }
}

// The fan is just what restoring the route's state in each lane, and holding its buttons, gives.
spec fn is_faithful(fan: Fan, game: Game, route: [Buttons], held: Int) -> Bool {
  opaque

  are_consoles(fan.inputs, fan.winners.lanes, game, route, held)
}

// No hold of this length from the route shows anything that the sieve lacks, unless it wins.
spec fn has_seen(sieve: Sieve, game: Game, route: [Buttons], held: Int) -> Bool {
  opaque

  every lane: Lane {
    state = console(game, route, lane, held)
    state.has_won or sieve.has_all(state.memory)
  }
}

// The win's route does win, in exactly its frames.
spec fn is_real(best: Win?, game: Game, routes: [Route]) -> Bool {
  best is none
    or (best is some(win)
      and win.last_hold.parent < routes.size
      and win.last_hold.route(routes).size == win.frames
      and wins_exactly(game.cartridge, win.last_hold.route(routes)))
}

spec fn is_within(best: Win?, frames: Int) -> Bool { best is some(win) and win.frames <= frames }

spec fn is_no_slower(best: Win?, earlier: Win?) -> Bool {
  earlier is none or (earlier is some(win) and is_within(best, win.frames))
}

// No hold of up to this length from the route wins sooner than the best win.
spec fn has_counted(best: Win?, game: Game, route: [Buttons], held: Int) -> Bool {
  opaque

  every lane: Lane, frames: Int {
    if 0 <= frames <= held and console(game, route, lane, frames).has_won {
      is_within(best, route.size + frames)
    }
  }
}

// What the last of these stores to this address put there, if any did.
spec fn last_stored(stores: [StoreRows], lane: Lane, address: Address) -> u8? {
  claim (result is not none) == any store in stores { store.hits(lane, address) }

  last = stores.last() else return none
  if last.hits(lane, address) { return last.values[lane] }
  last_stored(stores[..stores.size - 1], lane, address)
}

spec fn StoreRows.hits(self, lane: Lane, address: Address) -> Bool {
  has_bit(@lanes, lane) and @addresses[lane] == address
}

// Apart from the outputs, the memory has only what these stores left, and values that were seen.
spec fn explain(
  stores: [StoreRows],
  lane: Lane,
  circuit: Circuit,
  sieve: Sieve,
  memory: Memory,
) -> Bool {
  every address: Address {
    if last_stored(stores, lane, address) is some(value) {
      memory[address] == value and not circuit.has_output(address)
    } else {
      circuit.has_output(address) or sieve.has(address, memory[address])
    }
  }
}

spec fn Writes.made(self) -> [StoreRows] { @stores.first_items(@count) }

// The lane's writes account for all that may be new in this memory.
spec fn Writes.explains(self, lane: Lane, circuit: Circuit, sieve: Sieve, memory: Memory) -> Bool {
  has_cells(@outputs, lane, circuit.outputs, memory)
    and explain(@made(), lane, circuit, sieve, memory)
}

// Each suspect's writes and inputs are here, and no other lane has anything new to show.
spec fn Writes.is_left_to_record(
  self,
  suspects: Lanes,
  sieve: Sieve,
  game: Game,
  route: [Buttons],
  held: Int,
) -> Bool {
  every lane: Lane {
    state = console(game, route, lane, held)
    if has_bit(suspects, lane) {
      not state.has_won
        and @explains(lane, game.circuit, sieve, state.memory)
        and has_cells(@inputs, lane, game.circuit.inputs, state.memory)
    } else {
      state.has_won or sieve.has_all(state.memory)
    }
  }
}

// None of the lane's stores left a new value.
spec fn are_old(stores: [StoreRows], lane: Lane, sieve: Sieve) -> Bool {
  every address: Address {
    if last_stored(stores, lane, address) is some(value) { sieve.has(address, value) }
  }
}

spec fn has_grown(sieve: Sieve, earlier: Sieve) -> Bool {
  every address: Address, value: u8 {
    if earlier.has(address, value) { sieve.has(address, value) }
  }
}

// The sieve has gained nothing but values of this memory.
spec fn gained_only(sieve: Sieve, earlier: Sieve, memory: Memory) -> Bool {
  every address: Address, value: u8 {
    if sieve.has(address, value) { earlier.has(address, value) or memory[address] == value }
  }
}

// So far it has recorded only this memory's values, and `is_new` says whether any was new.
spec fn is_recording(sieve: Sieve, earlier: Sieve, memory: Memory, is_new: Bool) -> Bool {
  has_grown(sieve, earlier)
    and gained_only(sieve, earlier, memory)
    and if is_new { not earlier.has_all(memory) } else { has_grown(earlier, sieve) }
}

// The sieve has just the values that the kept states show, and those were rightly kept.
spec fn remembers(sieve: Sieve, game: Game, kept: [Route]) -> Bool {
  opaque

  are_rightly_kept(game.cartridge, kept)
    and (every route in kept { not played(game.cartridge, route).has_won })
    and every address: Address, value: u8 {
      sieve.has(address, value) == is_shown(game.cartridge, kept, address, value)
    }
}

// Every branch of the route that's up to this long has been tried.
spec fn has_tried(sieve: Sieve, best: Win?, game: Game, route: [Buttons], held: Int) -> Bool {
  opaque

  held == 0
    or (has_counted(best, game, route, held) and every length in 1..=held {
      if hold_lengths.has(length) { has_seen(sieve, game, route, length) }
    })
}

spec fn are_faithful(fans: Fans, game: Game, held: [Int]) -> Bool {
  held.size == fans.routes.size
    and fans.input_count == game.circuit.inputs.size
    and every number in fans.first_number..held.size {
      is_faithful(fans.fan(number), game, fans.routes[number], held[number])
    }
}

// What holds between one branching and the next.
spec fn Robot.is_sound(self, game: Game) -> Bool {
  opaque

  are_faithful(@fans, game, @held)
    and remembers(@sieve, game, @fans.routes)
    and is_real(@best, game, @fans.routes)
    and every number, route in @fans.routes { has_tried(@sieve, @best, game, route, @held[number]) }
}

// The parent has had this hold, and any new saves are from its end. Only a full archive drops one.
spec fn Robot.has_branched(self, earlier: Robot, branching: Branching) -> Bool {
  count = earlier.fans.routes.size
  earlier.fans.routes.is_prefix_of(@fans.routes)
    and @held.size == @fans.routes.size
    and earlier.held.size == count
    and (every number in 0..count {
      @held[number]
        == if number == branching.parent { branching.length } else { earlier.held[number] }
    })
    and (every number in count..@held.size {
      @held[number] == 0 and @fans.routes[number].size == branching.start_frame + branching.length
    })
    and @fans.capacity == earlier.fans.capacity
    and @fans.first_number >= earlier.fans.first_number
    and (@fans.first_number == earlier.fans.first_number or @fans.size() == @fans.capacity)
}

proof fn stays_tried(
  sieve: Sieve,
  best: Win?,
  earlier: Robot,
  game: Game,
  route: [Buttons],
  held: Int,
) {
  require has_grown(sieve, earlier.sieve), is_no_slower(best, earlier.best)
  require has_tried(earlier.sieve, earlier.best, game, route, held)
  claim has_tried(sieve, best, game, route, held)
}

proof fn tried_further(sieve: Sieve, best: Win?, game: Game, route: [Buttons], length: Int) {
  require hold_lengths.has(length), has_tried(sieve, best, game, route, length / 2)
  require has_seen(sieve, game, route, length), has_counted(best, game, route, length)
  claim has_tried(sieve, best, game, route, length)
}

// A lane was recorded, and it's kept just if it showed something new.
proof fn recorded(
  sieve: Sieve,
  earlier: Sieve,
  game: Game,
  kept: [Route],
  parent: Int,
  lane: Lane,
  length: Int,
  is_new: Bool,
) {
  spec route = with_hold(kept[parent], buttons_in(lane), length)
  spec state = console(game, kept[parent], lane, length)

  require 0 <= parent < kept.size, hold_lengths.has(length), remembers(earlier, game, kept)
  require not state.has_won,
    is_recording(sieve, earlier, state.memory, is_new),
    sieve.has_all(state.memory)

  claim if is_new { remembers(sieve, game, kept + [route]) } else { remembers(sieve, game, kept) }

  prove every address: Address, value: u8 {
    is_shown(game.cartridge, kept + [route], address, value)
      == (is_shown(game.cartridge, kept, address, value) or state.memory[address] == value)
  }
}

// A fan that was just given a state's inputs is faithful to that state.
proof fn starts_faithful(fan: Fan, game: Game, route: [Buttons]) {
  spec state = played(game.cartridge, route)

  require not state.has_won, fan.winners.lanes == 0
  require every lane: Lane {
    has_cells(fan.inputs, lane, game.circuit.inputs, state.memory)
  }

  claim is_faithful(fan, game, route, 0)
}

proof fn starts_sound(robot: Robot, game: Game) {
  spec routes = robot.fans.routes

  require robot.best is none, robot.held == [0], routes.size == 1, routes[0].is_empty()
  require robot.fans.first_number == 0, robot.fans.input_count == game.circuit.inputs.size
  require robot.fans.fan(0).is_fresh(game.circuit.inputs.size, _ => 0)
  require every address: Address, value: u8 { robot.sieve.has(address, value) == (value == 0) }

  claim robot.is_sound(game)
}

// Saves are in order of their frames, and each item is the first number at that frame or later.
spec fn are_by_frame(routes: [Route], first_numbers: [Size], frame: Int) -> Bool {
  first_numbers.size == frame + 1
    and frame >= 0
    and (every first in first_numbers { first <= routes.size })
    and every number, route in routes {
      route.size <= frame
        and every made, first in first_numbers { (number >= first) == (route.size >= made) }
    }
}

// The longest hold that has ended, for a save that's this many frames old.
spec fn due(age: Int) -> Int {
  if age >= 8 { 8 } else if age >= 4 { 4 } else if age >= 2 { 2 } else { max(age, 0) }
}

// Each save has had the holds that end before this frame, and those that end at it and come before
// this length and number. One that's gone had them all, unless a newer save pushed it out.
spec fn Robot.is_on_time(self, frame: Int, length: Int, next: Int) -> Bool {
  @held.size == @fans.routes.size and every number, route in @fans.routes {
    age = frame - route.size
    if number < @fans.first_number {
      @held[number] == longest_hold
        or (@fans.routes.get(number + @fans.capacity) is some(newer)
          and @held[number] >= due(newer.size - route.size - 1))
    } else {
      @held[number]
        == due(if age > length or (age == length and number < next) { age } else { age - 1 })
    }
  }
}

// Every save in the archive has a hold still to come.
spec fn Robot.has_no_stale_save(self, frame: Int) -> Bool {
  every number in @fans.first_number..@fans.routes.size {
    @fans.routes[number].size > frame - longest_hold
  }
}

spec fn Robot.reports(self, findings: Findings) -> Bool {
  findings.effort.kept == @fans.routes.size
    and findings.effort.most_archived == @fans.largest_size()
    and if @best is some(win) {
      findings.best is some(best) and best == win.last_hold.route(@fans.routes)
    } else {
      findings.best is none
    }
}

proof fn finished(robot: Robot, game: Game, first_numbers: [Size], frame: Int, findings: Findings) {
  spec kept = robot.fans.routes
  spec history = History { kept }

  require robot.is_sound(game), robot.reports(findings), robot.is_finished(frame)
  require are_by_frame(kept, first_numbers, frame),
    robot.is_on_time(frame, 0, 0),
    robot.has_no_stale_save(frame)

  claim if findings.best is some(best) { wins_exactly(game.cartridge, best) }
  claim history.accounts_for(game.cartridge, robot.fans.capacity, findings)

  prove every number in 1..kept.size { kept[number - 1].size <= kept[number].size } by {
    prove number - 1 >= first_numbers[kept[number - 1].size]
  }

  prove every number, route in kept {
    every length: Int {
      if hold_lengths.has(length) and history.has_room(robot.fans.capacity, number, length) {
        has_no_faster_win(game.cartridge, findings.best, route, length)
          and (wins_within(findings.best, route.size + 1)
            or has_nothing_new(game.cartridge, kept, route, length))
      }
    }
  } by {
    nothing_is_missed(robot, game, findings.best, route, robot.held[number])
  }
}

spec fn is_as_long(best: Route?, counted: Win?) -> Bool {
  if counted is some(win) { best is some(route) and route.size == win.frames } else { best is none }
}

// The lanes have every choice of buttons, so what's true of each lane is true of each choice.
proof fn nothing_is_missed(robot: Robot, game: Game, best: Route?, route: [Buttons], held: Int) {
  require has_tried(robot.sieve, robot.best, game, route, held),
    remembers(robot.sieve, game, robot.fans.routes)
  require is_as_long(best, robot.best)
  claim every length in 1..=held {
    if hold_lengths.has(length) {
      has_no_faster_win(game.cartridge, best, route, length)
        and has_nothing_new(game.cartridge, robot.fans.routes, route, length)
    }
  }

  // Naming the definitions keeps this proof quick.
  proof {
    unfold has_tried(robot.sieve, robot.best, game, route, held)
    unfold has_counted(robot.best, game, route, held)
    unfold remembers(robot.sieve, game, robot.fans.routes)
  }

  prove every buttons: Buttons, frames: Int {
    after_hold(game.cartridge, route, buttons, frames)
      == console(game, route, lane_of(buttons), frames)
  }
}
