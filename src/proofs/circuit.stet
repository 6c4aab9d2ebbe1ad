// Why a translation is right.
//
// The translator only ever adds to its lists, so each of its claims is about every frame of every
// circuit that it could go on to make. In such a frame, a path that's reached shows the console
// just as it is at that place in the code, and some path is always reached.
part of circuit

spec fn Translator.leads_to(self, frame: Frame) -> Bool {
  starts(frame, @gates, @inputs, @outputs) and @stores.is_prefix_of(frame.circuit.stores)
}

spec fn starts(frame: Frame, gates: [Gate], inputs: [Address], outputs: [Address]) -> Bool {
  opaque

  circuit = frame.circuit
  circuit.is_well_formed()
    and frame.spares_cells()
    and gates.is_prefix_of(circuit.gates)
    and lead_cells(inputs, circuit.inputs)
    and lead_cells(outputs, circuit.outputs)
}

spec fn lead_cells(addresses: [Address], cells: [Cell]) -> Bool {
  addresses.size <= cells.size
    and every at in 0..addresses.size { cells[at].address == addresses[at] }
}

spec fn CodePath.is_taken(self, frame: Frame) -> Bool { frame.on(@is_reached) != 0 }

// The path's wires hold the console's registers and memory, after this many indexed stores.
spec fn CodePath.shows(self, frame: Frame, stores: Int, console: Processor) -> Bool {
  frame.on(@a) == console.a
    and frame.on(@x) == console.x
    and (frame.on(@has_won) != 0) == console.state.has_won
    and shows_memory(@stored, frame, stores, console.state.memory)
}

spec fn shows_memory(
  stored: Map<Address, Wire>,
  frame: Frame,
  stores: Int,
  memory: Memory,
) -> Bool {
  every address: Address {
    if stored.get(address) is some(wire) {
      frame.circuit.has_output(address) and memory[address] == frame.on(wire)
    } else {
      memory[address] == frame.stored(stores, address)
    }
  }
}

// If the path is taken, then the console is at this place in the code, and is as the path shows.
spec fn CodePath.fits(self, frame: Frame, stores: Int, at: Int, console: Processor) -> Bool {
  opaque

  not @is_taken(frame) or (console.next == at and @shows(frame, stores, console))
}

// The console is on one of the paths: the one that has got to `at`, or one that has jumped.
spec fn tracks(
  path: CodePath?,
  at: Int,
  jumps: [Jump],
  stores: Int,
  frame: Frame,
  console: Processor,
) -> Bool {
  (path is none or (path is some(here) and here.fits(frame, stores, at, console)))
    and (every jump in jumps { jump.path.fits(frame, stores, jump.target, console) })
    and ((path is some(here) and here.is_taken(frame))
      or any jump in jumps { jump.path.is_taken(frame) })
}

spec fn Translator.tracks(self, frame: Frame, at: Int, console: Processor) -> Bool {
  tracks(@path, at, @jumps, @stores.size, frame, console)
}

// The byte that a load gives on this path.
spec fn CodePath.loaded(self, frame: Frame, address: Address) -> u8 {
  if @stored.get(address) is some(wire) { frame.on(wire) } else { frame.memory[address] }
}

// The second path is taken whenever the first is, and only then, and it shows the same console.
spec fn CodePath.goes_on_as(self, frame: Frame, next: CodePath) -> Bool {
  frame.on(next.is_reached) == frame.on(@is_reached)
    and frame.on(next.a) == frame.on(@a)
    and frame.on(next.x) == frame.on(@x)
    and frame.on(next.has_won) == frame.on(@has_won)
    and every address: Address {
      if @stored.has(address) or next.stored.has(address) {
        @is_copied(frame, next.stored, address)
      }
    }
}

spec fn CodePath.is_copied(
  self,
  frame: Frame,
  stored: Map<Address, Wire>,
  address: Address,
) -> Bool {
  stored.get(address) is some(wire)
    and frame.on(wire) == @loaded(frame, address)
    and frame.circuit.has_output(address)
    and (@stored.has(address) or frame.spares(address))
}

// The joined path is taken if either of the two is, and it then goes on from one that's taken.
spec fn joins(frame: Frame, first: CodePath, second: CodePath, joined: CodePath) -> Bool {
  opaque

  joined.is_taken(frame) == (first.is_taken(frame) or second.is_taken(frame))
    and (first.goes_on_as(frame, joined) or second.goes_on_as(frame, joined))
}

// By its `about`, this is applied wherever two paths are joined.
proof fn joined_fits(
  frame: Frame,
  first: CodePath,
  second: CodePath,
  joined: CodePath,
  stores: Int,
  at: Int,
  console: Processor,
) {
  about joins(frame, first, second, joined), first.fits(frame, stores, at, console)

  require joins(frame, first, second, joined)

  claim joined.is_taken(frame) == (first.is_taken(frame) or second.is_taken(frame))
  claim if first.fits(frame, stores, at, console) and second.fits(frame, stores, at, console) {
    joined.fits(frame, stores, at, console)
  }
}

// The circuit has these cells for these addresses, with what the path leaves in each.
spec fn CodePath.leaves(self, frame: Frame, cells: [Cell]) -> Bool {
  every cell in cells { frame.on(cell.value) == @loaded(frame, cell.address) }
}

spec fn are_within(frame: Frame, spans: [Span]) -> Bool {
  every wire, span in spans { span.has(frame.on(wire)) }
}
