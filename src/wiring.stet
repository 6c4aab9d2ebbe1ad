// What a circuit means, for claims to use. Nothing here is compiled.
import ./circuit { Circuit, Test }
import ./machine { Buttons, Cartridge, Memory, State, data_byte, memory_size }

// A circuit, and all that it's given for one frame.
pub spec data Frame { circuit: Circuit, data: [u8], memory: Memory, buttons: Buttons }

// The byte on a wire.
pub spec fn Frame.on(self, wire: Int) -> u8 {
  decreases wire

  gate = @circuit.gates.get(wire) else return 0
  if not gate.reads_only(wire, @circuit.inputs.size) { return 0 }
  match gate {
    :number(number) => number
    :buttons => @buttons
    :input(input) => @memory[@circuit.inputs[input].address]
    :sum(a, b) => @on(a) +% @on(b)
    :difference(a, b) => @on(a) -% @on(b)
    :masked(a, bits) => @on(a) & bits
    :shifted(a, shift) => @on(a) >> shift
    :data(page, place) => data_byte(@data, @on(page), @on(place))
    :choice(test, a, b) => if @on(test.left) == @on(test.right) { @on(a) } else { @on(b) }
  }
}

pub spec fn Frame.holds(self, test: Test) -> Bool { @on(test.left) == @on(test.right) }

// The byte at an address, if only the first `count` of the indexed stores were made.
pub spec fn Frame.stored(self, count: Int, address: Int) -> u8 {
  require 0 <= address < memory_size
  decreases count
  claim if @spares(address) { result == @memory[address] }

  if count <= 0 { return @memory[address] }
  if @circuit.stores.get(count - 1) is some(store)
      and not @holds(store.is_skipped)
      and @on(store.address) == address {
    return @on(store.value)
  }

  @stored(count - 1, address)
}

// No indexed store is aimed at this address.
pub spec fn Frame.spares(self, address: Int) -> Bool {
  every store in @circuit.stores { @on(store.address) != address }
}

pub spec fn Frame.spares_cells(self) -> Bool {
  (every cell in @circuit.inputs { @spares(cell.address) })
    and (every cell in @circuit.outputs { @spares(cell.address) })
}

// The wires describe this state, which is the one after the frame. Only one state can match them.
pub spec fn Frame.gives(self, after: State) -> Bool {
  after.has_won != @holds(@circuit.is_unwon)
    and (every cell in @circuit.inputs { after.memory[cell.address] == @on(cell.value) })
    and (every cell in @circuit.outputs { after.memory[cell.address] == @on(cell.value) })
    and every address in 0..memory_size {
      @circuit.has_output(address)
        or after.memory[address] == @stored(@circuit.stores.size, address)
    }
}

pub spec fn same_data(first: [u8], second: [u8]) -> Bool {
  every page: u8, place: u8 {
    data_byte(first, page, place) == data_byte(second, page, place)
  }
}

// For any memory and any buttons, the circuit gives just the state that the console does.
pub spec fn plays(circuit: Circuit, cartridge: Cartridge) -> Bool {
  opaque

  every frame: Frame {
    if identical(frame.circuit, circuit) and same_data(frame.data, cartridge.data) {
      before = State { memory: frame.memory, has_won: false }
      frame.spares_cells() and frame.gives(before.after_frame(cartridge, frame.buttons))
    }
  }
}
