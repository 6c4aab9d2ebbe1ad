// Translates a cartridge's code into a circuit: gates that work out a frame without any jumps.
//
// Both ways of each jump are computed, and a gate then chooses between them. So every choice of
// buttons takes the same steps, and a vector can play them all at once.
part proofs/circuit

import ./machine {
  Address, Buttons, Cartridge, Instruction, Memory, Processor, State, end_of_frame, swept,
  code_size, memory_size, page_size,
}
import ./wiring { Frame, plays, same_data }

// The limits of a circuit. A cartridge that needs more isn't translated.
pub const max_gates = 128
pub const max_cells = 16  // for the inputs, and for the outputs
pub const max_stores = 4

// The byte that the gate at this place in the list puts out.
pub type Wire = Size

// Holds if the two wires carry the same byte.
pub data Test { left: Wire, right: Wire }

// A gate only uses the wires of earlier gates.
pub type Gate =
  | number(u8)
  | buttons
  | input(Size)  // what this one of the inputs held when the frame began
  | sum(Wire, Wire)
  | difference(Wire, Wire)
  | masked(Wire, u8)
  | shifted(Wire, Shift)      // to the right
  | data(Wire, Wire)          // the cartridge's data, by page and place
  | choice(Test, Wire, Wire)  // the first wire if the test holds, or else the second

pub type Shift = Int where 1 <= it <= 7

// The gate reads nothing but the first so many wires and inputs.
pub fn Gate.reads_only(self, wires: Int, inputs: Int) -> Bool {
  match self {
    :number(_) | :buttons => true
    :input(input) => input < inputs
    :masked(a, _) | :shifted(a, _) => a < wires
    :sum(a, b) | :difference(a, b) | :data(a, b) => a < wires and b < wires
    :choice(test, a, b) => test.reads_only(wires) and a < wires and b < wires
  }
}

fn Test.reads_only(self, wires: Int) -> Bool { @left < wires and @right < wires }

// An address that an instruction names, and its value when the frame ends.
pub data Cell { address: Address, value: Wire }

// An indexed store, which happens unless `is_skipped` holds.
pub data Store { is_skipped: Test, address: Wire, value: Wire }

// No store can hit an input or an output. The console has no indexed load, so nothing reads what
// they write, and the inputs are all of the memory that a later frame can depend on.
pub type Circuit {
  pub readonly gates: List<Gate>,
  pub readonly inputs: List<Cell>,   // the cells whose earlier value matters
  pub readonly outputs: List<Cell>,  // the cells that a frame may change
  pub readonly stores: List<Store>,  // in the order that they happen
  pub readonly is_unwon: Test,
}

// It's within the limits, and each wire is worked out before it's read.
pub fn Circuit.is_well_formed(self) -> Bool {
  wires = @gates.size
  wires <= max_gates
    and max(@inputs.size, @outputs.size) <= max_cells
    and @stores.size <= max_stores
    and (every at, gate in @gates { gate.reads_only(at, @inputs.size) })
    and @inputs.all(cell => cell.value < wires)
    and @outputs.all(cell => cell.value < wires)
    and @stores.all(
      store => store.is_skipped.reads_only(wires) and max(store.address, store.value) < wires
    )
    and @is_unwon.reads_only(wires)
}

pub spec fn Circuit.has_output(self, address: Int) -> Bool {
  any cell in @outputs { cell.address == address }
}

// Only the first byte of each row is used. The compiler won't unroll a long loop over plain bytes.
type WireRows = [[u8; 16]; max_gates]

// Does what `State.run_frame` does with the cartridge that this circuit and data came from. In a
// `simd fn`, a constant circuit's gates are unrolled into straight code.
pub inline fn Circuit.run_frame(self, data: [u8], edit state: State, buttons: Buttons) {
  spec frame = Frame { circuit: self, data, memory: old state.memory, buttons }
  proved require @is_well_formed(), frame.spares_cells()
  claim if old state.has_won { state == old state }
  claim every after: State {
    if not old state.has_won and frame.gives(after) { state == after }
  }

  if state.has_won { return }
  var wires: WireRows = [[0; 16]; max_gates]
  for at in 0..@gates.size {
    invariant every wire in 0..at { wires[wire][0] == frame.on(wire) }

    wires[at][0] = match @gates[at] {
      :number(number) => number
      :buttons => buttons
      :input(input) => state.memory[@inputs[input].address]
      :sum(a, b) => wires[a][0] +% wires[b][0]
      :difference(a, b) => wires[a][0] -% wires[b][0]
      :masked(a, bits) => wires[a][0] & bits
      :shifted(a, shift) => wires[a][0] >> shift
      :data(page, place) => data_at(data, wires[page][0], wires[place][0])
      :choice(test, a, b) => if test.holds_on(wires) { wires[a][0] } else { wires[b][0] }
    }
  }

  for at in 0..@outputs.size {
    invariant every after: State {
      if frame.gives(after) {
        every done in 0..at {
          state.memory[@outputs[done].address] == after.memory[@outputs[done].address]
        }
      }
    }

    state.memory[@outputs[at].address] = wires[@outputs[at].value][0]
  }

  for at in 0..@stores.size {
    invariant every address in 0..memory_size {
      @has_output(address) or state.memory[address] == frame.stored(at, address)
    }

    invariant every after: State {
      if frame.gives(after) {
        every cell in @outputs { state.memory[cell.address] == after.memory[cell.address] }
      }
    }

    store = @stores[at]
    if not store.is_skipped.holds_on(wires) {
      state.memory[wires[store.address][0]] = wires[store.value][0]
    }
  }

  state.has_won = not @is_unwon.holds_on(wires)
}

inline fn Test.holds_on(self, wires: WireRows) -> Bool { wires[@left][0] == wires[@right][0] }

// What a `data` gate puts out.
pub fn data_at(data: [u8], page: u8, place: u8) -> u8 {
  data.get(Int(page) * page_size + place) else 0
}

// Returns none if the code may loop, if an indexed store may hit an address that another
// instruction names, or if the circuit would be too large.
pub fn translate(cartridge: Cartridge) -> Circuit? {
  claim if result is some(circuit) { circuit.is_well_formed() and plays(circuit, cartridge) }

  var translator = Translator {}
  for at, instruction in cartridge.code {
    invariant every jump in translator.jumps {
      at <= jump.target < code_size or jump.target == end_of_frame
    }

    invariant every frame: Frame {
      if translator.leads_to(frame) and same_data(frame.data, cartridge.data) {
        translator.tracks(frame, at, swept(cartridge, frame.memory, frame.buttons, at))
      }
    }

    translator.join_jumps_to(at)
    if translator.path.take() is some(path) {
      translator.path = translator.follow(path, instruction)
    }

    if translator.jumps.any(jump => jump.target <= at) { return none }
  }

  // A path that runs off the end of the code goes round to its start.
  if translator.path is not none { return none }
  translator.join_jumps_to(end_of_frame)
  translator.finish()
}

// The wires of the first two gates.
const zero: Wire = 0
const one: Wire = 1

// The console at one place in the code. Its wires only mean anything where `is_reached` isn't 0.
type CodePath {
  is_reached: Wire = one,
  a: Wire = zero,
  x: Wire = zero,
  has_won: Wire = zero,
  stored: Map<Address, Wire> = Map(),
}

type Jump { target: Int, path: CodePath }

type Translator {
  gates: List<Gate> = [:number(0), :number(1)],
  inputs: List<Address> = [],
  outputs: List<Address> = [],
  stores: List<Store> = [],
  path: CodePath? = CodePath {},  // the one that comes from the instruction before
  jumps: List<Jump> = [],         // those whose targets are still to come
}
  claim @gates.size >= 2 and @gates[zero] is :number(0) and @gates[one] is :number(1)

// Returns the path that goes on to the next instruction, if any does.
fn Translator.follow(edit self, take path: CodePath, instruction: Instruction) -> CodePath? {
  claim every jump in @jumps {
    jump.target < code_size or jump.target == end_of_frame or (old @jumps).has(jump)
  }

  claim every frame: Frame {
    if @leads_to(frame) { (old self).leads_to(frame) }
  }

  claim every frame: Frame, at: Int, console: Processor {
    if @leads_to(frame)
        and (every jump in old @jumps { jump.target != at })
        and tracks(old path, at, old @jumps, old @stores.size, frame, console) {
      after = if console.next == at {
        console.after(instruction, frame.data, frame.buttons)
      } else {
        console
      }

      tracks(result, at + 1, @jumps, @stores.size, frame, after)
    }
  }

  match instruction {
    :end_frame => return @jump(path, end_of_frame)
    :win => return @jump(CodePath { ..path, has_won: one }, end_of_frame)
    :read_buttons => path.a = @wire(:buttons)
    :set(number) => path.a = @wire(:number(number))
    :load(address) => path.a = @load(path, address)
    :store(address) => @store(edit path.stored, address, path.a)
    :store_indexed(base) => {
      address = @plus(path.x, base)
      @stores.push(Store { is_skipped: @is_zero(path.is_reached), address, value: path.a })
    }
    :set_index => path.x = path.a
    :read_data => path.a = @wire(:data(path.x, path.a))
    :add(address) => path.a = @wire(:sum(path.a, @load(path, address)))
    :subtract(address) => path.a = @wire(:difference(path.a, @load(path, address)))
    :add_number(number) => path.a = @plus(path.a, number)
    :mask(bits) => path.a = @wire(:masked(path.a, bits))
    :halve => path.a = @halved(path.a)
    :jump(target) => return @jump(path, target)
    :jump_if_zero(target) => {
      (if_zero, otherwise) = @split(path)
      _ = @jump(if_zero, target)
      return otherwise
    }
    :jump_unless_zero(target) => {
      (if_zero, otherwise) = @split(path)
      _ = @jump(otherwise, target)
      return if_zero
    }
  }

  path
}

fn Translator.jump(edit self, take path: CodePath, target: Int) -> CodePath? {
  @jumps.push(Jump { target, path })
  none
}

// Returns the path on which A is 0, and the one on which it isn't.
fn Translator.split(edit self, path: CodePath) -> (CodePath, CodePath) {
  claim identical(result.0, CodePath { ..path, is_reached: result.0.is_reached })
  claim identical(result.1, CodePath { ..path, is_reached: result.1.is_reached })
  claim every frame: Frame {
    if @leads_to(frame) {
      (old self).leads_to(frame)
        and result.0.is_taken(frame) == (path.is_taken(frame) and frame.on(path.a) == 0)
        and result.1.is_taken(frame) == (path.is_taken(frame) and frame.on(path.a) != 0)
    }
  }

  test = @is_zero(path.a)
  if_zero = CodePath { ..path, is_reached: @choose(test, path.is_reached, zero) }
  otherwise = CodePath { ..path, is_reached: @choose(test, zero, path.is_reached) }
  (if_zero, otherwise)
}

// The latest jump is joined first, so that nested tests are undone from the inside.
fn Translator.join_jumps_to(edit self, at: Int) {
  claim every jump in @jumps {
    jump.target != at and any earlier in old @jumps { earlier.target == jump.target }
  }

  claim every frame: Frame {
    if @leads_to(frame) { (old self).leads_to(frame) }
  }

  claim every frame: Frame, console: Processor {
    if @leads_to(frame) and (old self).tracks(frame, at, console) { @tracks(frame, at, console) }
  }

  while @jumps.find_last_where(jump => jump.target == at) is some(latest) {
    jumped = @jumps.remove(latest).path
    @path = if @path.take() is some(path) { @join(path, jumped) } else { jumped }
  }
}

// Two paths that came from one split are told apart by its test, which takes fewer gates.
fn Translator.join(edit self, first: CodePath, second: CodePath) -> CodePath {
  claim every frame: Frame {
    if @leads_to(frame) {
      (old self).leads_to(frame) and joins(frame, first, second, result)
    }
  }

  if @split_by(first, second) is some(test) { return @blend(test, first, second) }
  if @split_by(second, first) is some(test) { return @blend(test, second, first) }
  @blend(@is_zero(second.is_reached), first, second)
}

// Returns a test that holds wherever the first path is reached, and nowhere that the second is.
fn Translator.split_by(self, first: CodePath, second: CodePath) -> Test? {
  claim every frame: Frame {
    if @leads_to(frame) and result is some(test) {
      if frame.holds(test) { not second.is_taken(frame) } else { not first.is_taken(frame) }
    }
  }

  :choice(test, _, first_if_not) = @gates[first.is_reached] else return none
  :choice(other_test, second_if_so, _) = @gates[second.is_reached] else return none
  if test == other_test and first_if_not == zero and second_if_so == zero { test } else { none }
}

// Makes one path that's the first where the test holds, and the second elsewhere.
fn Translator.blend(edit self, test: Test, first: CodePath, second: CodePath) -> CodePath {
  claim every frame: Frame {
    if @leads_to(frame) {
      (old self).leads_to(frame)
        and (if frame.holds(test) { first } else { second }).goes_on_as(frame, result)
    }
  }

  var stored = Map<Address, Wire>()
  addresses = first.stored.keys() + second.stored.keys()
  for _at, address in addresses {
    invariant every done in 0.._at { stored.has(addresses[done]) }
    invariant every frame: Frame {
      if @leads_to(frame) {
        (old self).leads_to(frame) and every done: Address {
          if stored.has(done) {
            (if frame.holds(test) { first } else { second }).is_copied(frame, stored, done)
          }
        }
      }
    }

    @store(edit stored, address, @choose(test, @load(first, address), @load(second, address)))
  }

  CodePath {
    is_reached: @choose(test, first.is_reached, second.is_reached),
    a: @choose(test, first.a, second.a),
    x: @choose(test, first.x, second.x),
    has_won: @choose(test, first.has_won, second.has_won),
    stored,
  }
}

// Makes a `choice` gate, which skips any choice by the same test just before it.
fn Translator.choose(edit self, test: Test, if_so: Wire, if_not: Wire) -> Wire {
  claim every frame: Frame {
    if @leads_to(frame) {
      (old self).leads_to(frame)
        and frame.on(result) == frame.on(if frame.holds(test) { if_so } else { if_not })
    }
  }

  first = if @gates[if_so] is :choice(inner, wire, _) and inner == test { wire } else { if_so }
  second = if @gates[if_not] is :choice(inner, _, wire) and inner == test { wire } else { if_not }
  if first == second { first } else { @wire(:choice(test, first, second)) }
}

// The console compares by subtracting, which a test has no need to wait for.
fn Translator.is_zero(edit self, wire: Wire) -> Test {
  claim every frame: Frame {
    if @leads_to(frame) {
      (old self).leads_to(frame) and frame.holds(result) == (frame.on(wire) == 0)
    }
  }

  match @gates[wire] {
    :difference(left, right) => Test { left, right }
    :sum(left, right) if @gates[right] is :number(number) => Test {
      left,
      right: @wire(:number(0 -% number)),
    }
    :choice(test, if_so, if_not) if if_so == zero and if_not == one => test
    else => Test { left: wire, right: zero }
  }
}

fn Translator.halved(edit self, wire: Wire) -> Wire {
  claim every frame: Frame {
    if @leads_to(frame) {
      (old self).leads_to(frame) and frame.on(result) == frame.on(wire) >> 1
    }
  }

  match @gates[wire] {
    :shifted(whole, shift) if Shift.of(shift + 1) is some(further) =>
      @wire(:shifted(whole, further))
    else => @wire(:shifted(wire, 1))
  }
}

fn Translator.load(edit self, path: CodePath, address: Address) -> Wire {
  claim if (old @inputs).has(address) { @inputs == old @inputs }
  claim every frame: Frame {
    if @leads_to(frame) {
      (old self).leads_to(frame)
        and frame.on(result) == path.loaded(frame, address)
        and (path.stored.has(address) or frame.spares(address))
    }
  }

  if path.stored.get(address) is some(value) { return value }
  @wire(:input(place_of(edit @inputs, address)))
}

fn Translator.store(edit self, edit stored: Map<Address, Wire>, address: Address, value: Wire) {
  claim every other: Address {
    stored.get(other) == if other == address { some(value) } else { (old stored).get(other) }
  }

  claim every frame: Frame {
    if @leads_to(frame) {
      (old self).leads_to(frame) and frame.circuit.has_output(address)
    }
  }

  _ = place_of(edit @outputs, address)
  stored[address] = value
}

fn Translator.plus(edit self, wire: Wire, number: u8) -> Wire {
  claim every frame: Frame {
    if @leads_to(frame) {
      (old self).leads_to(frame) and frame.on(result) == frame.on(wire) +% number
    }
  }

  @wire(:sum(wire, @wire(:number(number))))
}

// Equal gates share a wire.
fn Translator.wire(edit self, gate: Gate) -> Wire {
  claim every frame: Frame {
    if @leads_to(frame) {
      (old self).leads_to(frame)
        and frame.circuit.gates.get(result) == gate
        and gate.reads_only(result, frame.circuit.inputs.size)
    }
  }

  place_of(edit @gates, gate)
}

// Adds the item if the list doesn't have it.
fn place_of<T: Equal>(edit items: List<T>, take item: T) -> Size {
  from item

  if items.find(item) is some(place) { return place }
  items.push(item)
  items.size - 1
}

fn Translator.finish(edit self) -> Circuit? {
  claim if result is some(circuit) { circuit.is_well_formed() }
  claim every frame: Frame {
    if result is some(circuit) and identical(frame.circuit, circuit) {
      frame.spares_cells() and (old self).leads_to(frame)
    }
  }

  claim every frame: Frame, console: Processor {
    if result is some(circuit)
        and identical(frame.circuit, circuit)
        and old @path is some(end)
        and end.shows(frame, old @stores.size, console) {
      frame.gives(console.state)
    }
  }

  end = @path else panic("code with no loops always ends its frame")
  outputs = @cells(end, @outputs)
  inputs = @cells(end, @inputs)
  is_unwon = @is_zero(end.has_won)
  circuit = Circuit { gates: @gates, inputs, outputs, stores: @stores, is_unwon }
  if circuit.is_well_formed() and circuit.spares_cells() { circuit } else { none }
}

// Pairs each address with what the path leaves there.
fn Translator.cells(edit self, path: CodePath, addresses: [Address]) -> List<Cell> {
  claim result.size == addresses.size and lead_cells(addresses, result)
  claim if addresses == old @inputs { @inputs == old @inputs }
  claim every frame: Frame {
    if @leads_to(frame) { (old self).leads_to(frame) and path.leaves(frame, result) }
  }

  var cells = List<Cell>()
  for address in addresses { cells.push(Cell { address, value: @load(path, address) }) }

  cells
}

// Returns true only if no indexed store can hit an input or an output.
fn Circuit.spares_cells(self) -> Bool {
  proved require @is_well_formed()
  claim every frame: Frame {
    if result and identical(frame.circuit, self) { frame.spares_cells() }
  }

  spans = spans_of(@gates)
  @stores.all(
    store => spans[store.address].spares(@inputs) and spans[store.address].spares(@outputs)
  )
}

// A wire's byte is always from `low` to `high`.
type Span { low: u8 = 0, high: u8 = 255 }

fn Span.has(self, byte: u8) -> Bool { @low <= byte <= @high }

fn Span.spares(self, cells: [Cell]) -> Bool { cells.all(cell => not @has(cell.address)) }

fn spans_of(gates: [Gate]) -> List<Span> {
  claim result.size == gates.size
  claim every frame: Frame {
    if frame.circuit.gates == gates and frame.circuit.is_well_formed() { are_within(frame, result) }
  }

  var spans = List<Span>()
  for _at, gate in gates {
    invariant spans.size == _at
    invariant every frame: Frame {
      if frame.circuit.gates == gates and frame.circuit.is_well_formed() {
        are_within(frame, spans)
      }
    }

    spans.push(match gate {
      :number(number) => Span { low: number, high: number }
      :sum(a, b) if spans[a].high.checked_add(spans[b].high) is some(high) => Span {
        low: spans[a].low + spans[b].low,
        high,
      }
      :masked(a, bits) => Span { high: min(spans[a].high, bits) }
      :shifted(a, shift) => Span { low: spans[a].low >> shift, high: spans[a].high >> shift }
      :choice(_, a, b) => Span {
        low: min(spans[a].low, spans[b].low),
        high: max(spans[a].high, spans[b].high),
      }
      else => Span {}
    })
  }

  spans
}
