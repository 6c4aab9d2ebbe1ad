// Plays a frame on 64 consoles at once, each in one lane of a vector.
//
// The functions here are inline, so if a Game is a constant, its circuit is unrolled into a vector
// instruction or two for each gate.
import masks { Lane64 }
import ./circuit { Cell, Circuit, Test, data_at, max_cells, max_gates }
import ./machine { Buttons, Cartridge, Memory, State, data_byte, page_size }
import ./terms { button_choices }
import ./wiring { Frame, plays, same_data }

pub const lane_count = 64

pub type Lane = Lane64

// A byte for each lane.
pub type Row = [u8; lane_count]

// A bit for each lane.
pub type Lanes = u64

// A row for each of a circuit's inputs or outputs, and for each of its gates.
pub type Cells = [Row; max_cells]
pub type Wires = [Row; max_gates]

// Lanes are in the order that the buttons are tried in, so the first lane to win settles a tie.
pub const lane_buttons: Row = row_of(lane => button_choices[lane])

pub spec fn buttons_in(lane: Lane) -> Buttons { Buttons(lane_buttons[lane]) }

pub spec fn lane_of(buttons: Buttons) -> Lane {
  opaque

  claim buttons_in(result) == buttons

  lane_buttons.find(buttons) else 0
}

pub inline fn row_of(byte: fn(Lane) -> u8) -> Row {
  claim every lane in 0..lane_count { result[lane] == byte(lane) }

  var row: Row = [0; lane_count]
  for lane in 0..lane_count { row[lane] = byte(lane) }
  row
}

pub inline fn lanes_where(test: fn(Lane) -> Bool) -> Lanes {
  claim every lane in 0..lane_count { has_bit(result, lane) == test(lane) }

  masks.bitmask_x64(test)
}

pub inline fn holds(test: Test, wires: Wires, lane: Lane) -> Bool {
  wires[test.left][lane] == wires[test.right][lane]
}

// One instruction can look up every lane in a table of this many bytes.
const corner_size = 64

type Corner = [[u8; corner_size]; corner_size]

// A cartridge that's ready to be played in lanes. The corner of its data, which is the start of its
// first pages, is also laid out in both directions.
pub type Game {
  pub readonly circuit: Circuit,
  pub readonly data: List<u8>,  // padded with zeros to a whole number of rows
  by_page: Box<Corner>,
  by_place: Box<Corner>,
  pub readonly cartridge: ProofOnly<Cartridge>,
}
  claim @circuit.is_well_formed() and plays(@circuit, @cartridge)
  claim same_data(@data, @cartridge.data) and @data.size % lane_count == 0
  claim every page in 0..corner_size {
    every place in 0..corner_size {
      @by_page[page][place] == data_byte(@data, u8(page), u8(place))
        and @by_place[place][page] == data_byte(@data, u8(page), u8(place))
    }
  }

// Returns none if the cartridge has no circuit.
pub fn Game.of(cartridge: Cartridge) -> Game? {
  claim if result is some(game) { identical(game.cartridge, cartridge) }

  var data = cartridge.data
  data.grow_to(data.size.round_up(lane_count), 0)
  Game {
    circuit: try circuit.translate(cartridge),
    by_page: corner_of((page, place) => data_at(cartridge.data, page, place)),
    by_place: corner_of((place, page) => data_at(cartridge.data, page, place)),
    data,
    cartridge: proof_only(cartridge),
  }
}

inline fn corner_of(byte: fn(u8, u8) -> u8) -> Box<Corner> {
  claim every row in 0..corner_size {
    every column in 0..corner_size { result[row][column] == byte(u8(row), u8(column)) }
  }

  var corner: Corner = [[0; corner_size]; corner_size]
  for row in 0..corner_size { corner[row] = row_of(column => byte(u8(row), u8(column))) }
  Box.of(corner)
}

// The circuit, and what it's given when a console in this state plays a frame.
pub spec fn Game.frame(self, state: State, buttons: Buttons) -> Frame {
  Frame { circuit: @circuit, data: @data, memory: state.memory, buttons }
}

pub proof fn frame_is_right(game: Game, state: State, buttons: Buttons) {
  spec frame = game.frame(state, buttons)
  claim frame.spares_cells()
  claim if not state.has_won { frame.gives(state.after_frame(game.cartridge, buttons)) }
}

// Plays a frame on a single console.
pub inline fn Game.run_console(self, edit state: State, buttons: Buttons) {
  claim state == (old state).after_frame(@cartridge, buttons)

  proof frame_is_right(self, state, buttons)  // This is where the translator's proof comes in.
  @circuit.run_frame(@data, edit state, buttons)
}

// The lane has this memory's byte in each of the cells.
pub spec fn has_cells(rows: [Row], lane: Lane, cells: [Cell], memory: Memory) -> Bool {
  cells.size <= rows.size and every at, cell in cells { rows[at][lane] == memory[cell.address] }
}

// The lane's first `count` wires are the frame's.
pub spec fn has_wires(wires: Wires, lane: Lane, count: Int, frame: Frame) -> Bool {
  count <= max_gates and every wire in 0..count { wires[wire][lane] == frame.on(wire) }
}

// The lane is given what the frame is. The rest of the frame's memory can be anything.
pub spec fn Game.feeds(self, inputs: Cells, buttons: Row, lane: Lane, frame: Frame) -> Bool {
  identical(frame.circuit, @circuit)
    and frame.data == @data
    and frame.buttons == buttons[lane]
    and has_cells(inputs, lane, @circuit.inputs, frame.memory)
}

// Plays a frame, leaves `inputs` ready for the next one, and returns what's on each wire. A lane
// that has won isn't stopped, so it's for the caller to ignore.
pub inline fn Game.run_frame(self, edit inputs: Cells, buttons: Row) -> Wires {
  claim every at, cell in @circuit.inputs { inputs[at] == result[cell.value] }
  claim every lane: Lane, frame: Frame {
    if @feeds(old inputs, buttons, lane, frame) {
      has_wires(result, lane, @circuit.gates.size, frame)
    }
  }

  var wires: Wires = [[0; lane_count]; max_gates]
  for at in 0..@circuit.gates.size {
    // The wires so far are right, whatever is in the memory that the lanes don't hold.
    invariant every lane: Lane, frame: Frame {
      if @feeds(inputs, buttons, lane, frame) { has_wires(wires, lane, at, frame) }
    }

    wires[at] = match @circuit.gates[at] {
      :number(number) => [number; lane_count]
      :buttons => buttons
      :input(input) => inputs[input]
      :sum(a, b) => row_of(lane => wires[a][lane] +% wires[b][lane])
      :difference(a, b) => row_of(lane => wires[a][lane] -% wires[b][lane])
      :masked(a, bits) => row_of(lane => wires[a][lane] & bits)
      :shifted(a, shift) => row_of(lane => wires[a][lane] >> shift)
      :data(page, place) => @read_data(wires[page], wires[place])
      :choice(test, a, b) =>
        row_of(lane => if holds(test, wires, lane) { wires[a][lane] } else { wires[b][lane] })
    }
  }

  for at in 0..@circuit.inputs.size { inputs[at] = wires[@circuit.inputs[at].value] }
  wires
}

// Lanes that started from one save mostly share either the page or the place with the first lane,
// as when a pad moves something across a map. Then two small tables have all that they read.
inline fn Game.read_data(self, pages: Row, places: Row) -> Row {
  claim every lane in 0..lane_count { result[lane] == data_byte(@data, pages[lane], places[lane]) }

  page = pages[0]
  place = places[0]
  strays = lanes_where(lane => pages[lane] != page) & lanes_where(lane => places[lane] != place)
  outside = lanes_where(lane => (pages[lane] | places[lane]) >= corner_size)
  if (strays | outside) != 0 { return @read_scattered(pages, places) }

  same_page = @by_page[page % corner_size]
  same_place = @by_place[place % corner_size]
  along = row_of(lane => same_page[places[lane] % corner_size])
  across = row_of(lane => same_place[pages[lane] % corner_size])
  row_of(lane => if pages[lane] == page { along[lane] } else { across[lane] })
}

// Reads a row's worth of data at a time, for all the lanes that want a byte of it. With a loop over
// single lanes here, the compiler would make no AVX-512 version of the search.
inline fn Game.read_scattered(self, pages: Row, places: Row) -> Row {
  claim every lane in 0..lane_count { result[lane] == data_byte(@data, pages[lane], places[lane]) }

  parts = row_of(lane => places[lane] / lane_count)
  var bytes: Row = [0; lane_count], unread = Lanes.max_value()
  while unread != 0 {
    invariant every lane in 0..lane_count {
      bytes[lane]
        == if has_bit(unread, lane) { 0 } else { data_byte(@data, pages[lane], places[lane]) }
    }

    first = masks.first_set_bit(unread)
    (page, part) = (pages[first], parts[first])
    unread &= ~(lanes_where(lane => pages[lane] == page) & lanes_where(lane => parts[lane] == part))
    start = Int(page) * page_size + Int(part) * lane_count
    if start >= @data.size { continue }

    source = row_of(lane => @data[start..][..lane_count][lane])
    found = row_of(lane => source[places[lane] % lane_count])
    bytes = row_of(lane => if (pages[lane] == page) & (parts[lane] == part) {
      found[lane]
    } else {
      bytes[lane]
    })
  }

  bytes
}
