// Remembers which values each address has shown, in a form that can sift all the lanes at once for
// those that may show something new. src/model/plain_novelty.stet is the plain form.
import ./lanes { Lanes, Row, lane_count, lanes_where, row_of }
import ./machine { Address, Memory }

// A line of the table is two sets of bytes: the values that one address has shown, and the
// addresses that have shown one value. So lanes can be looked up together if they share either.
// A byte's top six bits choose its place in the line, and the other two choose a bit there.
type Line = [u8; 64]

// Values have a byte's low four bits, and addresses its high four. These repeat, so that a vector
// can look a byte up as it is.
const value_bits: Row = row_of(byte => u8(1) << (byte % 4))
const address_bits: Row = row_of(byte => u8(16) << (byte % 4))

pub type Sieve { lines: [Line; 256] }
  claim every address: Address, value: u8 {
    if address_bit(@lines[value], address) != 0 { value_bit(@lines[address], value) != 0 }
  }

pub spec fn Sieve.has(self, address: Address, value: u8) -> Bool {
  opaque

  value_bit(@lines[address], value) != 0
}

pub spec fn Sieve.has_all(self, memory: Memory) -> Bool {
  every address: Address { @has(address, memory[address]) }
}

// It starts with the memory at power-on, which is all zeros.
pub inline fn Sieve.new() -> Sieve {
  claim every address: Address, value: u8 { result.has(address, value) == (value == 0) }

  var sieve = Sieve { lines: [[0; 64]; 256] }

  // Every address has shown 0, so the line for that value has all four `address_bits` in each byte.
  sieve.lines[0] = [0xf0; 64]

  // And each address's own line has the value 0.
  for edit line in sieve.lines { line[0] |= value_bits[0] }
  sieve
}

// Returns whether the value was new at this address.
pub inline fn Sieve.record(edit self, address: Address, value: u8) -> Bool {
  claim result == not (old self).has(address, value)
  claim every at: Address, other: u8 {
    @has(at, other) == ((old self).has(at, other) or (at == address and other == value))
  }

  is_new = @record_by_address(address, value)
  add_address(edit @lines[value], address)
  is_new
}

// The same in half the work, for an address that's never passed to `maybe_new`.
pub inline fn Sieve.record_by_address(edit self, address: Address, value: u8) -> Bool {
  claim result == not (old self).has(address, value)
  claim every at: Address, other: u8 {
    @has(at, other) == ((old self).has(at, other) or (at == address and other == value))
  }

  is_new = value_bit(@lines[address], value) == 0
  add_value(edit @lines[address], value)
  is_new
}

// Returns the lanes whose values are new at this address.
pub inline fn Sieve.new_at(self, address: Address, values: Row) -> Lanes {
  claim every lane in 0..lane_count { has_bit(result, lane) != @has(address, values[lane]) }

  line = @lines[address]
  found = row_of(lane => value_bit(line, values[lane]))
  lanes_where(lane => found[lane] == 0)
}

// Returns the lanes whose values may be new at their addresses. The answer is exact for a lane that
// shares its address or its value with the first lane, and any other lane is included.
pub inline fn Sieve.maybe_new(self, addresses: Row, values: Row) -> Lanes {
  claim every lane in 0..lane_count { has_bit(result, lane) or @has(addresses[lane], values[lane]) }

  (address, value) = (addresses[0], values[0])
  (address_line, value_line) = (@lines[address], @lines[value])
  by_address = row_of(lane => value_bit(address_line, values[lane]))
  by_value = row_of(lane => address_bit(value_line, addresses[lane]))
  found = row_of(lane => if addresses[lane] == address {
    by_address[lane]
  } else if values[lane] == value {
    by_value[lane]
  } else {
    0
  })

  lanes_where(lane => found[lane] == 0)
}

inline fn value_bit(line: Line, value: u8) -> u8 { line[value / 4] & value_bits[value % 64] }

inline fn address_bit(line: Line, address: u8) -> u8 {
  line[address / 4] & address_bits[address % 64]
}

inline fn add_value(edit line: Line, value: u8) {
  claim every byte: u8 {
    (value_bit(line, byte) != 0) == (value_bit(old line, byte) != 0 or byte == value)
  }

  claim every byte: u8 { address_bit(line, byte) == address_bit(old line, byte) }

  line[value / 4] |= value_bits[value % 64]
}

inline fn add_address(edit line: Line, address: u8) {
  claim every byte: u8 {
    (address_bit(line, byte) != 0) == (address_bit(old line, byte) != 0 or byte == address)
  }

  claim every byte: u8 { value_bit(line, byte) == value_bit(old line, byte) }

  line[address / 4] |= address_bits[address % 64]
}
