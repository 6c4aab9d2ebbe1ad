// Remembers which values each address has shown, as src/novelty.stet does, but in a form that can
// sift all the lanes at once for those that may show something new.
import ./lanes { Lanes, Row, lanes_where, row_of }
import ./machine { Address }

// A line of the table is two sets of bytes: the values that one address has shown, and the
// addresses that have shown one value. So lanes can be looked up together if they share either.
// A byte's top six bits choose its place in the line, and the other two choose a bit there.
type Line = [u8; 64]

// These repeat, so that a vector can look a byte up as it is.
const value_bits: Row = row_of(byte => u8(1) << (byte % 4))
const address_bits: Row = row_of(byte => u8(16) << (byte % 4))

pub type Sieve { lines: [Line; 256] }

// It starts with the memory at power-on, which is all zeros.
pub inline fn Sieve.new() -> Sieve {
  var sieve = Sieve { lines: [[0; 64]; 256] }
  sieve.lines[0] = [0xf0; 64]
  for edit line in sieve.lines { line[0] |= value_bits[0] }
  sieve
}

// Returns whether the value was new at this address.
pub inline fn Sieve.record(edit self, address: Address, value: u8) -> Bool {
  @lines[value][address / 4] |= address_bits[address % 64]
  @record_by_address(address, value)
}

// The same in half the work, for an address that's never passed to `maybe_new`.
pub inline fn Sieve.record_by_address(edit self, address: Address, value: u8) -> Bool {
  is_new = value_bit(@lines[address], value) == 0
  @lines[address][value / 4] |= value_bits[value % 64]
  is_new
}

// Returns the lanes whose values are new at this address.
pub inline fn Sieve.new_at(self, address: Address, values: Row) -> Lanes {
  line = @lines[address]
  found = row_of(lane => value_bit(line, values[lane]))
  lanes_where(lane => found[lane] == 0)
}

// Returns the lanes whose values may be new at their addresses. The answer is exact for a lane that
// shares its address or its value with the first lane, and any other lane is included.
pub inline fn Sieve.maybe_new(self, addresses: Row, values: Row) -> Lanes {
  (address, value) = (addresses[0], values[0])
  (address_line, value_line) = (@lines[address], @lines[value])
  by_address = row_of(lane => value_bit(address_line, values[lane]))
  by_value = row_of(lane => address_bit(value_line, addresses[lane]))
  found = row_of(lane => if addresses[lane] == address {
    by_address[lane]
  } else if values[lane] == value {
    by_value[lane]
  } else {
    0
  })

  lanes_where(lane => found[lane] == 0)
}

inline fn value_bit(line: Line, value: u8) -> u8 { line[value / 4] & value_bits[value % 64] }

inline fn address_bit(line: Line, address: u8) -> u8 {
  line[address / 4] & address_bits[address % 64]
}
