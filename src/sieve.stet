// Remembers which values each address has shown, as src/novelty.stet does, but in a form that can
// sift all the lanes at once for those that may show something new.
import ./lanes { Lanes, Row, lanes_where, row_of }
import ./machine { Address, memory_size }

// A bit for each value of a byte. The value's low five bits choose the byte that holds it.
type ByteSet = [u8; 32]

const bits: [u8; 8] = [1, 2, 4, 8, 16, 32, 64, 128]

inline fn add(edit set: ByteSet, byte: u8) { set[byte % 32] |= bits[byte / 32] }

inline fn has(set: ByteSet, byte: u8) -> Bool { (set[byte % 32] & bits[byte / 32]) != 0 }

inline fn lanes_not_in(set: ByteSet, row: Row) -> Lanes {
  found = row_of(lane => set[row[lane] % 32] & bits[row[lane] / 32])
  lanes_where(lane => found[lane] == 0)
}

// Each pair is kept both ways round, so that lanes can be looked up together if they share either
// the address or the value.
pub type Sieve { values_at: [ByteSet; memory_size], addresses_of: [ByteSet; 256] }

// It starts with the memory at power-on, which is all zeros.
pub inline fn Sieve.new() -> Sieve {
  var sieve = Sieve { values_at: [[0; 32]; memory_size], addresses_of: [[0; 32]; 256] }
  for edit values in sieve.values_at { add(edit values, 0) }
  sieve.addresses_of[0] = [255; 32]
  sieve
}

// Returns whether the value was new at this address.
pub inline fn Sieve.record(edit self, address: Address, value: u8) -> Bool {
  is_new = not has(@values_at[address], value)
  add(edit @values_at[address], value)
  add(edit @addresses_of[value], address)
  is_new
}

// Returns the lanes whose values are new at this address.
pub inline fn Sieve.new_at(self, address: Address, values: Row) -> Lanes {
  lanes_not_in(@values_at[address], values)
}

// Returns the lanes whose values may be new at their addresses. The answer is exact for a lane that
// shares its address or its value with the first lane, and any other lane is included.
pub inline fn Sieve.maybe_new(self, addresses: Row, values: Row) -> Lanes {
  address = addresses[0]
  value = values[0]
  same_address = lanes_where(lane => addresses[lane] == address)
  same_value = lanes_where(lane => values[lane] == value)
  known = (same_address & ~lanes_not_in(@values_at[address], values))
    | (same_value & ~lanes_not_in(@addresses_of[value], addresses))
  ~known
}
