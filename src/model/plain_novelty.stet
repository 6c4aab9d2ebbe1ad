// A model that the command never runs: the values that each address has shown the plain search. The
// command's search keeps them in src/sieve.stet.
import /src/machine { Memory, memory_size }

const values_per_byte = 256

// There's a flag for each value and address. Those for one value lie together, since most of the
// memory is usually 0, and its flags then share a few cache lines.
pub type Seen { flags: Box<[Bool; values_per_byte * memory_size]> }

pub fn Seen.new() -> Seen {
  claim every address: Int, value: u8 { not result.has(address, value) }

  Seen { flags: Box.of([false; values_per_byte * memory_size]) }
}

pub spec fn Seen.has(self, address: Int, value: u8) -> Bool {
  0 <= address < memory_size and @flags[value * memory_size + address]
}

pub spec fn Seen.has_all(self, memory: Memory) -> Bool {
  every address in 0..memory_size { @has(address, memory[address]) }
}

// Records the memory's values, and returns how many of them were new at their addresses.
pub fn Seen.record(edit self, memory: Memory) -> Size {
  claim (result == 0) == (old self).has_all(memory)

  // It remembers these values, forgets none, and makes none up.
  claim every address in 0..memory_size {
    every value: u8 {
      @has(address, value) == ((old self).has(address, value) or memory[address] == value)
    }
  }

  var new_values = 0
  for address, value in memory {
    invariant every at in 0..memory_size {
      every other: u8 {
        @has(at, other) == ((old self).has(at, other) or (at < address and memory[at] == other))
      }
    }

    edit flag = @flags[Int(value) * memory_size + address]
    if not flag {
      flag = true
      new_values += 1
    }
  }

  new_values
}
