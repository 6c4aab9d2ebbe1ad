// Remembers which values each address has shown.
import ./machine { Memory, memory_size }

const values_per_byte = 256

// There's a flag for each value and address. Those for one value lie together, since most of the
// memory is usually 0, and its flags then share a few cache lines.
pub type Seen { flags: Box<[Bool; values_per_byte * memory_size]> }

pub fn Seen.new() -> Seen {
  Seen { flags: Box.of([false; values_per_byte * memory_size]) }
}

// Records the memory's values, and returns how many of them were new at their addresses.
pub fn Seen.record(edit self, memory: Memory) -> Size {
  var new_values = 0
  for address, value in memory {
    edit flag = @flags[Int(value) * memory_size + address]
    if not flag {
      flag = true
      new_values += 1
    }
  }

  new_values
}
