// Why the fast search is right. It's all said of whole consoles, which the search never holds.
part of fast_search

// What the last of these stores to this address put there, if any did.
spec fn last_stored(stores: [StoreRows], lane: Lane, address: Address) -> u8? {
  claim (result is not none) == any store in stores { store.hits(lane, address) }

  last = stores.last() else return none
  if last.hits(lane, address) { return last.values[lane] }
  last_stored(stores[..stores.size - 1], lane, address)
}

spec fn StoreRows.hits(self, lane: Lane, address: Address) -> Bool {
  has_bit(@lanes, lane) and @addresses[lane] == address
}

// Apart from the outputs, the memory has only what these stores left, and values that were seen.
spec fn explain(
  stores: [StoreRows],
  lane: Lane,
  circuit: Circuit,
  sieve: Sieve,
  memory: Memory,
) -> Bool {
  every address: Address {
    if last_stored(stores, lane, address) is some(value) {
      memory[address] == value and not circuit.has_output(address)
    } else {
      circuit.has_output(address) or sieve.has(address, memory[address])
    }
  }
}

spec fn Writes.made(self) -> [StoreRows] { @stores.first_items(@count) }

// The lane's writes account for all that may be new in this memory.
spec fn Writes.explains(self, lane: Lane, circuit: Circuit, sieve: Sieve, memory: Memory) -> Bool {
  has_cells(@outputs, lane, circuit.outputs, memory)
    and explain(@made(), lane, circuit, sieve, memory)
}

// None of the lane's stores left a new value.
spec fn are_old(stores: [StoreRows], lane: Lane, sieve: Sieve) -> Bool {
  every address: Address {
    if last_stored(stores, lane, address) is some(value) { sieve.has(address, value) }
  }
}

spec fn has_grown(sieve: Sieve, earlier: Sieve) -> Bool {
  every address: Address, value: u8 {
    if earlier.has(address, value) { sieve.has(address, value) }
  }
}

// The sieve has gained nothing but values of this memory.
spec fn gained_only(sieve: Sieve, earlier: Sieve, memory: Memory) -> Bool {
  every address: Address, value: u8 {
    if sieve.has(address, value) { earlier.has(address, value) or memory[address] == value }
  }
}

// So far it has recorded only this memory's values, and `is_new` says whether any was new.
spec fn is_recording(sieve: Sieve, earlier: Sieve, memory: Memory, is_new: Bool) -> Bool {
  has_grown(sieve, earlier)
    and gained_only(sieve, earlier, memory)
    and if is_new { not earlier.has_all(memory) } else { has_grown(earlier, sieve) }
}
