import random
import ./lanes { lane_count }

fn has_lane(lanes: Lanes, lane: Int) -> Bool { ((lanes >> lane) & 1) == 1 }

test "a value is new once at each address, and 0 never is" {
  var sieve = Sieve.new()
  for address in 0..256 {
    for value in 0..256 {
      expect sieve.record(u8(address), u8(value)) == (value != 0)
      expect not sieve.record(u8(address), u8(value))
    }
  }
}

test "lanes are sifted as a plain set of addresses and values would have it" (seed: u32) {
  var rng = random.new(seed), sieve = Sieve.new(), model = Set<(u8, u8)>()
  for address in 0..256 { model.add((u8(address), 0)) }

  // With few bytes to choose from, lanes often share one, and pairs often come up again.
  bytes = List.filled_by(6, at => if at == 0 { 0 } else { u8(rng.below(256)) })
  for _ in 0..30 {
    addresses = row_of(_ => bytes[rng.below(bytes.size)])
    values = row_of(_ => bytes[rng.below(bytes.size)])
    new = sieve.new_at(addresses[0], values)
    maybe_new = sieve.maybe_new(addresses, values)
    for lane in 0..lane_count {
      is_stray = addresses[lane] != addresses[0] and values[lane] != values[0]
      expect has_lane(new, lane) == not model.has((addresses[0], values[lane]))
      expect has_lane(maybe_new, lane)
        == (is_stray or not model.has((addresses[lane], values[lane])))
    }

    expect sieve.record(addresses[0], values[0]) == not model.has((addresses[0], values[0]))
    model.add((addresses[0], values[0]))
  }
}
