import ./machine { Cartridge }
import ./model/plain_search
import ./samples { SmallCapacity, game_of, in_lanes, race, small_game, tangled_game }

// Compares the route and all the counts with the plain search's, and returns them.
fn checked_findings(cartridge: Cartridge, capacity: Capacity) -> Findings {
  findings = explore(in_lanes(cartridge), capacity)
  expect findings == plain_search.explore(cartridge, capacity)
  findings
}

test "it finds what the plain search does in small games" (seed: u32, capacity: SmallCapacity) {
  _ = checked_findings(small_game(seed), capacity)
}

test "it finds what the plain search does in tangled games" (seed: u32, capacity: SmallCapacity) {
  cartridge = tangled_game(seed, 7)
  if Game.of(cartridge) is not none { _ = checked_findings(cartridge, capacity) }
}

test "a later win replaces the best one only if it's faster" {
  expect checked_findings(race(5), 100).best == [1, 1, 1, 1, 1]
  expect checked_findings(race(each(6, 7)), 100).best == [2, 2, 2, 2, 2, 2]
}

test "a win counts even if the memory shows nothing new" {
  expect checked_findings(game_of([:read_buttons, :add_number(256 - 37)]), 1).best == [37]
}

test "a value that's overwritten before a hold ends isn't new" {
  game = game_of([:read_buttons, :store_indexed(9), :set(0), :store_indexed(9), :set(1)])
  expect checked_findings(game, 100).effort.kept == 1
}
