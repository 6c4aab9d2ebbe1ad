import /src/samples { SmallCapacity, game_of, race, small_game, small_game_addresses }
import ./plain_replay

test "a win counts even if the memory shows nothing new" {
  findings = explore(game_of([:read_buttons, :add_number(256 - 37)]), 1)
  expect findings.best == [37] and findings.effort.kept == 1
}

test "a game that can't be won ends the search once nothing is new" {
  findings = explore(game_of([:read_buttons, :store(9), :set(1)]), 100)
  expect findings.best is none

  // Each choice of buttons but none at all is kept. With power-on, that makes 64 saves.
  expect findings.effort
    == Effort { frames: 64 * 64 * 15, branches: 64 * 64 * 4, kept: 64, most_archived: 64 }
}

test "a later win replaces the best one only if it's faster" {
  expect explore(race(5), 100).best == [1, 1, 1, 1, 1]
  expect explore(race(each(6, 7)), 100).best == [2, 2, 2, 2, 2, 2]
}

// The search as README.md describes it. It has no save states, so it replays every parent from
// power-on, and it goes on to the very end and not just while it could still do better.
fn plain_best(cartridge: Cartridge, capacity: Int) -> Route? {
  var seen = Set<(Int, u8)>(), kept: List<Route> = [[]], wins = List<Route>(), frame = 0
  for address in 0..256 { seen.add((address, 0)) }
  choices = List.filled_by(64, bits => Buttons(bits)).sorted_by(bits => bits.count_ones())
  while frame < kept[kept.size - 1].size + 8 {
    frame += 1
    for length in [8, 4, 2, 1] {
      for number in 0..kept.size {
        if number < kept.size - capacity or kept[number].size + length != frame { continue }
        parent = plain_replay.play(cartridge, kept[number], _ => {}).state
        for buttons in choices {
          var state = copy parent, inputs = kept[number]
          while inputs.size < frame and not state.has_won {
            state.run_frame(cartridge, buttons)
            inputs.push(buttons)
          }

          if state.has_won {
            wins.push(inputs)
            continue
          }

          seen_before = seen.size
          for address in 0..small_game_addresses { seen.add((address, state.memory[address])) }
          if seen.size > seen_before { kept.push(inputs) }
        }
      }
    }
  }

  wins.min_by(inputs => inputs.size)
}

test "it reports what a plain search does, within its limit" (seed: u32, capacity: SmallCapacity) {
  game = small_game(seed)
  findings = explore(game, capacity)
  expect findings.best == plain_best(game, capacity)
  expect findings.effort.most_archived <= min(capacity, findings.effort.kept)
  if findings.best is some(best) {
    ending = plain_replay.play(game, best, _ => {})
    expect ending.frames == best.size and ending.state.has_won
  }
}

test "branching leaves the parent as it was" (seed: u32, buttons: Buttons) {
  var robot = Robot.new(9)
  parent = robot.archive.restore(0) else panic("the robot starts with one save")
  robot.branch(small_game(seed), parent, buttons, longest_hold)
  expect robot.archive.restore(0) == PlainSave { state: machine.power_on(), route: [] }
}
