import random
import ./engine
import ./machine { Cartridge, Instruction, State }
import ./maze { Edition, Level, Position }
import ./model/game_rules { Player, symbol_at }
import ./model/plain_replay
import ./samples { SmallCapacity, drawn_maze, game_of, in_lanes, race, small_game, tangled_game }

fn answer_of(cartridge: Cartridge, capacity: Capacity, opening: Route = []) -> Answer {
  solve(in_lanes(cartridge), opening, capacity)
}

// A game that's won when the frames' sums of buttons add up to 71.
fn sum_to_71() -> Cartridge {
  game_of([:read_buttons, :add(0), :store(0), :add_number(256 - 71)])
}

// Lists compare at the first place where they differ, so the least of these is the better route.
fn tie_break(route: Route) -> List<(Int, u8)> {
  route.map(buttons => (Int(buttons.count_ones()), buttons))
}

// A slow solver on the plain console. It tells states apart by all their memory, and compares
// routes to settle ties, so the order in which it tries them doesn't matter. Returns none if the
// game has more than `max_states`.
fn plain_answer(cartridge: Cartridge, max_states: Size, opening: Route = []) -> Answer? {
  ending = plain_replay.play(cartridge, opening, _ => {})
  if ending.state.has_won { return :fastest(copy opening[..ending.frames]) }
  var seen = Set<State>(), reached = Map<State, Route>()
  reached[ending.state] = opening
  while not reached.is_empty() {
    seen.extend(reached.keys())
    if seen.size > max_states { return none }
    var next = Map<State, Route>()
    for state, route in reached {
      for bits in 0..64 {
        after = state.after_frame(cartridge, Buttons(bits))
        if seen.has(after) { continue }
        longer = route + [Buttons(bits)]
        if next.get(after) is some(other) and tie_break(other) < tie_break(longer) { continue }
        next[after] = longer
      }
    }

    wins = next.filter_map((state, route) => if state.has_won { some(copy route) } else { none })
    if wins.min_by(tie_break) is some(best) { return :fastest(best) }
    reached = next
  }

  :unwinnable
}

// The plain solver's answer comes with a roomy archive, and no other comes with a small one.
fn expect_plain_answer(
  cartridge: Cartridge,
  answer: Answer,
  capacity: Capacity,
  opening: Route = [],
) {
  expect answer_of(cartridge, Int.max_value(), opening) == answer
  crowded = answer_of(cartridge, capacity, opening)
  expect crowded == answer or crowded is :unfinished
}

test "it answers as the plain solver does in small games" (seed: u32, capacity: SmallCapacity) {
  cartridge = small_game(seed)
  answer = plain_answer(cartridge, 512) else panic("three counters of 3 bits have 512 states")
  expect_plain_answer(cartridge, answer, capacity)
}

test "it answers as the plain solver does in tangled games" (seed: u32, capacity: SmallCapacity) {
  cartridge = tangled_game(seed, 7)
  if Game.of(cartridge) is not none and plain_answer(cartridge, 512) is some(answer) {
    expect_plain_answer(cartridge, answer, capacity)
  }
}

test "it finishes an opening as the plain solver does" (seed: u32, capacity: SmallCapacity) {
  cartridge = each(small_game(seed), tangled_game(seed, 7))
  var rng = random.new(seed)
  opening = List.filled_by(rng.between(1, 6), _ => Buttons(rng.below(64)))
  if Game.of(cartridge) is not none and plain_answer(cartridge, 512, opening) is some(answer) {
    expect_plain_answer(cartridge, answer, capacity, opening)
  }
}

test "an opening that wins is the answer, as far as the frame that wins" {
  opening: Route = [2, 2, 2, 2, 2, 2]
  expect answer_of(race(5), 1, opening) == :fastest(opening)
  expect answer_of(race(5), 1, opening + [1, 32]) == :fastest(opening)
}

test "an opening can lose a game that could have been won" {
  expect answer_of(race(5), 1, [32]) == :unwinnable
}

test "only the state at an opening's end counts against the limit" {
  // The opening goes through 70 states, and leaves the sum 1 short of a win.
  opening: Route = List.filled(70, 1)
  expect answer_of(sum_to_71(), 1, opening) == :fastest(opening + [1])
}

test "a finish may go back through the state at power-on" {
  // The count is of frames, and wraps at 4. This wins if up is held as it goes from 0 to 1.
  count: List<Instruction> = [:load(0), :add_number(1), :mask(3), :store(0)]
  game = game_of(count + [:read_buttons, :mask(1), :add(0), :add(0), :add_number(256 - 3)])
  expect answer_of(game, 1, [0]) == :fastest([0, 0, 0, 0, 1])
}

test "it keeps states in which no address shows a new value" {
  expect answer_of(race(5), 100) == :fastest([1, 1, 1, 1, 1])
}

test "a tie goes to fewer buttons, and then to the lower sum" {
  // These win with a sum of 3 to 6, and of 5 or 6.
  expect answer_of(game_of([:read_buttons, :add_number(256 - 3), :mask(252)]), 1) == :fastest([4])
  expect answer_of(game_of([:read_buttons, :add_number(256 - 5), :mask(254)]), 1) == :fastest([5])
}

test "a tie is settled at the first frame that differs" {
  // To win in two frames, the first sum has to be at least 8.
  expect answer_of(sum_to_71(), 100) == :fastest([8, 63])
}

test "a full archive still gives a win that's sure, and never a later one" {
  // The first frame's 8 is the fourth state to be kept. With three, there's a win in three frames.
  expect answer_of(sum_to_71(), 4) == :fastest([8, 63])
  expect answer_of(sum_to_71(), each(1, 2, 3)) == :unfinished
}

test "a game is only unwinnable if every state fit in the archive" {
  // There are 256 states. The most are waiting after the 21 first frames with one or two buttons
  // have been branched from, when the sums up to 48 + 63 have been kept.
  game = game_of([:read_buttons, :add(0), :store(0), :set(1)])
  expect answer_of(game, 90) == :unwinnable
  expect answer_of(game, each(1, 89)) == :unfinished
}

// The fastest route with this opening by the game's rules, with no console. Buttons are tried in
// the order of ties.
fn fastest_by_the_rules(level: Level, opening: Route) -> Route? {
  choices = List.filled_by(64, bits => Buttons(bits)).sorted_by(bits => (bits.count_ones(), bits))
  (column, row) = level.layout.start
  var start = Player { spot: Position { x: column * 4 + 2, y: row * 4 + 2 } }
  for frame, buttons in opening {
    start.move(level, buttons)
    if symbol_at(level.layout, start.spot) == 'G' { return copy opening[..frame + 1] }
  }

  var queue = Deque<(Player, Route)>(), seen = Set<Player>()
  queue.push_back((start, opening))
  while queue.pop_front() is some((parent, inputs)) {
    for buttons in choices {
      var player = copy parent
      player.move(level, buttons)
      if symbol_at(level.layout, player.spot) == 'G' { return inputs + [buttons] }
      player.run_frames = min(player.run_frames, 12)  // It's at top speed by then.
      if seen.add(player) { queue.push_back((player, inputs + [buttons])) }
    }
  }

  none
}

test "solve finds the fastest route that the game's rules allow" {
  level = Level { layout: drawn_maze(u32(each(0..16)), 8), edition: each(Edition.all) }
  expect_fastest(level, [])
}

test "solve finds the fastest finish that the game's rules allow" {
  seed = u32(each(16..32))
  level = Level { layout: drawn_maze(seed, 8), edition: each(Edition.all) }
  var rng = random.new(seed), opening: Route = []

  // Each hold runs in one direction, so that the opening may end with momentum.
  for _ in 0..rng.between(1, 3) {
    opening.grow_by(rng.between(1, 9), Buttons(32 + 16 * rng.below(2) + (1 << rng.below(4))))
  }

  expect_fastest(level, opening)
}

fn expect_fastest(level: Level, opening: Route) {
  expect engine.solve(level, opening, 2_000_000)
    == if fastest_by_the_rules(level, opening) is some(best) { :fastest(best) } else { :unwinnable }
}
