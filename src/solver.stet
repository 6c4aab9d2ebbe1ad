// Finds the fastest route there is with a given opening, which may be empty. Like the search, it
// knows nothing about the game.
//
// It tries every choice of buttons for one frame from every state that the game can reach after the
// opening, breadth first. So routes come up by their length, and then in the order that settles
// ties. The first to reach a state is the best way there, and the first to win is the answer.
part proofs/solver

import masks
import ./lanes { Game, Lane, Lanes, buttons_in, lane_buttons, lane_count, lane_of }
import ./machine { Buttons, Cartridge, State }
import ./playback { played, wins_exactly }
import ./route { Route }
import ./rules { follows, goes_first, is_fastest, is_unwinnable, wins_tie, wins_ties }
import ./steps { CompactSave, Step, is_save_of }
import ./terms { Capacity }
import ./visits { Visits, is_among }

pub type Answer = fastest(Route) | unwinnable | unfinished

pub spec fn Answer.is_right(self, cartridge: Cartridge, opening: [Buttons]) -> Bool {
  match self {
    :fastest(best) => is_fastest(cartridge, opening, best) and wins_ties(cartridge, opening, best)
    :unwinnable => is_unwinnable(cartridge, opening)
    :unfinished => true
  }
}

// The last frame of a route, and the number of the state that it started from.
type Link { parent: Size, buttons: Buttons }

// States are numbered as they're kept, and the one at the opening's end is 0.
type Solver {
  capacity: Capacity,
  archive: Deque<CompactSave> = Deque(),  // the latest states, which are still to be branched from
  visits: Visits,
  links: List<Link> = [],  // for each state after the first
  has_overflowed: Bool = false,
  routes: ProofOnly<List<Route>>,  // by number, each from power-on
}
  claim @archive.size <= @capacity
  claim are_linked(@links, @routes)

// An opening that wins is the answer as far as that frame, since the console stops there.
pub fn solve(game: Game, opening: Route, capacity: Capacity) -> Answer {
  claim result.is_right(game.cartridge, opening)

  var state = machine.power_on()
  for frame, buttons in opening {
    invariant state == played(game.cartridge, opening[..frame]) and not state.has_won

    game.run_console(edit state, buttons)
    if state.has_won {
      proof winning_opening_is_best(game.cartridge, opening, frame + 1)
      return :fastest(copy opening[..frame + 1])
    }
  }

  finish(game, opening, steps.save_of(game, state), capacity)
}

simd fn finish(game: Game, opening: Route, start: CompactSave, capacity: Capacity) -> Answer {
  proved require is_save_of(start, game, played(game.cartridge, opening))
  claim result.is_right(game.cartridge, opening)

  var solver = Solver.new(capacity, start, proof_only(opening)), parent: Size = 0
  while solver.archive.pop_front() is some(save) {
    invariant solver.is_sound(game, parent) and solver.has_saves_from(game, parent)
    invariant solver.opening() == opening
    invariant solver.archive.size <= solver.capacity == capacity  // The limit is the caller's.

    step = Step.of(game, save)
    if step.winners != 0 {
      buttons = Buttons(lane_buttons[masks.first_set_bit(step.winners)])
      best = opening + solver.frames_to(Link { parent, buttons })
      proof first_win_is_best(solver, game, parent, buttons)
      return :fastest(best)
    }

    solver.keep_new(game, step, parent)
    parent += 1
  }

  proof if not solver.has_overflowed { nothing_wins(solver, game) }
  if solver.has_overflowed { :unfinished } else { :unwinnable }
}

fn Solver.new(capacity: Capacity, start: CompactSave, opening: ProofOnly<Route>) -> Solver {
  var solver = Solver { capacity, visits: Visits.new(start), routes: proof_only([opening]) }
  solver.archive.push_back(start)
  solver
}

// Once a new state hasn't fit, none is kept after it. Those before it are on better routes than any
// that was lost, so a win from one of them is still the answer. The game is only for the claims.
inline fn Solver.keep_new(edit self, _game: Game, step: Step, parent: Size) {
  spec route = (old @routes)[parent]
  proved require parent < @routes.size
    and @is_sound(_game, parent)
    and @has_saves_from(_game, parent + 1)
  proved require step.is_from(_game, played(_game.cartridge, route)) and step.winners == 0
  claim @is_sound(_game, parent + 1) and @has_saves_from(_game, parent + 1)
  claim @opening() == (old self).opening()
  claim if @has_overflowed { old @has_overflowed or @archive.size == @capacity }

  prove every lane: Lane {
    is_save_of(step.save(lane), _game, played(_game.cartridge, child(route, lane)))
  }

  prove every lane: Lane {
    rank(child(route, lane)) == rank(route) * lane_count + 1 + lane
  } by {
    child_rank(route, lane)
  }

  prove every lane: Lane { are_before(@routes, child(route, lane)) }
  if @has_overflowed { return }
  var new = @visits.record(step)
  spec all_new = new
  while new != 0 and @archive.size < @capacity {
    invariant (old @routes).is_prefix_of(@routes) and are_linked(@links, @routes)
    invariant are_saves(@archive.items(), _game, @routes, parent + 1)
    invariant are_in_order(@routes, parent + 1)
    invariant every lane: Lane {
      if has_bit(new, lane) { are_before(@routes, child(route, lane)) }
    }

    // Each new lane that's done was kept.
    invariant every lane: Lane {
      if has_bit(all_new, lane) and not has_bit(new, lane) { @routes.has(child(route, lane)) }
    }

    lane = masks.first_set_bit(new)
    new = masks.clear_first_set_bit(new)
    @archive.push_back(step.save(lane))
    @links.push(Link { parent, buttons: Buttons(lane_buttons[lane]) })
    @routes = proof_only(@routes + [child(route, lane)])
  }

  @has_overflowed = new != 0
  prove every lane: Lane {
    is_settled(_game, @routes, @has_overflowed, child(route, lane))
  } by {
    if (old @visits).has(step.save(lane)) {
      seen_is_covered(_game, old @routes, @routes, step.save(lane), child(route, lane))
    } else {
      new_is_settled(_game, @routes, route, step, all_new, new, lane)
    }
  }

  prove every save: CompactSave {
    if new == 0 and @visits.has(save) { is_kept(_game, @routes, save) }
  } by {
    visited_is_kept(_game, old @routes, @routes, route, step, all_new, save)
  }

  proof stays_settled(_game, old @routes, @routes, @has_overflowed, parent)
}

// The frames from the opening's end, up to and including this one.
fn Solver.frames_to(self, last: Link) -> Route {
  proved require last.parent < @routes.size
  claim @opening() + result == @routes[last.parent] + [last.buttons]

  var route: Route = [last.buttons], number = last.parent
  while number > 0 {
    invariant @routes[number] + route.reversed() == @routes[last.parent] + [last.buttons]

    link = @links[number - 1]
    route.push(link.buttons)
    number = link.parent
  }

  route.reverse()
  route
}
