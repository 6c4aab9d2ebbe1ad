// What the search and the solver owe their user, for claims to use. It's all said of the plain
// console and of routes from power-on, with no word of how states are stored. Nothing here is
// compiled.
import ./machine { Address, Buttons, Cartridge }
import ./playback { after_hold, played, wins_exactly }
import ./route { Route, with_hold }
import ./terms { Findings, hold_lengths }

// One of the routes leaves this value at this address.
pub spec fn is_shown(cartridge: Cartridge, kept: [Route], address: Address, value: u8) -> Bool {
  any route in kept { played(cartridge, route).memory[address] == value }
}

pub spec fn shows_something_new(cartridge: Cartridge, kept: [Route], route: [Buttons]) -> Bool {
  any address: Address {
    not is_shown(cartridge, kept, address, played(cartridge, route).memory[address])
  }
}

pub spec fn is_branch_of(kept: [Route], route: [Buttons]) -> Bool {
  any parent in kept {
    route.size > parent.size
      and hold_lengths.has(route.size - parent.size)
      and route == with_hold(parent, route[route.size - 1], route.size - parent.size)
  }
}

// The first state is power-on. Each later one is a branch of an earlier one, hasn't won, and shows
// a value at some address where no earlier one did.
pub spec fn are_rightly_kept(cartridge: Cartridge, kept: [Route]) -> Bool {
  last = kept.last() else return false
  earlier = kept[..kept.size - 1]
  if earlier.is_empty() { return last.is_empty() }
  are_rightly_kept(cartridge, earlier)
    and is_branch_of(earlier, last)
    and not played(cartridge, last).has_won
    and shows_something_new(cartridge, earlier, last)
}

pub spec fn wins_within(best: Route?, frames: Int) -> Bool {
  best is some(route) and route.size <= frames
}

// No choice of buttons wins sooner than the best route, in a hold of this length from the parent.
// If there's no best route, none wins at all.
pub spec fn has_no_faster_win(
  cartridge: Cartridge,
  best: Route?,
  parent: [Buttons],
  length: Int,
) -> Bool {
  every buttons: Buttons, frames: Int {
    if 1 <= frames <= length and after_hold(cartridge, parent, buttons, frames).has_won {
      wins_within(best, parent.size + frames)
    }
  }
}

// No hold of this length from the parent shows a value that the kept states lack, unless it wins.
pub spec fn has_nothing_new(
  cartridge: Cartridge,
  kept: [Route],
  parent: [Buttons],
  length: Int,
) -> Bool {
  every buttons: Buttons, address: Address {
    state = after_hold(cartridge, parent, buttons, length)
    state.has_won or is_shown(cartridge, kept, address, state.memory[address])
  }
}

// The routes of all the states that a search kept, in order.
pub spec data History { kept: [Route] }

// The archive has room for this state until a hold of this length from it has ended.
pub spec fn History.has_room(self, capacity: Int, number: Int, length: Int) -> Bool {
  require 0 <= number < @kept.size

  newer = @kept.get(number + capacity) else return true
  newer.size > @kept[number].size + length
}

// States were rightly kept, in order of their frames. While there was room for one, none of its
// branches was missed, unless it came too late to beat the best route.
pub spec fn History.accounts_for(
  self,
  cartridge: Cartridge,
  capacity: Int,
  findings: Findings,
) -> Bool {
  opaque

  @kept.size == findings.effort.kept
    and are_rightly_kept(cartridge, @kept)
    and (every number in 1..@kept.size { @kept[number - 1].size <= @kept[number].size })
    and every number, parent in @kept {
      every length: Int {
        if hold_lengths.has(length) and @has_room(capacity, number, length) {
          has_no_faster_win(cartridge, findings.best, parent, length)
            and (wins_within(findings.best, parent.size + 1)
              or has_nothing_new(cartridge, @kept, parent, length))
        }
      }
    }
}

// The route begins with the opening, or stops partway through it.
pub spec fn follows(route: [Buttons], opening: [Buttons]) -> Bool {
  // So with no opening, the rules below are about every route.
  claim if opening.is_empty() { result }

  opening.is_prefix_of(route) or route.is_prefix_of(opening)
}

// The route follows the opening and wins in its last frame. No other that follows it wins sooner.
pub spec fn is_fastest(cartridge: Cartridge, opening: [Buttons], best: [Buttons]) -> Bool {
  follows(best, opening) and wins_exactly(cartridge, best) and every other: Route {
    if follows(other, opening) and played(cartridge, other).has_won { other.size >= best.size }
  }
}

pub spec fn is_unwinnable(cartridge: Cartridge, opening: [Buttons]) -> Bool {
  every route: Route {
    if follows(route, opening) { not played(cartridge, route).has_won }
  }
}

// Fewer buttons go first, and then the lower sum.
pub spec fn goes_first(buttons: Buttons, other: Buttons) -> Bool {
  buttons.count_ones() < other.count_ones()
    or (buttons.count_ones() == other.count_ones() and buttons < other)
}

// At the first frame where they differ, the route's buttons go first.
pub spec fn wins_tie(route: [Buttons], other: [Buttons]) -> Bool {
  route.size == other.size and every at in 0..route.size {
    if route[..at] == other[..at] and route[at] != other[at] { goes_first(route[at], other[at]) }
  }
}

pub spec fn wins_ties(cartridge: Cartridge, opening: [Buttons], best: [Buttons]) -> Bool {
  every other: Route {
    if follows(other, opening) and played(cartridge, other).has_won and other.size == best.size {
      wins_tie(best, other)
    }
  }
}
