// What a search owes its user, for claims to use. It's all said of the plain console and of routes
// from power-on, with no word of how states are stored. Nothing here is compiled.
import ./machine { Address, Buttons, Cartridge }
import ./route { Route, after_hold, played, with_hold }
import ./search { Findings, hold_lengths, longest_hold }

// One of the routes leaves this value at this address.
pub spec fn is_shown(cartridge: Cartridge, kept: [Route], address: Address, value: u8) -> Bool {
  any route in kept { played(cartridge, route).memory[address] == value }
}

pub spec fn shows_something_new(cartridge: Cartridge, kept: [Route], route: [Buttons]) -> Bool {
  any address: Address {
    not is_shown(cartridge, kept, address, played(cartridge, route).memory[address])
  }
}

pub spec fn is_branch_of(kept: [Route], route: [Buttons]) -> Bool {
  any parent in kept {
    route.size > parent.size
      and hold_lengths.has(route.size - parent.size)
      and route == with_hold(parent, route[route.size - 1], route.size - parent.size)
  }
}

// The first state is power-on. Each later one is a branch of an earlier one, hasn't won, and shows
// a value at some address where no earlier one did.
pub spec fn are_rightly_kept(cartridge: Cartridge, kept: [Route]) -> Bool {
  last = kept.last() else return false
  earlier = kept[..kept.size - 1]
  if earlier.is_empty() { return last.is_empty() }
  are_rightly_kept(cartridge, earlier)
    and is_branch_of(earlier, last)
    and not played(cartridge, last).has_won
    and shows_something_new(cartridge, earlier, last)
}

spec fn wins_within(best: Route?, frames: Int) -> Bool {
  best is some(route) and route.size <= frames
}

// No hold from a kept state wins sooner than the best route, and if there's none, no hold wins.
pub spec fn has_the_fastest_win(cartridge: Cartridge, kept: [Route], best: Route?) -> Bool {
  every parent in kept {
    every buttons: Buttons, frames: Int {
      if 1 <= frames <= longest_hold and after_hold(cartridge, parent, buttons, frames).has_won {
        wins_within(best, parent.size + frames)
      }
    }
  }
}

// No branch of a kept state shows a value that the kept states lack, unless it wins, or is too late
// to beat the best route.
pub spec fn lacks_nothing_new(cartridge: Cartridge, kept: [Route], best: Route?) -> Bool {
  every parent in kept {
    every buttons: Buttons, length: Int, address: Address {
      state = after_hold(cartridge, parent, buttons, length)
      if hold_lengths.has(length)
          and not state.has_won
          and not wins_within(best, parent.size + length) {
        is_shown(cartridge, kept, address, state.memory[address])
      }
    }
  }
}

// The routes of all the states that a search kept, in order.
pub spec data History { kept: [Route] }

// A full archive drops states before all their branches are tried, so less can be said then.
pub spec fn History.accounts_for(
  self,
  cartridge: Cartridge,
  capacity: Int,
  findings: Findings,
) -> Bool {
  opaque

  @kept.size == findings.effort.kept + 1
    and are_rightly_kept(cartridge, @kept)
    and (findings.effort.most_archived == capacity
      or (has_the_fastest_win(cartridge, @kept, findings.best)
        and lacks_nothing_new(cartridge, @kept, findings.best)))
}
