// What a route does when it's played on the plain console from power-on. Every main claim rests on
// `played` and `wins_exactly`, and the proofs take them as the definition.
import ./machine { Buttons, Cartridge, State }
import ./route { with_hold }

// The state that a route leads to from power-on.
pub spec fn played(cartridge: Cartridge, route: [Buttons]) -> State {
  last = route.last() else return machine.power_on()
  played(cartridge, route[..route.size - 1]).after_frame(cartridge, last)
}

// The state from restoring what the route leads to, and holding these buttons for some frames.
pub spec fn after_hold(
  cartridge: Cartridge,
  route: [Buttons],
  buttons: Buttons,
  frames: Int,
) -> State {
  opaque

  played(cartridge, with_hold(route, buttons, frames))
}

// The route wins in its last frame, and not before.
pub spec fn wins_exactly(cartridge: Cartridge, route: [Buttons]) -> Bool {
  route.size > 0
    and played(cartridge, route).has_won
    and not played(cartridge, route[..route.size - 1]).has_won
}

// The state at which a replay stopped, and the frames that it had played by then.
pub data Ending { state: State, frames: Size }

// It's where the route first wins on the console, or else where the route ends.
pub spec fn Ending.is_of(self, cartridge: Cartridge, route: [Buttons]) -> Bool {
  @frames <= route.size
    and @state == played(cartridge, route[..@frames])
    and if @state.has_won {
      wins_exactly(cartridge, route[..@frames])
    } else {
      @frames == route.size
    }
}

pub proof fn a_win_is_reported(ending: Ending, cartridge: Cartridge, route: [Buttons]) {
  require ending.is_of(cartridge, route)
  claim ending.state.has_won == played(cartridge, route).has_won
  claim every won_at in 1..=route.size {
    if wins_exactly(cartridge, route[..won_at]) { ending.state.has_won and ending.frames == won_at }
  }

  // A game stays won, so it can't be won for the first time at two different frames.
  prove every won_at in 1..=route.size {
    if wins_exactly(cartridge, route[..won_at]) { ending.state.has_won and ending.frames == won_at }
  } by {
    if won_at < ending.frames and played(cartridge, route[..won_at]).has_won {
      stays_won(cartridge, route, won_at, ending.frames - 1)
    }
  }
}

pub proof fn stays_won(cartridge: Cartridge, route: [Buttons], won_at: Int, later: Int) {
  require 0 <= won_at <= later <= route.size, played(cartridge, route[..won_at]).has_won
  decreases later
  claim played(cartridge, route[..later]).has_won

  if won_at < later { stays_won(cartridge, route, won_at, later - 1) }
}
