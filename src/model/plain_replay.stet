// A model that the command never runs: a replay on the plain console, with no circuit. The
// command's replay is in src/engine.stet.
import /src/machine { Buttons, Cartridge, State }
import /src/playback { Ending, played, stays_won, wins_exactly }

// Plays a route from power-on, and passes `watch` the state after each frame. If the game is won,
// it stops at that frame.
pub fn play(cartridge: Cartridge, route: [Buttons], watch: fn(State)) -> Ending {
  claim result.frames <= route.size and result.state == played(cartridge, route[..result.frames])
  claim if wins_exactly(cartridge, route) { result.state.has_won and result.frames == route.size }

  var state = machine.power_on()
  for frame, buttons in route {
    invariant state == played(cartridge, route[..frame])

    state.run_frame(cartridge, buttons)
    watch(state)
    if state.has_won {
      proof if frame + 1 < route.size { stays_won(cartridge, route, frame + 1, route.size - 1) }
      return Ending { state, frames: frame + 1 }
    }
  }

  Ending { state, frames: route.size }
}
