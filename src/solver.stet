// Finds the fastest route there is. Like the search, it knows nothing about the game.
//
// It tries every choice of buttons for one frame from every state that the game can reach, breadth
// first. So routes come up by their length, and then in the order that settles ties. The first to
// reach a state is the best way there, and the first to win is the answer.
import masks
import ./archive { Capacity }
import ./lanes { Game }
import ./machine { Buttons }
import ./route { Route }
import ./search { button_choices }
import ./steps { Save, Step }
import ./visits { Visits }

pub type Answer = fastest(Route) | unwinnable | unfinished

// The last frame of a route, and the number of the state that it started from.
type Link { parent: Size, buttons: Buttons }

// States are numbered as they're kept, and power-on is 0.
type Solver {
  capacity: Capacity,
  archive: Deque<Save> = Deque(),  // the latest states, which are still to be branched from
  visits: Visits = Visits.new(),
  links: List<Link> = [],  // for each state after power-on
  has_overflowed: Bool = false,
}
  claim @archive.size <= @capacity

pub simd fn solve(game: Game, capacity: Capacity) -> Answer {
  var solver = Solver.new(capacity), parent: Size = 0
  while solver.archive.pop_front() is some(save) {
    step = Step.of(game, save)
    if step.winners != 0 {
      buttons = button_choices[masks.first_set_bit(step.winners)]
      return :fastest(solver.route(Link { parent, buttons }))
    }

    solver.keep_new(step, parent)
    parent += 1
  }

  if solver.has_overflowed { :unfinished } else { :unwinnable }
}

fn Solver.new(capacity: Capacity) -> Solver {
  var solver = Solver { capacity }
  solver.archive.push_back(steps.power_on)
  solver
}

// Once a new state hasn't fit, none is kept after it. Those before it are on better routes than any
// that was lost, so a win from one of them is still the answer.
inline fn Solver.keep_new(edit self, step: Step, parent: Size) {
  if @has_overflowed { return }
  var new = @visits.record(step)
  while new != 0 and @archive.size < @capacity {
    lane = masks.first_set_bit(new)
    new = masks.clear_first_set_bit(new)
    @archive.push_back(step.save(lane))
    @links.push(Link { parent, buttons: button_choices[lane] })
  }

  @has_overflowed = new != 0
}

// The route from power-on that ends with this frame.
fn Solver.route(self, last: Link) -> Route {
  var route: Route = [last.buttons], number = last.parent
  while number > 0 {
    link = @links[number - 1]
    route.push(link.buttons)
    number = link.parent
  }

  route.reverse()
  route
}
