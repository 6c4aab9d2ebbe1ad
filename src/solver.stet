// Finds the fastest route there is. Like the search, it knows nothing about the game.
//
// It tries every choice of buttons for one frame from every state that the game can reach, breadth
// first. So routes come up by their length, and then in the order that settles ties. The first to
// reach a state is the best way there, and the first to win is the answer.
import ./archive { Capacity }
import ./lanes { Game, lane_count }
import ./machine { Buttons }
import ./route { Route }
import ./search { button_choices }
import ./steps { Save, Step }

pub type Answer = fastest(Route) | unwinnable | unfinished

// The last frame of a route, and the number of the state that it started from.
type Link { parent: Size, buttons: Buttons }

// States are numbered as they're kept, and power-on is 0.
type Solver {
  capacity: Capacity,
  archive: Deque<Save> = Deque(),  // the latest states, which are still to be branched from
  seen: Set<Save> = Set(),         // these are only looked up, and never restored
  links: List<Link> = [],          // for each state after power-on
  has_overflowed: Bool = false,
}
  claim @archive.size <= @capacity

pub simd fn solve(game: Game, capacity: Capacity) -> Answer {
  var solver = Solver.new(capacity), parent: Size = 0
  while solver.archive.pop_front() is some(save) {
    step = Step.of(game, save)
    for lane in 0..lane_count {
      link = Link { parent, buttons: button_choices[lane] }
      if step.has_won(lane) { return :fastest(solver.route(link)) }
      solver.keep(step.save(lane), link)
    }

    parent += 1
  }

  if solver.has_overflowed { :unfinished } else { :unwinnable }
}

fn Solver.new(capacity: Capacity) -> Solver {
  var solver = Solver { capacity }
  solver.archive.push_back(steps.power_on)
  solver.seen.add(steps.power_on)
  solver
}

// Once a new state hasn't fit, none is kept after it. Those before it are on better routes than any
// that was lost, so a win from one of them is still the answer.
inline fn Solver.keep(edit self, save: Save, link: Link) {
  if @has_overflowed or not @seen.add(save) { return }
  if @archive.size == @capacity {
    @has_overflowed = true
  } else {
    @archive.push_back(save)
    @links.push(link)
  }
}

// The route from power-on that ends with this frame.
fn Solver.route(self, last: Link) -> Route {
  var route: Route = [last.buttons], number = last.parent
  while number > 0 {
    link = @links[number - 1]
    route.push(link.buttons)
    number = link.parent
  }

  route.reverse()
  route
}
