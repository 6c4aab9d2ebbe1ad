// The terms that the search, the solver, their claims and the plain search all share. A change here
// changes the plain search too, so comparing the two searches can't catch it.
import ./machine { Buttons }
import ./route { Route }

// The most saves that an archive may hold at once.
pub type Capacity = Int where it >= 1

pub const longest_hold = 8

// The search holds buttons for each of these numbers of frames. Of two branches that end at the
// same frame, the longer hold goes first, since it makes a route that's easier to play.
pub const hold_lengths = [longest_hold, 4, 2, 1]

// Every choice of buttons, in the order that the search and the solver try them. Fewer buttons go
// first, and then the lower sum, since the sort is stable. This order is `solve`'s rule for ties,
// which `goes_first` in src/rules.stet states apart from it.
pub const button_choices: List<Buttons> =
  List.filled_by(64, bits => Buttons(bits)).sorted_by(buttons => buttons.count_ones())

// What a search counted.
pub data Effort {
  frames: Size = 0,
  branches: Size = 0,
  kept: Size = 0,           // power-on, and the branches that showed something new
  most_archived: Size = 0,  // saves that were held at one time
}

// The fastest win that a search found, if it found any.
pub data Findings { best: Route?, effort: Effort }
