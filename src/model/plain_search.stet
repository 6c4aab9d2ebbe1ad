// A model that the command never runs: the search, written plainly, with a whole console for each
// branch. Tests compare src/search.stet with it, so the two mustn't share their logic.
import /src/machine { Buttons, Cartridge }
import /src/playback { played, wins_exactly }
import /src/route { Route, with_hold }
import /src/terms { Capacity, Effort, Findings, button_choices, hold_lengths, longest_hold }
import ./plain_archive { Archive, PlainSave }
import ./plain_novelty { Seen }

type Robot { archive: Archive, seen: Seen, best: Route? = none, effort: Effort = Effort {} }

// Searches until no branch is left that could win sooner than the best route. That always comes,
// since each branch that's kept uses up one of the 65,536 pairs of an address and a value.
pub fn explore(cartridge: Cartridge, capacity: Capacity) -> Findings {
  claim if result.best is some(best) { wins_exactly(cartridge, best) }
  claim result.effort.most_archived <= capacity

  var robot = Robot.new(capacity), frame = 0
  while not robot.is_finished(frame) {
    invariant robot.is_faithful(cartridge)
    invariant robot.effort.most_archived <= robot.archive.capacity == capacity

    frame += 1
    for length in hold_lengths { robot.branch_all(cartridge, frame - length, length) }
    robot.archive.drop_through(frame - longest_hold)
  }

  Findings { best: robot.best, effort: robot.effort }
}

fn Robot.new(capacity: Capacity) -> Robot {
  var archive = Archive.new(capacity), seen = Seen.new()
  start = PlainSave { state: machine.power_on(), route: [] }
  _ = seen.record(start.state.memory)
  archive.add(start)
  Robot { archive, seen, effort: Effort { kept: 1, most_archived: 1 } }
}

// A hold that's cut short by a win can beat one that was tried earlier, so the first win isn't the
// end. But every hold still to come starts after `frame - longest_hold`, and takes a frame to win.
fn Robot.is_finished(self, frame: Int) -> Bool {
  earliest_win = frame - longest_hold + 2
  @archive.saves.is_empty() or (@best is some(best) and best.size <= earliest_win)
}

// Tries every choice of buttons, for `length` frames, on each save that was made at `start_frame`.
fn Robot.branch_all(edit self, cartridge: Cartridge, start_frame: Int, length: Size) {
  proved require @is_faithful(cartridge)
  claim @is_faithful(cartridge)

  for number in @archive.first_number..@archive.next_number() {
    parent = @archive.restore(number) else continue
    if parent.route.size != start_frame { continue }
    for buttons in button_choices { @branch(cartridge, parent, buttons, length) }
  }
}

fn Robot.branch(
  edit self,
  cartridge: Cartridge,
  parent: PlainSave,
  buttons: Buttons,
  length: Size,
) {
  proved require @is_faithful(cartridge), parent.is_faithful(cartridge)
  claim @is_faithful(cartridge)

  // The archive only changes if the branch shows something new, and then that isn't new any more.
  claim identical(@archive, old @archive)
    or (@archive.saves.last() is some(kept)
      and not (old @seen).has_all(kept.state.memory)
      and @seen.has_all(kept.state.memory))

  // A save that's still in the archive is as it was, and that includes the parent.
  claim every number in @archive.first_number..(old @archive).next_number() {
    @archive.saves[number - @archive.first_number]
      == (old @archive).saves[number - (old @archive).first_number]
  }

  // A branch that shows something new is kept, unless it wins.
  spec whole = with_hold(parent.route, buttons, length)
  claim if not played(cartridge, whole).has_won
      and not (old @seen).has_all(played(cartridge, whole).memory) {
    @archive.saves.last() is some(kept) and kept.route == whole
  }

  // A win is counted, at the frame that it comes.
  claim every frames in 1..=length {
    if played(cartridge, with_hold(parent.route, buttons, frames)).has_won {
      @best is some(best) and best.size <= parent.route.size + frames
    }
  }

  // The best route never gets slower.
  claim if old @best is some(before) { @best is some(best) and best.size <= before.size }

  var state = parent.state, held = 0
  while held < length and not state.has_won {
    invariant 0 <= held <= length and every frames in 0..held {
      not played(cartridge, with_hold(parent.route, buttons, frames)).has_won
    }

    invariant state == played(cartridge, with_hold(parent.route, buttons, held))

    state.run_frame(cartridge, buttons)
    held += 1
  }

  prove every frames in held..length + 1 {
    if state.has_won {
      played(cartridge, with_hold(parent.route, buttons, frames)).has_won
    }
  }

  @effort.frames += held
  @effort.branches += 1
  if state.has_won {
    // A win counts even if its memory is nothing new.
    if @best is some(best) and best.size <= parent.route.size + held { return }
    @best = extended(parent.route, buttons, held)
  } else if @seen.record(state.memory) > 0 {
    @archive.add(PlainSave { state, route: extended(parent.route, buttons, held) })
    @effort.kept += 1
    @effort.most_archived = max(@effort.most_archived, @archive.saves.size)
  }
}

fn extended(route: Route, buttons: Buttons, frames: Size) -> Route {
  claim result == with_hold(route, buttons, frames)

  route + List.filled(frames, buttons)
}

// All that the robot holds would come out the same if it were played from power-on.
spec fn Robot.is_faithful(self, cartridge: Cartridge) -> Bool {
  (every save in @archive.saves { save.is_faithful(cartridge) })
    and (@best is none or (@best is some(best) and wins_exactly(cartridge, best)))
}
