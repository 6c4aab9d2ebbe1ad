// Why the solver is right.
//
// Routes are ranked by their length, and then as ties are settled. States are kept in that order,
// and each branch that's tried leads to a state like one that was kept by a route that's no worse.
// Like states have the same future, so by induction the same goes for every route that begins with
// the opening and ranks before the next branch, and none of them wins.
part of solver

// A route's place among all routes, in which each frame is a digit.
spec fn rank(route: [Buttons]) -> Int {
  claim result >= 0

  last = route.last() else return 0
  rank(route[..route.size - 1]) * lane_count + 1 + lane_of(last)
}

spec fn child(route: [Buttons], lane: Lane) -> [Buttons] { route + [buttons_in(lane)] }

// Neither has won, and they agree on all that a later frame can depend on.
spec fn are_alike(game: Game, first: State, second: State) -> Bool {
  not first.has_won and not second.has_won and every cell in game.circuit.inputs {
    first.memory[cell.address] == second.memory[cell.address]
  }
}

// Each link leads from an earlier state's route to its own.
spec fn are_linked(links: [Link], kept: [Route]) -> Bool {
  kept.size == links.size + 1 and every at, link in links {
    link.parent <= at and kept[at + 1] == kept[link.parent] + [link.buttons]
  }
}

// The routes are in order of rank, and all come before the branches of those from `next` on.
spec fn are_in_order(kept: [Route], next: Int) -> Bool {
  every number in 0..kept.size {
    every other in 0..kept.size {
      (other >= number or rank(kept[other]) < rank(kept[number]))
        and (number < next or rank(kept[other]) <= rank(kept[number]) * lane_count)
    }
  }
}

spec fn are_before(kept: [Route], route: [Buttons]) -> Bool {
  every other in kept { rank(other) < rank(route) }
}

// A route that's no worse was kept, and leads to a like state.
spec fn is_covered(game: Game, kept: [Route], route: [Buttons]) -> Bool {
  any other in kept {
    rank(other) <= rank(route)
      and are_alike(game, played(game.cartridge, other), played(game.cartridge, route))
  }
}

// The route doesn't win, and is covered unless it came after the archive overflowed.
spec fn is_settled(game: Game, kept: [Route], has_overflowed: Bool, route: [Buttons]) -> Bool {
  not played(game.cartridge, route).has_won
    and (is_covered(game, kept, route) or (has_overflowed and are_before(kept, route)))
}

// Every branch of the states before `next` is settled.
spec fn are_branched(game: Game, kept: [Route], has_overflowed: Bool, next: Int) -> Bool {
  0 <= next <= kept.size and every number in 0..next {
    every lane: Lane {
      is_settled(game, kept, has_overflowed, child(kept[number], lane))
    }
  }
}

spec fn is_kept(game: Game, kept: [Route], save: CompactSave) -> Bool {
  any route in kept { is_save_of(save, game, played(game.cartridge, route)) }
}

spec fn Solver.opening(self) -> [Buttons] { @routes[0] }

// What holds when the state with this number is the next to be branched from.
spec fn Solver.is_sound(self, game: Game, next: Int) -> Bool {
  not played(game.cartridge, @opening()).has_won
    and are_in_order(@routes, next)
    and are_branched(game, @routes, @has_overflowed, next)
    and (@has_overflowed or every save: CompactSave {
      if @visits.has(save) { is_kept(game, @routes, save) }
    })
}

// These are the saves of the states from this number on.
spec fn are_saves(saves: [CompactSave], game: Game, kept: [Route], first: Int) -> Bool {
  first >= 0 and first + saves.size == kept.size and every at, save in saves {
    is_save_of(save, game, played(game.cartridge, kept[first + at]))
  }
}

spec fn Solver.has_saves_from(self, game: Game, first: Int) -> Bool {
  are_saves(@archive.items(), game, @routes, first)
}

proof fn lanes_are_in_order(lane: Lane, later: Lane) {
  require lane < later
  decreases later
  claim goes_first(buttons_in(lane), buttons_in(later))

  prove goes_first(buttons_in(later - 1), buttons_in(later)) by { cases later }

  if lane < later - 1 { lanes_are_in_order(lane, later - 1) }
}

proof fn child_rank(route: [Buttons], lane: Lane) {
  claim rank(child(route, lane)) == rank(route) * lane_count + 1 + lane

  found = lane_of(buttons_in(lane))
  if found != lane { lanes_are_in_order(min(found, lane), max(found, lane)) }
}

proof fn stays_settled(
  game: Game,
  earlier: [Route],
  kept: [Route],
  has_overflowed: Bool,
  next: Int,
) {
  require earlier.is_prefix_of(kept), are_branched(game, earlier, false, next)
  claim are_branched(game, kept, has_overflowed, next)
}

// A branch whose save was seen before is covered by the route that was kept then.
proof fn seen_is_covered(
  game: Game,
  earlier: [Route],
  kept: [Route],
  save: CompactSave,
  route: [Buttons],
) {
  require earlier.is_prefix_of(kept), is_kept(game, earlier, save), are_before(earlier, route)
  require is_save_of(save, game, played(game.cartridge, route))
  claim is_covered(game, kept, route)
}

// Each lane has the save of its branch from the route, so none has won.
spec fn has_children(step: Step, game: Game, route: [Buttons]) -> Bool {
  every lane: Lane {
    is_save_of(step.save(lane), game, played(game.cartridge, child(route, lane)))
  }
}

// Any other branch shares its save with a new lane, which was either kept or lost.
proof fn new_is_settled(
  game: Game,
  kept: [Route],
  route: [Buttons],
  step: Step,
  new: Lanes,
  lost: Lanes,
  lane: Lane,
) {
  require has_children(step, game, route), is_among(step.save(lane), step, new, lane)
  require every other: Lane {
    if has_bit(lost, other) { are_before(kept, child(route, other)) }
  }

  require every other: Lane {
    if has_bit(new, other) and not has_bit(lost, other) { kept.has(child(route, other)) }
  }

  claim is_settled(game, kept, lost != 0, child(route, lane))

  prove every first: Lane {
    if first <= lane and has_bit(new, first) and step.save(first) == step.save(lane) {
      is_settled(game, kept, lost != 0, child(route, lane))
    }
  } by {
    child_rank(route, first)
    prove are_alike(
      game,
      played(game.cartridge, child(route, first)),
      played(game.cartridge, child(route, lane)),
    )
  }
}

proof fn visited_is_kept(
  game: Game,
  earlier: [Route],
  kept: [Route],
  route: [Buttons],
  step: Step,
  new: Lanes,
  save: CompactSave,
) {
  require earlier.is_prefix_of(kept), has_children(step, game, route)
  require every lane: Lane {
    if has_bit(new, lane) { kept.has(child(route, lane)) }
  }

  require is_kept(game, earlier, save) or is_among(save, step, new, lane_count)
  claim is_kept(game, kept, save)
}

proof fn same_wires(game: Game, first: State, second: State, buttons: Buttons, count: Int) {
  require are_alike(game, first, second)
  decreases count
  claim every wire in 0..count {
    game.frame(first, buttons).on(wire) == game.frame(second, buttons).on(wire)
  }

  if count > 0 { same_wires(game, first, second, buttons, count - 1) }
}

proof fn same_future(game: Game, first: State, second: State, buttons: Buttons) {
  spec after_first = first.after_frame(game.cartridge, buttons)

  require are_alike(game, first, second), not after_first.has_won

  claim are_alike(game, after_first, second.after_frame(game.cartridge, buttons))

  same_wires(game, first, second, buttons, game.circuit.gates.size)
}

// A route with the opening is settled if it ranks before the next branch, or if every state has
// been tried.
proof fn is_not_missed(solver: Solver, game: Game, next: Int, route: [Buttons]) {
  spec kept = solver.routes

  require solver.is_sound(game, next), solver.opening().is_prefix_of(route)
  require if next < kept.size {
    rank(route) <= rank(kept[next]) * lane_count
  } else {
    not solver.has_overflowed
  }

  decreases route.size

  claim is_settled(game, kept, solver.has_overflowed, route)

  if route.size > solver.opening().size {
    last = route[route.size - 1]
    start = route[..route.size - 1]
    is_not_missed(solver, game, next, start)
    prove every number, other in kept {
      if rank(other) <= rank(start)
          and are_alike(game, played(game.cartridge, other), played(game.cartridge, start)) {
        is_settled(game, kept, solver.has_overflowed, route)
      }
    } by {
      prove number < next  // The route that covers the start has been branched from.
      prove is_settled(game, kept, solver.has_overflowed, child(other, lane_of(last)))
      same_future(game, played(game.cartridge, other), played(game.cartridge, start), last)
    }
  }
}

proof fn nothing_wins(solver: Solver, game: Game) {
  require solver.is_sound(game, solver.routes.size), not solver.has_overflowed
  claim is_unwinnable(game.cartridge, solver.opening())

  no_win_within(game.cartridge, solver.opening())
  prove every route: Route {
    if solver.opening().is_prefix_of(route) { not played(game.cartridge, route).has_won }
  } by {
    is_not_missed(solver, game, solver.routes.size, route)
  }
}

// A game stays won, so an opening that hasn't won by its end didn't win on the way.
proof fn no_win_within(cartridge: Cartridge, opening: [Buttons]) {
  require not played(cartridge, opening).has_won
  claim every start: Route {
    if start.is_prefix_of(opening) { not played(cartridge, start).has_won }
  }
}

proof fn winning_opening_is_best(cartridge: Cartridge, opening: [Buttons], frames: Int) {
  spec best = opening[..frames]

  require 0 < frames <= opening.size, wins_exactly(cartridge, best)

  claim is_fastest(cartridge, opening, best) and wins_ties(cartridge, opening, best)

  no_win_within(cartridge, opening[..frames - 1])
}

proof fn shorter_ranks_first(short: [Buttons], long: [Buttons]) {
  require short.size < long.size
  decreases short.size
  claim rank(short) < rank(long)

  if short.size > 0 {
    shorter_ranks_first(short[..short.size - 1], long[..long.size - 1])
  }
}

proof fn ties_rank_in_order(first: [Buttons], second: [Buttons], at: Int) {
  require 0 <= at < first.size == second.size, first[..at] == second[..at]
  require lane_of(first[at]) < lane_of(second[at])
  decreases first.size
  claim rank(first) < rank(second)

  if at < first.size - 1 {
    ties_rank_in_order(first[..first.size - 1], second[..second.size - 1], at)
  }
}

proof fn lower_rank_wins_tie(best: [Buttons], other: [Buttons]) {
  require rank(best) <= rank(other), best.size == other.size
  claim every at in 0..best.size {
    if best[..at] == other[..at] and best[at] != other[at] { goes_first(best[at], other[at]) }
  } by {
    if lane_of(other[at]) < lane_of(best[at]) { ties_rank_in_order(other, best, at) }
    lanes_are_in_order(lane_of(best[at]), lane_of(other[at]))
  }
}

proof fn first_win_is_best(solver: Solver, game: Game, parent: Int, buttons: Buttons) {
  spec start = solver.routes[parent]
  spec best = start + [buttons]

  require solver.is_sound(game, parent), parent < solver.routes.size
  require solver.opening().is_prefix_of(best)
  require not played(game.cartridge, start).has_won, played(game.cartridge, best).has_won
  require every other: Buttons {
    if lane_of(other) < lane_of(buttons) {
      not played(game.cartridge, start).after_frame(game.cartridge, other).has_won
    }
  }

  claim is_fastest(game.cartridge, solver.opening(), best)
    and wins_ties(game.cartridge, solver.opening(), best)

  no_win_within(game.cartridge, solver.opening())
  prove every other: Route {
    if solver.opening().is_prefix_of(other) and rank(other) < rank(best) {
      not played(game.cartridge, other).has_won
    }
  } by {
    if rank(other) <= rank(start) * lane_count {
      is_not_missed(solver, game, parent, other)
    } else {
      ranks_differ(other[..other.size - 1], start)
    }
  }

  prove every other: Route {
    if other.size < best.size { rank(other) < rank(best) }
  } by {
    shorter_ranks_first(other, best)
  }

  prove every other: Route {
    if follows(other, solver.opening())
        and played(game.cartridge, other).has_won
        and other.size == best.size {
      wins_tie(best, other)
    }
  } by {
    lower_rank_wins_tie(best, other)
  }
}

proof fn ranks_differ(first: [Buttons], second: [Buttons]) {
  require rank(first) == rank(second)
  decreases first.size
  claim first == second

  if first.size > 0 {
    ranks_differ(first[..first.size - 1], second[..second.size - 1])
  }
}
