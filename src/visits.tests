import random
import ./lanes { Game, lane_count }
import ./machine
import ./samples { tangled_game }

test "a lane is new just if a plain set would say so" (seed: u32) {
  game = Game.of(tangled_game(seed, 7)) else return
  start = steps.save_of(game, machine.power_on())
  var rng = random.new(seed), visits = Visits.new(start), model = Set.of([start])
  for _ in 0..40 {
    step = Step.of(game, model.key_at(rng.below(model.size)))
    new = visits.record(step)
    for lane in 0..lane_count {
      expect (((new >> lane) & 1) == 1) == model.add(step.save(lane))
    }
  }
}
