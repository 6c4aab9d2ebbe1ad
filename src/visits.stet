// Remembers which states the solver has seen. They can be looked up, but never restored.
import masks
import ./lanes { Lanes }
import ./steps { Save, Step }

// Two steps that agree in their first lane mostly agree in the others. So a step is first compared
// with the latest such one, and only the lanes that differ are looked up in the far larger set.
pub type Visits { seen: Set<Save>, latest_steps: Map<Save, Step> = Map() }

// It starts with the state at power-on.
pub fn Visits.new() -> Visits { Visits { seen: Set.of([steps.power_on]) } }

// Records each lane's state in turn, and returns the lanes whose states were new.
pub inline fn Visits.record(edit self, step: Step) -> Lanes {
  first = step.save(0)
  var suspects = Lanes.max_value(), new: Lanes = 0
  if @latest_steps.get(first) is some(latest) { suspects = step.lanes_unlike(latest) }
  while suspects != 0 {
    lane = masks.first_set_bit(suspects)
    suspects = masks.clear_first_set_bit(suspects)
    if @seen.add(step.save(lane)) { new |= Lanes(1) << lane }
  }

  @latest_steps[first] = step
  new
}
