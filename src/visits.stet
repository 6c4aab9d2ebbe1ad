// Remembers which states the solver has seen. They can be looked up, but never restored.
import masks
import ./lanes { Lane, Lanes }
import ./steps { CompactSave, Step }

// Two steps that agree in their first lane mostly agree in the others. So a step is first compared
// with the latest such one, and only the lanes that differ are looked up in the far larger set.
pub type Visits { seen: Set<CompactSave>, latest_steps: Map<CompactSave, Step> = Map() }
  claim every _, step in @latest_steps {
    every lane: Lane { @seen.has(step.save(lane)) }
  }

pub spec fn Visits.has(self, save: CompactSave) -> Bool { @seen.has(save) }

// One of these lanes, up to the last, has the save.
pub spec fn is_among(save: CompactSave, step: Step, lanes: Lanes, last: Int) -> Bool {
  any lane: Lane {
    lane <= last and has_bit(lanes, lane) and step.save(lane) == save
  }
}

pub fn Visits.new(start: CompactSave) -> Visits {
  claim every save: CompactSave { result.has(save) == (save == start) }

  Visits { seen: Set.of([start]) }
}

// Records each lane's state in turn, and returns the lanes whose states were new.
pub inline fn Visits.record(edit self, step: Step) -> Lanes {
  claim every lane: Lane {
    (old self).has(step.save(lane)) or is_among(step.save(lane), step, result, lane)
  }

  claim every save: CompactSave {
    if @has(save) {
      (old self).has(save) or is_among(save, step, result, lanes.lane_count)
    }
  }

  first = step.save(0)
  var suspects = Lanes.max_value(), new: Lanes = 0
  if @latest_steps.get(first) is some(latest) { suspects = step.lanes_unlike(latest) }
  while suspects != 0 {
    invariant every lane: Lane {
      has_bit(suspects, lane)
        or (@seen.has(step.save(lane))
          and ((old @seen).has(step.save(lane)) or is_among(step.save(lane), step, new, lane)))
    }

    invariant every save: CompactSave {
      if @seen.has(save) {
        (old @seen).has(save) or is_among(save, step, new, masks.first_set_bit(suspects))
      }
    }

    invariant every save: CompactSave {
      if (old @seen).has(save) { @seen.has(save) }
    }

    lane = masks.first_set_bit(suspects)
    suspects = masks.clear_first_set_bit(suspects)
    if @seen.add(step.save(lane)) { new |= Lanes(1) << lane }
  }

  @latest_steps[first] = step
  new
}
