// A model that the command never runs: the saves that the plain search can still branch from,
// oldest first. The command's search keeps its own in src/fans.stet.
import /src/machine { Cartridge, State }
import /src/playback { played }
import /src/route { Route }
import /src/terms { Capacity }

// A whole state, and the route that led to it from power-on.
pub data PlainSave { state: State, route: Route }

// Playing the save's route gives exactly its state, and the game isn't won yet.
pub spec fn PlainSave.is_faithful(self, cartridge: Cartridge) -> Bool {
  @state == played(cartridge, @route) and not @state.has_won
}

// Saves are numbered as they arrive, so a number stays good while older saves are dropped.
pub type Archive {
  pub readonly capacity: Capacity,
  pub readonly saves: Deque<PlainSave> = Deque(),
  pub readonly first_number: Size = 0,
}
  claim @saves.size <= @capacity

pub fn Archive.new(capacity: Capacity) -> Archive { Archive { capacity } }

pub fn Archive.next_number(self) -> Int { @first_number + @saves.size }

// Returns a copy, or none if that save has been dropped.
pub fn Archive.restore(self, number: Size) -> PlainSave? { @saves.get(number - @first_number) }

// A full archive drops its oldest save, which is the one that has been branched the most.
pub fn Archive.add(edit self, take save: PlainSave) {
  if @saves.size == @capacity { @drop_oldest() }
  @saves.push_back(save)
}

// Drops the saves from the front that were made at this frame or earlier.
pub fn Archive.drop_through(edit self, frame: Int) {
  while @saves.first() is some(oldest) and oldest.route.size <= frame { @drop_oldest() }
}

fn Archive.drop_oldest(edit self) {
  require @saves.size > 0

  @saves.pop_front()
  @first_number += 1
}
