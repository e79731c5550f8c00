// Which changes to a design leave each floor at its place in the list.
import ./design { Design }

// If a change keeps `lineup`, each place in the list of floors still means the same floor. Undo and
// Redo bring back a whole Version, so they change it just if the step that they cross did.
pub data Version { design: Design, lineup: Int = 0 }

pub type Cause = edited | opened | other_tab

pub fn Version.next(self, changed: Design, cause: Cause) -> Version {
  (before, after) = (@design.building, changed.building)
  keeps_lineup = match cause {
    :edited => after.floors.size == before.floors.size
    :opened => false

    // There's no telling whether another tab edited the floors, or opened different ones.
    :other_tab => after == before
  }

  Version { design: changed, lineup: if keeps_lineup { @lineup } else { @lineup + 1 } }
}
