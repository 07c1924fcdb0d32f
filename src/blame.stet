// Finds the committed edit that a conflict comes from.
import ./drafts { Commit }
import ./edits { Conflict, Edit, Gap, link }

pub data Cause { version: Size, author: Text, change: Edit }

// Returns the latest edit that brought the conflict about.
pub fn find_cause(history: [Commit], conflict: Conflict) -> Cause? {
  for index, commit in reverse history {
    if commit.changes.last_where(change => causes(change, conflict)) is some(change) {
      return Cause { version: index + 1, author: commit.author, change }
    }
  }

  none
}

fn causes(change: Edit, conflict: Conflict) -> Bool {
  match conflict {
    :missing(stop) => change is :remove(removed, _) and removed == stop
    :duplicate(stop) => change is :insert(inserted, _) and inserted == stop
    :parted(neighbors, _) => parted_by(change).has(neighbors)
  }
}

// Returns the pairs that are neighbors before an edit, and not after it.
fn parted_by(change: Edit) -> List<Gap> {
  match change {
    :insert(_, into) => [into]
    :remove(stop, from) => [link([stop], from, 0), link([stop], from, 1)]
    :move(_, from, into) if from == into => []
    :move(stretch, from, into) => [link(stretch, from, 0), link(stretch, from, stretch.size), into]
    :reverse(stretch, _) if stretch.size == 1 => []
    :reverse(stretch, within) => List.filled_by(stretch.size + 1, at => link(stretch, within, at))
  }
}
