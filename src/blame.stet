// Finds the committed edit that a conflict comes from.
must only panic explicitly

import ./drafts { Commit, is_valid, order_after }
import ./edits {
  Conflict, Edit, Gap, all_edited, all_hold, are_neighbors, edited, holds, is_link, link, removed,
}
import ./order { has_no_repeats, position }
import ./route { Stop }

part proofs/blame

pub data Cause { version: Size, author: Text, change: Edit }

// True if a walk has what a conflict finds wanting.
pub spec fn is_free_of(walk: [Stop], conflict: Conflict) -> Bool {
  match conflict {
    :missing(stop) => position(walk, stop) >= 0
    :duplicate(stop) => position(walk, stop) < 0
    :parted(pair, _) => are_neighbors(walk, pair)
  }
}

// True if the route was free of a conflict just before one of a commit's edits, and not just after.
pub spec fn brings_about(history: [Commit], index: Int, at: Int, conflict: Conflict) -> Bool {
  opaque
  if not (0 <= index < history.size and 0 <= at < history[index].changes.size) { return false }

  changes = history[index].changes
  walk = all_edited(order_after(history[..index]), changes[..at])
  is_free_of(walk, conflict) and not is_free_of(edited(walk, changes[at]), conflict)
}

// True if a conflict is true of the latest version, and version `base` was free of it.
pub spec fn arose_since(history: [Commit], base: Int, conflict: Conflict) -> Bool {
  0 <= base <= history.size and conflict.arose(order_after(history[..base]), order_after(history))
}

// Returns the latest edit that brought the conflict about.
pub fn find_cause(history: [Commit], conflict: Conflict) -> Cause {
  proved require is_valid(history)
  proved require any base in 0..history.size + 1 { arose_since(history, base, conflict) }

  // It's among the commits that the session hadn't seen.
  claim every base in 0..history.size + 1 {
    if arose_since(history, base, conflict) { base < result.version }
  }

  // The edit that's blamed did bring the conflict about, and no edit has done so again since.
  claim history.get(result.version - 1) is some(blamed)
    and blamed.author == result.author
    and any at in 0..blamed.changes.size {
      blamed.changes[at] == result.change
        and brings_about(history, result.version - 1, at, conflict)
        and every later in at + 1..blamed.changes.size {
          not brings_about(history, result.version - 1, later, conflict)
        }
    }

  claim every index in result.version..history.size {
    every at in 0..history[index].changes.size { not brings_about(history, index, at, conflict) }
  }

  proof each_edit_is_judged(history, conflict)
  for index, commit in reverse history {
    invariant is_blameless(history, index, conflict)

    if commit.changes.find_last_where(change => causes(change, conflict)) is some(at) {
      proof none_arose(history, index + 1, conflict)
      return Cause { version: index + 1, author: commit.author, change: commit.changes[at] }
    }
  }

  proof none_arose(history, 0, conflict)
  never
}

fn causes(change: Edit, conflict: Conflict) -> Bool {
  claim result == spoils(change, conflict)

  match conflict {
    :missing(stop) => change is :remove(taken, _) and taken == stop
    :duplicate(stop) => change is :insert(inserted, _) and inserted == stop
    :parted(neighbors, _) => parted_by(change).has(neighbors)
  }
}

// Returns the pairs that are neighbors before an edit, and not after it.
fn parted_by(change: Edit) -> List<Gap> {
  claim every pair: Gap { result.has(pair) == parts(change, pair) }

  match change {
    :insert(_, into) => [into]
    :remove(stop, from) => [link([stop], from, 0), link([stop], from, 1)]
    :move(_, from, into) if from == into => []
    :move(stretch, from, into) => [link(stretch, from, 0), link(stretch, from, stretch.size), into]
    :reverse(stretch, _) if stretch.size == 1 => []
    :reverse(stretch, within) => List.filled_by(stretch.size + 1, at => link(stretch, within, at))
  }
}
