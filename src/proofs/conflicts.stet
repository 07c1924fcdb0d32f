// Lemmas about which neighbors an edit parts, and so where a conflict can come from.
part of edits

pub proof fn neighbors_after_adding(walk: [Stop], stops: [Stop], gap: Gap, pair: Gap) {
  require has_no_repeats(walk) and are_new(stops, walk) and are_neighbors(walk, gap)
  require stops.size > 0

  spec longer = added(walk, stops, gap)
  claim are_neighbors(longer, pair)
    == (is_link(stops, gap, pair) or (are_neighbors(walk, pair) and pair != gap))
  claim if is_link(stops, gap, pair) { not are_neighbors(walk, pair) }
}

pub proof fn neighbors_after_removing(walk: [Stop], stops: [Stop], gap: Gap, pair: Gap) {
  require has_no_repeats(walk) and fills(walk, stops, gap) and stops.size > 0

  spec rest = removed(walk, stops, gap)
  claim are_neighbors(rest, pair)
    == (pair == gap or (are_neighbors(walk, pair) and not is_link(stops, gap, pair)))
  claim if is_link(stops, gap, pair) { are_neighbors(walk, pair) }
  claim if pair == gap { not are_neighbors(walk, pair) }
}

// Putting the same stops into two walks makes no new difference between them.
proof fn arose_before_adding(
  earlier: [Stop],
  later: [Stop],
  stops: [Stop],
  gap: Gap,
  conflict: Conflict,
) {
  require has_no_repeats(earlier) and are_new(stops, earlier) and are_neighbors(earlier, gap)
  require has_no_repeats(later) and are_new(stops, later) and are_neighbors(later, gap)
  require stops.size > 0 and conflict.arose(added(earlier, stops, gap), added(later, stops, gap))
  claim conflict.arose(earlier, later)
}

proof fn arose_before_removing(
  earlier: [Stop],
  later: [Stop],
  stops: [Stop],
  gap: Gap,
  conflict: Conflict,
) {
  require has_no_repeats(earlier) and fills(earlier, stops, gap)
  require has_no_repeats(later) and fills(later, stops, gap)
  require stops.size > 0
    and conflict.arose(removed(earlier, stops, gap), removed(later, stops, gap))
  claim conflict.arose(earlier, later)
}

proof fn arose_before_edit(earlier: [Stop], later: [Stop], change: Edit, conflict: Conflict) {
  require has_no_repeats(earlier) and holds(earlier, change)
  require has_no_repeats(later) and holds(later, change)
  require conflict.arose(edited(earlier, change), edited(later, change))
  claim conflict.arose(earlier, later)

  match change {
    :insert(stop, into) => arose_before_adding(earlier, later, [stop], into, conflict)
    :remove(stop, from) => arose_before_removing(earlier, later, [stop], from, conflict)
    :move(stretch, from, into) => {
      arose_before_adding(
        removed(earlier, stretch, from),
        removed(later, stretch, from),
        stretch,
        into,
        conflict,
      )
    }
    :reverse(stretch, within) => {
      arose_before_adding(
        removed(earlier, stretch, within),
        removed(later, stretch, within),
        stretch.reversed(),
        within,
        conflict,
      )
    }
  }
}

proof fn arose_before_edits(earlier: [Stop], later: [Stop], changes: [Edit], conflict: Conflict) {
  require has_no_repeats(earlier) and all_hold(earlier, changes)
  require has_no_repeats(later) and all_hold(later, changes)
  require conflict.arose(all_edited(earlier, changes), all_edited(later, changes))
  claim conflict.arose(earlier, later)

  if changes.last() is some(last) {
    rest = changes[..changes.size - 1]
    undoing_all(earlier, rest)
    undoing_all(later, rest)
    arose_before_edit(all_edited(earlier, rest), all_edited(later, rest), last, conflict)
    arose_before_edits(earlier, later, rest, conflict)
  }
}

proof fn arose_around(earlier: [Stop], later: [Stop], stops: [Stop], gap: Gap, conflict: Conflict) {
  require has_no_repeats(earlier) and fills(earlier, stops, gap)
  require conflict.is_about(stops, gap) and conflict.is_true_of(later)
  claim conflict.arose(earlier, later)
}

proof fn arose_under_edit(earlier: [Stop], later: [Stop], change: Edit, conflict: Conflict) {
  require has_no_repeats(earlier) and has_no_repeats(later)
  require holds(earlier, change) and conflict.explains(later, change)
  claim conflict.concerns(change) and conflict.arose(earlier, later)

  match change {
    :insert(_, into) => if conflict is not :duplicate(_) {
      arose_around(earlier, later, [], into, conflict)
    }
    :remove(stop, from) => arose_around(earlier, later, [stop], from, conflict)
    :move(stretch, from, into) => if fills(later, stretch, from) {
      removing(earlier, stretch, from)
      arose_around(
        removed(earlier, stretch, from),
        removed(later, stretch, from),
        [],
        into,
        conflict,
      )
      arose_before_removing(earlier, later, stretch, from, conflict)
    } else {
      arose_around(earlier, later, stretch, from, conflict)
    }
    :reverse(stretch, within) => arose_around(earlier, later, stretch, within, conflict)
  }
}

pub proof fn earlier_edits_hold(walk: [Stop], changes: [Edit], done: Int) {
  require all_hold(walk, changes) and 0 <= done <= changes.size
  claim all_hold(walk, changes[..done])

  if done < changes.size { earlier_edits_hold(walk, changes[..changes.size - 1], done) }
}

// If edits that held in a snapshot meet a conflict in a later walk, it's a difference between those
// two walks. It never comes from the edits that were made before the one that met it.
pub proof fn conflict_is_real(
  snapshot: [Stop],
  latest: [Stop],
  changes: [Edit],
  done: Int,
  conflict: Conflict,
) {
  require has_no_repeats(snapshot) and has_no_repeats(latest) and 0 <= done < changes.size
  require all_hold(snapshot, changes) and all_hold(latest, changes[..done])
  require conflict.explains(all_edited(latest, changes[..done]), changes[done])
  claim conflict.concerns(changes[done]) and conflict.arose(snapshot, latest)

  made = changes[..done]
  one_more_edit(snapshot, changes, done)
  undoing_all(snapshot, made)
  undoing_all(latest, made)
  arose_under_edit(all_edited(snapshot, made), all_edited(latest, made), changes[done], conflict)
  arose_before_edits(snapshot, latest, made, conflict)
}

// If one of the edits that held in a snapshot meets a conflict in any walk, it's true of that walk.
pub proof fn conflict_is_true(
  snapshot: [Stop],
  walk: [Stop],
  changes: [Edit],
  done: Int,
  conflict: Conflict,
) {
  require has_no_repeats(snapshot) and has_no_repeats(walk) and 0 <= done < changes.size
  require all_hold(snapshot, changes) and conflict.explains(walk, changes[done])
  claim conflict.concerns(changes[done]) and conflict.is_true_of(walk)

  one_more_edit(snapshot, changes, done)
  undoing_all(snapshot, changes[..done])
  arose_under_edit(all_edited(snapshot, changes[..done]), walk, changes[done], conflict)
}
