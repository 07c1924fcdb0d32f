// Lemmas about what edits do to a walk.
part of edits

// The gap just before position `at`.
spec fn is_gap_at(walk: [Stop], gap: Gap, at: Int) -> Bool {
  0 <= at <= walk.size and walk.get(at - 1) == gap.before and walk.get(at) == gap.after
}

proof fn follow_links(walk: [Stop], stops: [Stop], gap: Gap, last: Int) {
  require has_no_repeats(walk) and 0 <= last <= stops.size <= Size.max_items()
  require every i in 0..last + 1 { are_neighbors(walk, link(stops, gap, i)) }

  spec start = slot_after(walk, gap.before)
  claim is_gap_at(walk, link(stops, gap, last), start + last)
  claim every i in 0..last { walk.get(start + i) == stops[i] }
  claim walk.get(start - 1) == gap.before

  if last > 0 { follow_links(walk, stops, gap, last - 1) }
}

proof fn links_make_a_stretch(walk: [Stop], stops: [Stop], gap: Gap) {
  require has_no_repeats(walk) and stops.size <= Size.max_items()

  spec are_linked = every i in 0..stops.size + 1 { are_neighbors(walk, link(stops, gap, i)) }
  claim if are_linked { fills(walk, stops, gap) } by { follow_links(walk, stops, gap, stops.size) }
  claim every i in 0..stops.size + 1 {
    if fills(walk, stops, gap) { are_neighbors(walk, link(stops, gap, i)) }
  }
}

pub proof fn ends_of_stretch(walk: [Stop], stops: [Stop], gap: Gap) {
  require has_no_repeats(walk) and fills(walk, stops, gap) and stops.size > 0

  spec at = slot_after(walk, gap.before)
  claim position(walk, stops[0]) == at
    and position(walk, stops[stops.size - 1]) == at + stops.size - 1
}

proof fn removing(walk: [Stop], stops: [Stop], gap: Gap) {
  require has_no_repeats(walk) and fills(walk, stops, gap) and stops.size > 0

  spec at = slot_after(walk, gap.before)
  spec rest = removed(walk, stops, gap)
  claim position(walk, stops[0]) == at
    and position(walk, stops[stops.size - 1]) == at + stops.size - 1
  claim has_no_repeats(rest) and are_new(stops, rest)
  claim added(rest, stops, gap) == walk and are_neighbors(rest, gap)
  claim every stop: Stop {
    (position(walk, stop) >= 0) == (position(rest, stop) >= 0 or position(stops, stop) >= 0)
  }
}

proof fn adding(walk: [Stop], stops: [Stop], gap: Gap) {
  require has_no_repeats(walk) and are_new(stops, walk) and are_neighbors(walk, gap)

  spec longer = added(walk, stops, gap)
  claim has_no_repeats(longer) and removed(longer, stops, gap) == walk
  claim fills(longer, stops, gap)
  claim every stop: Stop {
    (position(longer, stop) >= 0) == (position(walk, stop) >= 0 or position(stops, stop) >= 0)
  }
}

proof fn undoing(walk: [Stop], change: Edit) {
  require has_no_repeats(walk) and holds(walk, change)
  claim has_no_repeats(edited(walk, change)) and undone(edited(walk, change), change) == walk
  claim undo_holds(edited(walk, change), change)

  match change {
    :insert(stop, into) => adding(walk, [stop], into)
    :remove(stop, from) => removing(walk, [stop], from)
    :move(stretch, from, into) => {
      removing(walk, stretch, from)
      adding(removed(walk, stretch, from), stretch, into)
    }
    :reverse(stretch, within) => {
      adding(removed(walk, stretch, within), stretch.reversed(), within)
    }
  }
}

pub proof fn undoing_all(walk: [Stop], changes: [Edit]) {
  require has_no_repeats(walk) and all_hold(walk, changes)
  claim has_no_repeats(all_edited(walk, changes))
  claim all_undone(all_edited(walk, changes), changes) == walk
  claim can_undo(all_edited(walk, changes), changes)

  if changes.last() is some(last) {
    undoing_all(walk, changes[..changes.size - 1])
    undoing(all_edited(walk, changes[..changes.size - 1]), last)
  }
}

pub proof fn one_more_edit(walk: [Stop], changes: [Edit], done: Int) {
  require 0 <= done < changes.size

  spec so_far = all_edited(walk, changes[..done])
  claim all_edited(walk, changes[..done + 1]) == edited(so_far, changes[done])
  claim all_hold(walk, changes[..done + 1])
    == (all_hold(walk, changes[..done]) and holds(so_far, changes[done]))
  claim if all_hold(walk, changes) { holds(so_far, changes[done]) }

  if done + 1 < changes.size { one_more_edit(walk, changes[..changes.size - 1], done) }
}
