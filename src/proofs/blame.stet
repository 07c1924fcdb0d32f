// Lemmas that tie what an edit says to what it does to a walk's neighbors.
part of blame

spec fn is_at_an_end(stops: [Stop], gap: Gap, pair: Gap) -> Bool {
  (pair.before == gap.before and pair.after == stops.first())
    or (pair.before == stops.last() and pair.after == gap.after)
}

spec fn parts(change: Edit, pair: Gap) -> Bool {
  match change {
    :insert(_, into) => pair == into
    :remove(stop, from) => is_at_an_end([stop], from, pair)
    :move(stretch, from, into) =>
      from != into and (is_at_an_end(stretch, from, pair) or pair == into)
    :reverse(stretch, within) => stretch.size > 1 and is_link(stretch, within, pair)
  }
}

spec fn spoils(change: Edit, conflict: Conflict) -> Bool {
  match conflict {
    :missing(stop) => change is :remove(taken, _) and taken == stop
    :duplicate(stop) => change is :insert(inserted, _) and inserted == stop
    :parted(pair, _) => parts(change, pair)
  }
}

// True if no edit after version `base` spoils what a conflict finds wanting.
spec fn is_blameless(history: [Commit], base: Int, conflict: Conflict) -> Bool {
  every index in max(base, 0)..history.size {
    every change in history[index].changes { not spoils(change, conflict) }
  }
}

proof fn parted_by_move(walk: [Stop], stops: [Stop], from: Gap, into: Gap, pair: Gap) {
  spec rest = removed(walk, stops, from)

  require has_no_repeats(walk) and stops.size > 0
  require edits.fills(walk, stops, from) and are_neighbors(rest, into)

  claim (are_neighbors(walk, pair) and not are_neighbors(edits.added(rest, stops, into), pair))
    == (from != into and (is_at_an_end(stops, from, pair) or pair == into))

  edits.neighbors_after_adding(rest, stops, into, pair)
}

proof fn kinds_of_link(stops: [Stop], gap: Gap, pair: Gap) {
  require stops.size > 0
  claim is_link(stops, gap, pair) == (is_at_an_end(stops, gap, pair) or is_inside(stops, pair))
}

spec fn is_inside(stops: [Stop], pair: Gap) -> Bool {
  any at in 1..stops.size { pair.before == stops[at - 1] and pair.after == stops[at] }
}

proof fn parted_by_reversal(walk: [Stop], stops: [Stop], within: Gap, pair: Gap) {
  spec rest = removed(walk, stops, within)

  require has_no_repeats(walk) and stops.size > 0 and edits.fills(walk, stops, within)

  claim (are_neighbors(walk, pair)
      and not are_neighbors(edits.added(rest, stops.reversed(), within), pair))
    == (stops.size > 1 and is_link(stops, within, pair))

  edits.neighbors_after_adding(rest, stops.reversed(), within, pair)
}

proof fn spoiling(walk: [Stop], change: Edit, conflict: Conflict) {
  require has_no_repeats(walk) and holds(walk, change)
  claim spoils(change, conflict)
    == (is_free_of(walk, conflict) and not is_free_of(edited(walk, change), conflict))

  match conflict {
    :missing(stop) | :duplicate(stop) => edits.no_stop_is_lost(walk, change, stop)
    :parted(pair, _) => match change {
      :insert(stop, into) => edits.neighbors_after_adding(walk, [stop], into, pair)
      :remove(stop, from) => {
        edits.neighbors_after_removing(walk, [stop], from, pair)
        kinds_of_link([stop], from, pair)
      }
      :move(stretch, from, into) => parted_by_move(walk, stretch, from, into, pair)
      :reverse(stretch, within) => parted_by_reversal(walk, stretch, within, pair)
    }
  }
}

proof fn edit_is_judged(history: [Commit], index: Int, at: Int, conflict: Conflict) {
  require is_valid(history) and 0 <= index < history.size and 0 <= at < history[index].changes.size
  claim brings_about(history, index, at, conflict) == spoils(history[index].changes[at], conflict)

  before = order_after(history[..index])
  changes = history[index].changes
  drafts.valid_up_to(history, index)
  edits.earlier_edits_hold(before, changes, at)
  edits.one_more_edit(before, changes, at)
  edits.undoing_all(before, changes[..at])
  spoiling(all_edited(before, changes[..at]), changes[at], conflict)
}

proof fn each_edit_is_judged(history: [Commit], conflict: Conflict) {
  require is_valid(history)
  claim every index in 0..history.size {
    every at in 0..history[index].changes.size {
      brings_about(history, index, at, conflict) == spoils(history[index].changes[at], conflict)
    }
  } by {
    edit_is_judged(history, index, at, conflict)
  }
}

proof fn edits_spare(walk: [Stop], changes: [Edit], conflict: Conflict) {
  require has_no_repeats(walk) and all_hold(walk, changes) and is_free_of(walk, conflict)
  require every change in changes { not spoils(change, conflict) }
  claim is_free_of(all_edited(walk, changes), conflict)

  if changes.last() is some(last) {
    earlier = changes[..changes.size - 1]
    edits_spare(walk, earlier, conflict)
    edits.undoing_all(walk, earlier)
    spoiling(all_edited(walk, earlier), last, conflict)
  }
}

proof fn commits_spare(history: [Commit], base: Int, conflict: Conflict) {
  require is_valid(history) and 0 <= base <= history.size and is_blameless(history, base, conflict)
  require is_free_of(order_after(history[..base]), conflict)
  claim is_free_of(order_after(history), conflict)

  if base < history.size {
    earlier = history[..history.size - 1]
    commits_spare(earlier, base, conflict)
    drafts.valid_up_to(history, earlier.size)
    edits_spare(order_after(earlier), history[earlier.size].changes, conflict)
  }
}

proof fn none_arose(history: [Commit], from: Int, conflict: Conflict) {
  require is_valid(history) and 0 <= from and is_blameless(history, from, conflict)
  claim every base in from..history.size + 1 { not arose_since(history, base, conflict) } by {
    if arose_since(history, base, conflict) { commits_spare(history, base, conflict) }
  }
}
