// Edits to a route. Each names the neighbors that it relies on, and applies to any route in which
// they still hold, wherever they are in it and whatever their labels.
must only panic explicitly

import ./order { are_new, cut, cutting, has_no_repeats, position, slot_after, spliced, splicing }
import ./route { Route, Stop }

part proofs/edits, proofs/conflicts

// Two neighbors, in walking order. A none is the start or the end of the route.
pub data Gap { before: Stop?, after: Stop? }

// Stops that are walked one after another.
pub type Stretch = List<Stop> where it.size > 0

pub type Edit =
  | insert(stop: Stop, into: Gap)
  | remove(stop: Stop, from: Gap)
  | move(stretch: Stretch, from: Gap, into: Gap)
  | reverse(stretch: Stretch, within: Gap)

// Why an edit doesn't apply to a route.
pub type Conflict =
  | missing(Stop)
  | duplicate(Stop)
  | parted(neighbors: Gap, follower: Stop?)  // `follower` is what comes after the first of them.

// True if the walk goes from `gap.before` through exactly these stops to `gap.after`.
pub spec fn fills(walk: [Stop], stops: [Stop], gap: Gap) -> Bool {
  at = slot_after(walk, gap.before)
  at + stops.size <= walk.size
    and walk.get(at - 1) == gap.before
    and walk[at..at + stops.size] == stops
    and walk.get(at + stops.size) == gap.after
}

pub spec fn are_neighbors(walk: [Stop], gap: Gap) -> Bool { fills(walk, [], gap) }

pub spec fn added(walk: [Stop], stops: [Stop], gap: Gap) -> [Stop] {
  spliced(walk, slot_after(walk, gap.before), stops)
}

pub spec fn removed(walk: [Stop], stops: [Stop], gap: Gap) -> [Stop] {
  cut(walk, slot_after(walk, gap.before), slot_after(walk, gap.before) + stops.size)
}

// True if all that an edit relies on holds in a walk. Labels play no part in this.
pub spec fn holds(walk: [Stop], change: Edit) -> Bool {
  opaque
  match change {
    :insert(stop, into) => position(walk, stop) < 0 and are_neighbors(walk, into)
    :remove(stop, from) => fills(walk, [stop], from)
    :move(stretch, from, into) =>
      fills(walk, stretch, from) and are_neighbors(removed(walk, stretch, from), into)
    :reverse(stretch, within) => fills(walk, stretch, within)
  }
}

pub spec fn edited(walk: [Stop], change: Edit) -> [Stop] {
  opaque
  match change {
    :insert(stop, into) => added(walk, [stop], into)
    :remove(stop, from) => removed(walk, [stop], from)
    :move(stretch, from, into) => added(removed(walk, stretch, from), stretch, into)
    :reverse(stretch, within) => added(removed(walk, stretch, within), stretch.reversed(), within)
  }
}

pub spec fn undone(walk: [Stop], change: Edit) -> [Stop] {
  opaque
  match change {
    :insert(stop, into) => removed(walk, [stop], into)
    :remove(stop, from) => added(walk, [stop], from)
    :move(stretch, from, into) => added(removed(walk, stretch, into), stretch, from)
    :reverse(stretch, within) => added(removed(walk, stretch.reversed(), within), stretch, within)
  }
}

pub spec fn undo_holds(walk: [Stop], change: Edit) -> Bool {
  opaque
  match change {
    :insert(stop, into) => fills(walk, [stop], into)
    :remove(stop, from) => position(walk, stop) < 0 and are_neighbors(walk, from)
    :move(stretch, from, into) =>
      fills(walk, stretch, into) and are_neighbors(removed(walk, stretch, into), from)
    :reverse(stretch, within) => fills(walk, stretch.reversed(), within)
  }
}

// True if each edit holds once those before it have been made.
pub spec fn all_hold(walk: [Stop], changes: [Edit]) -> Bool {
  last = changes.last() else return true
  earlier = changes[..changes.size - 1]
  all_hold(walk, earlier) and holds(all_edited(walk, earlier), last)
}

pub spec fn all_edited(walk: [Stop], changes: [Edit]) -> [Stop] {
  last = changes.last() else return walk
  edited(all_edited(walk, changes[..changes.size - 1]), last)
}

// The edits that hold, when each is judged on the walk with those that were kept before it.
pub spec fn kept(walk: [Stop], changes: [Edit]) -> [Edit] {
  last = changes.last() else return []
  earlier = kept(walk, changes[..changes.size - 1])
  if holds(all_edited(walk, earlier), last) { earlier + [last] } else { earlier }
}

pub spec fn can_undo(walk: [Stop], changes: [Edit]) -> Bool {
  last = changes.last() else return true
  undo_holds(walk, last) and can_undo(undone(walk, last), changes[..changes.size - 1])
}

pub spec fn all_undone(walk: [Stop], changes: [Edit]) -> [Stop] {
  last = changes.last() else return walk
  all_undone(undone(walk, last), changes[..changes.size - 1])
}

// True if these are two of the neighbors in and around stops that fill a gap.
pub spec fn is_link(stops: [Stop], gap: Gap, pair: Gap) -> Bool {
  any at in 0..stops.size + 1 {
    pair.before == (stops.get(at - 1) else gap.before)
      and pair.after == (stops.get(at) else gap.after)
  }
}

// True if a conflict names neighbors in or around stops that fill a gap, or one of those neighbors.
pub spec fn Conflict.is_about(self, stops: [Stop], gap: Gap) -> Bool {
  match self {
    :missing(stop) => gap.before == stop or position(stops, stop) >= 0 or gap.after == stop
    :duplicate(_) => false
    :parted(pair, _) => is_link(stops, gap, pair)
  }
}

// True if a conflict names something that an edit relies on.
pub spec fn Conflict.concerns(self, change: Edit) -> Bool {
  match change {
    :insert(stop, into) => self == :duplicate(stop) or @is_about([], into)
    :remove(stop, from) => @is_about([stop], from)
    :move(stretch, from, into) => @is_about(stretch, from) or @is_about([], into)
    :reverse(stretch, within) => @is_about(stretch, within)
  }
}

pub spec fn Conflict.is_true_of(self, walk: [Stop]) -> Bool {
  match self {
    :missing(stop) => position(walk, stop) < 0
    :duplicate(stop) => position(walk, stop) >= 0
    :parted(pair, follower) =>
      follower != pair.after and are_neighbors(walk, Gap { before: pair.before, after: follower })
  }
}

// True if a conflict is true of the later walk, and what it finds wanting held in the earlier one.
pub spec fn Conflict.arose(self, earlier: [Stop], later: [Stop]) -> Bool {
  @is_true_of(later) and match self {
    :missing(stop) => position(earlier, stop) >= 0
    :duplicate(stop) => position(earlier, stop) < 0
    :parted(pair, _) => are_neighbors(earlier, pair)
  }
}

// True if a conflict is why an edit doesn't hold. Where a stretch is to go is judged without it.
pub spec fn Conflict.explains(self, walk: [Stop], change: Edit) -> Bool {
  if change is :move(stretch, from, into) {
    if fills(walk, stretch, from) {
      @is_about([], into) and @is_true_of(removed(walk, stretch, from))
    } else {
      @is_about(stretch, from) and @is_true_of(walk)
    }
  } else {
    @concerns(change) and @is_true_of(walk)
  }
}

// Applies an edit, or fails with a Conflict and leaves the order as it was.
pub fn apply(edit route: Route, change: Edit) {
  spec was = (old route).order()
  claim if fails conflict { conflict.explains(was, change) }
  claim succeeds == holds(was, change)
  claim route.order() == if succeeds { edited(was, change) } else { was }

  match change {
    :insert(stop, into) => {
      if route.has(stop) { fail Conflict.duplicate(stop) }
      put(edit route, [stop], into)
    }
    :remove(stop, from) => take_out(edit route, [stop], from)
    :move(stretch, from, into) => {
      take_out(edit route, stretch, from)
      put(edit route, stretch, into) catch conflict {
        route.put(stretch, after: from.before)
        fail conflict
      }
    }
    :reverse(stretch, within) => {
      take_out(edit route, stretch, within)
      route.put(stretch.reversed(), after: within.before)
    }
  }
}

// An insertion between two stops needs them side by side, and leaves the new stop touching both.
pub proof fn insertion_lands_between(walk: [Stop], stop: Stop, before: Stop, after: Stop) {
  spec change = Edit.insert(stop, Gap { before, after })
  spec at = position(walk, before)

  require holds(walk, change)

  claim walk.get(at) == before and walk.get(at + 1) == after
  claim edited(walk, change) == walk[..at] + [before, stop, after] + walk[at + 2..]
}

// Each edit leaves its stops together and in order, directly between the neighbors that it names.
pub proof fn edit_lands(walk: [Stop], change: Edit) {
  require has_no_repeats(walk) and holds(walk, change)

  spec now = edited(walk, change)
  claim has_no_repeats(now)
  claim match change {
    :insert(stop, into) => fills(now, [stop], into)
    :remove(_, from) => are_neighbors(now, from)
    :move(stretch, _, into) => fills(now, stretch, into)
    :reverse(stretch, within) => fills(now, stretch.reversed(), within)
      and slot_after(now, within.before) == slot_after(walk, within.before)
  }

  match change {
    :insert(stop, into) => adding(walk, [stop], into)
    :remove(stop, from) => removing(walk, [stop], from)
    :move(stretch, from, into) => adding(removed(walk, stretch, from), stretch, into)
    :reverse(stretch, within) => adding(removed(walk, stretch, within), stretch.reversed(), within)
  }
}

// No edit loses a stop or brings one in, apart from the one that it removes or inserts.
pub proof fn no_stop_is_lost(walk: [Stop], change: Edit, stop: Stop) {
  require has_no_repeats(walk) and holds(walk, change)
  claim (position(edited(walk, change), stop) >= 0) == match change {
    :insert(named, _) if named == stop => true
    :remove(named, _) if named == stop => false
    else => position(walk, stop) >= 0
  }

  match change {
    :insert(named, into) => adding(walk, [named], into)
    :remove(named, from) => removing(walk, [named], from)
    :move(stretch, from, into) => {
      removing(walk, stretch, from)
      adding(removed(walk, stretch, from), stretch, into)
    }
    :reverse(stretch, within) => {
      removing(walk, stretch, within)
      adding(removed(walk, stretch, within), stretch.reversed(), within)
    }
  }
}

// Applies all of the edits, or fails with the first Conflict and leaves the order as it was.
pub fn apply_all(edit route: Route, changes: [Edit]) {
  spec was = (old route).order()
  claim succeeds == all_hold(was, changes)
  claim route.order() == if succeeds { all_edited(was, changes) } else { was }

  for done, change in changes {
    invariant all_hold(was, changes[..done]) and route.order() == all_edited(was, changes[..done])

    proof one_more_edit(was, changes, done)
    apply(edit route, change) catch conflict {
      proof undoing_all(was, changes[..done])
      undo_all(edit route, changes[..done])
      fail conflict
    }
  }
}

// Takes back the edits that were last applied.
pub fn undo_all(edit route: Route, changes: [Edit]) {
  proved require can_undo(route.order(), changes)
  claim route.order() == all_undone((old route).order(), changes)

  for left, change in reverse changes {
    invariant all_undone(route.order(), changes[..left]) == all_undone((old route).order(), changes)

    apply(edit route, change.inverse()) catch _ { never }
  }
}

// Returns the edit that takes this one back.
pub fn Edit.inverse(self) -> Edit {
  claim every walk: [Stop] { edited(walk, result) == undone(walk, self) }
  claim every walk: [Stop] { holds(walk, result) == undo_holds(walk, self) }

  match self {
    :insert(stop, gap) => :remove(stop, gap)
    :remove(stop, gap) => :insert(stop, gap)
    :move(stretch, from, into) => :move(stretch, into, from)
    :reverse(stretch, within) => :reverse(stretch.reversed(), within)
  }
}

// Returns the stops that get new labels from this edit.
pub fn Edit.placed(self) -> List<Stop> {
  match self {
    :insert(stop, _) => [stop]
    :remove(_, _) => []
    :move(stretch, _, _) | :reverse(stretch, _) => stretch
  }
}

pub fn check_present(route: Route, stop: Stop?) {
  claim fails == (stop is some(named) and position(route.order(), named) < 0)
  claim if fails conflict { conflict is :missing(absent) and stop == absent }

  if stop is some(named) and not route.has(named) { fail Conflict.missing(named) }
}

pub fn check_neighbors(route: Route, gap: Gap) {
  claim succeeds == are_neighbors(route.order(), gap)
  claim if fails conflict {
    conflict.is_about([], gap) and conflict.is_true_of(route.order())
  }

  check_present(route, gap.before)
  check_present(route, gap.after)
  follower = route.next(gap.before)
  if follower != gap.after { fail Conflict.parted(gap, follower) }
}

fn check_stretch(route: Route, stops: [Stop], gap: Gap) {
  claim succeeds == fills(route.order(), stops, gap)
  claim if fails conflict {
    conflict.is_about(stops, gap) and conflict.is_true_of(route.order())
  }

  proof links_make_a_stretch(route.order(), stops, gap)
  for at in 0..stops.size + 1 { check_neighbors(route, link(stops, gap, at)) }
}

fn put(edit route: Route, stops: [Stop], into: Gap) {
  proved require are_new(stops, route.order())
  spec was = (old route).order()
  claim succeeds == are_neighbors(was, into)
  claim if fails conflict { conflict.is_about([], into) and conflict.is_true_of(was) }
  claim route.order() == if succeeds { added(was, stops, into) } else { was }

  check_neighbors(route, into)
  route.put(stops, after: into.before)
}

fn take_out(edit route: Route, stops: [Stop], from: Gap) {
  require stops.size > 0
  spec was = (old route).order()
  claim succeeds == fills(was, stops, from)
  claim if fails conflict { conflict.is_about(stops, from) and conflict.is_true_of(was) }
  claim route.order() == if succeeds { removed(was, stops, from) } else { was }
  claim if succeeds {
    are_new(stops, route.order()) and added(route.order(), stops, from) == was
  }

  check_stretch(route, stops, from)
  route.take_out(stops[0], stops[stops.size - 1])
}

// Of stops that fill a gap, returns the pair of neighbors that meet just before position `at`.
pub fn link(stops: [Stop], gap: Gap, at: Size) -> Gap {
  Gap { before: stops.get(at - 1) else gap.before, after: stops.get(at) else gap.after }
}
