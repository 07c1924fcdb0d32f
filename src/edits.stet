// Edits to a route. Each names the neighbors that it relies on, and applies to any route in which
// they still hold, wherever they are in it and whatever their labels.
import ./route { Route, Stop }

// Two neighbors, in walking order. A none is the start or the end of the route.
pub data Gap { before: Stop?, after: Stop? }

// Stops that are walked one after another.
pub type Stretch = List<Stop> where it.size > 0

pub type Edit =
  | insert(stop: Stop, into: Gap)
  | remove(stop: Stop, from: Gap)
  | move(stretch: Stretch, from: Gap, into: Gap)
  | reverse(stretch: Stretch, within: Gap)

// Why an edit doesn't apply to a route.
pub type Conflict =
  | missing(Stop)
  | duplicate(Stop)
  | parted(neighbors: Gap, follower: Stop?)  // `follower` is what comes after the first of them.

// Applies an edit, or fails with a Conflict and leaves the order as it was.
pub fn apply(edit route: Route, change: Edit) {
  match change {
    :insert(stop, into) => {
      if route.has(stop) { fail Conflict.duplicate(stop) }
      put(edit route, [stop], into)
    }
    :remove(stop, from) => take_out(edit route, [stop], from)
    :move(stretch, from, into) => {
      take_out(edit route, stretch, from)
      put(edit route, stretch, into) catch conflict {
        route.put(stretch, after: from.before)
        fail conflict
      }
    }
    :reverse(stretch, within) => {
      take_out(edit route, stretch, within)
      route.put(stretch.reversed(), after: within.before)
    }
  }
}

// Applies all of the edits, or fails with the first Conflict and leaves the order as it was.
pub fn apply_all(edit route: Route, changes: [Edit]) {
  for done, change in changes {
    apply(edit route, change) catch conflict {
      undo_all(edit route, changes[..done])
      fail conflict
    }
  }
}

// Takes back the edits that were last applied.
pub fn undo_all(edit route: Route, changes: [Edit]) {
  for change in reverse changes {
    apply(edit route, change.inverse()) catch _ { panic("the latest edit can be taken back") }
  }
}

// Returns the edit that takes this one back.
pub fn Edit.inverse(self) -> Edit {
  match self {
    :insert(stop, gap) => :remove(stop, gap)
    :remove(stop, gap) => :insert(stop, gap)
    :move(stretch, from, into) => :move(stretch, into, from)
    :reverse(stretch, within) => :reverse(stretch.reversed(), within)
  }
}

// Returns the stops that get new labels from this edit.
pub fn Edit.placed(self) -> List<Stop> {
  match self {
    :insert(stop, _) => [stop]
    :remove(_, _) => []
    :move(stretch, _, _) | :reverse(stretch, _) => stretch
  }
}

pub fn check_present(route: Route, stop: Stop?) {
  if stop is some(named) and not route.has(named) { fail Conflict.missing(named) }
}

fn check_neighbors(route: Route, gap: Gap) {
  check_present(route, gap.before)
  check_present(route, gap.after)
  follower = route.next(gap.before)
  if follower != gap.after { fail Conflict.parted(gap, follower) }
}

fn put(edit route: Route, stops: [Stop], into: Gap) {
  check_neighbors(route, into)
  route.put(stops, after: into.before)
}

fn take_out(edit route: Route, stops: [Stop], from: Gap) {
  require stops.size > 0

  for at in 0..=stops.size { check_neighbors(route, link(stops, from, at)) }
  route.take_out(stops[0], stops[stops.size - 1])
}

// Of stops that fill a gap, returns the pair of neighbors that meet just before position `at`.
pub fn link(stops: [Stop], gap: Gap, at: Int) -> Gap {
  Gap { before: stops.get(at - 1) else gap.before, after: stops.get(at) else gap.after }
}
