// Turns what a carrier asks for, such as "just after the blue stairs", into an edit that names all
// the neighbors they could see when they asked.
must only panic explicitly

import ./edits { Conflict, Edit, Gap, Stretch, are_neighbors, edited, fills, holds, removed }
import ./order { has_no_repeats, position }
import ./route { Route, Stop }

pub type Place = start | end | after(Stop) | before(Stop) | between(Stop, Stop)

pub type Request =
  | insert(stop: Stop, Place)
  | remove(stop: Stop)
  | move(first: Stop, last: Stop, Place)
  | reverse(first: Stop, last: Stop)

pub type BadRequest = backward(first: Stop, last: Stop) | inside_stretch(Stop)

// True if an edit is of the kind that was asked for, and has each stop that was named in its place.
pub spec fn asks_for(request: Request, change: Edit) -> Bool {
  match request {
    :insert(stop, place) =>
      change is :insert(inserted, into) and inserted == stop and describes(place, into)
    :remove(stop) => change is :remove(taken, _) and taken == stop
    :move(first, last, place) =>
      change is :move(stretch, _, into) and runs(stretch, first, last) and describes(place, into)
    :reverse(first, last) => change is :reverse(stretch, _) and runs(stretch, first, last)
  }
}

pub spec fn describes(place: Place, gap: Gap) -> Bool {
  match place {
    :start => gap.before is none
    :end => gap.after is none
    :after(stop) => gap.before == stop
    :before(stop) => gap.after == stop
    :between(before, after) => gap.before == before and gap.after == after
  }
}

pub spec fn runs(stretch: [Stop], first: Stop, last: Stop) -> Bool {
  stretch.first() == first and stretch.last() == last
}

// Fails with a BadRequest, or with a Conflict if a stop isn't on the route.
pub fn plan(route: Route, request: Request) -> Edit {
  claim if succeeds { asks_for(request, result) }
  claim if succeeds and result is :move(_, _, _) { holds(route.order(), result) }
  claim if fails Conflict(reason) { reason.is_true_of(route.order()) }

  // A request that can be met isn't refused, and there's only one edit that it can mean.
  claim every change: Edit {
    if asks_for(request, change) and holds(route.order(), change) { succeeds and result == change }
  }

  match request {
    :insert(stop, place) => :insert(stop, gap_at(route, place))
    :remove(stop) => :remove(stop, gap_around(route, stop, stop))
    :move(first, last, place) => {
      from = gap_around(route, first, last)
      stretch = stretch_of(route, first, last)
      for landmark in place.landmarks() {
        if stretch.has(landmark) { fail BadRequest.inside_stretch(landmark) }
      }

      into = gap_at(route, place)
      is_there_already = into.after == first or into.before == last
      if is_there_already or into == from { return :move(stretch, from, from) }

      // Applying the edit would check this too, but would describe the route without the stretch.
      edits.check_neighbors(route, into)
      :move(stretch, from, into)
    }
    :reverse(first, last) => {
      within = gap_around(route, first, last)
      :reverse(stretch_of(route, first, last), within)
    }
  }
}

// True if a walk reaches `first`, and leaves `last`, just where a place says.
pub spec fn is_at(walk: [Stop], first: Stop, last: Stop, place: Place) -> Bool {
  from = position(walk, first)
  to = position(walk, last)
  0 <= from <= to and match place {
    :start => from == 0
    :end => to == walk.size - 1
    :after(stop) => walk.get(from - 1) == stop
    :before(stop) => walk.get(to + 1) == stop
    :between(before, after) => walk.get(from - 1) == before and walk.get(to + 1) == after
  }
}

// In any walk that it applies to, however that has changed, an edit does what the carrier asked.
pub proof fn does_what_was_asked(walk: [Stop], request: Request, change: Edit) {
  require has_no_repeats(walk) and asks_for(request, change) and holds(walk, change)

  spec now = edited(walk, change)
  claim match request {
    :insert(stop, place) => is_at(now, stop, stop, place)
    :remove(stop) => position(now, stop) < 0
    :move(first, last, place) => is_at(now, first, last, place)
    :reverse(first, last) =>
      position(now, first) == position(walk, last) and position(now, last) == position(walk, first)
  }

  match change {
    :insert(stop, into) => edits.ends_of_stretch(now, [stop], into)
    :remove(stop, _) => edits.no_stop_is_lost(walk, change, stop)
    :move(stretch, _, into) => edits.ends_of_stretch(now, stretch, into)
    :reverse(_, _) => {}
  }
}

fn Place.landmarks(self) -> List<Stop> {
  match self {
    :start | :end => []
    :after(stop) | :before(stop) => [stop]
    :between(before, after) => [before, after]
  }
}

fn gap_at(route: Route, place: Place) -> Gap {
  claim succeeds == every stop in place.landmarks() { position(route.order(), stop) >= 0 }
  claim if succeeds {
    describes(place, result) and (place is :between(_, _) or are_neighbors(route.order(), result))
  }

  for landmark in place.landmarks() { edits.check_present(route, landmark) }

  match place {
    :start => Gap { before: none, after: route.next(none) }
    :end => Gap { before: route.previous(none), after: none }
    :after(stop) => Gap { before: stop, after: route.next(stop) }
    :before(stop) => Gap { before: route.previous(stop), after: stop }
    :between(before, after) => Gap { before, after }
  }
}

fn gap_around(route: Route, first: Stop, last: Stop) -> Gap {
  spec from = position(route.order(), first)
  spec to = position(route.order(), last)
  claim succeeds == (from >= 0 and to >= 0)
  claim if succeeds {
    result.before == route.order().get(from - 1) and result.after == route.order().get(to + 1)
  }

  edits.check_present(route, first)
  edits.check_present(route, last)
  Gap { before: route.previous(first), after: route.next(last) }
}

fn stretch_of(route: Route, first: Stop, last: Stop) -> Stretch {
  proved require route.reaches(first) and route.reaches(last)

  route.stretch(first, last) else fail BadRequest.backward(first, last)
}
