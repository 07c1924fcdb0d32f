// Turns what a carrier asks for, such as "just after the blue stairs", into an edit that names all
// the neighbors they could see when they asked.
import ./edits { Edit, Gap, Stretch }
import ./route { Route, Stop }

pub type Place = start | end | after(Stop) | before(Stop) | between(Stop, Stop)

pub type Request =
  | insert(stop: Stop, Place)
  | remove(stop: Stop)
  | move(first: Stop, last: Stop, Place)
  | reverse(first: Stop, last: Stop)

pub type BadRequest = backward(first: Stop, last: Stop) | inside_stretch(Stop)

// Fails with a BadRequest, or with a Conflict if a stop isn't on the route.
pub fn plan(route: Route, request: Request) -> Edit {
  match request {
    :insert(stop, place) => :insert(stop, gap_at(route, place))
    :remove(stop) => :remove(stop, gap_around(route, stop, stop))
    :move(first, last, place) => {
      from = gap_around(route, first, last)
      stretch = stretch_of(route, first, last)
      for landmark in place.landmarks() {
        if stretch.has(landmark) { fail BadRequest.inside_stretch(landmark) }
      }

      into = gap_at(route, place)
      is_there_already = into.after == first or into.before == last
      :move(stretch, from, if is_there_already { from } else { into })
    }
    :reverse(first, last) => {
      within = gap_around(route, first, last)
      :reverse(stretch_of(route, first, last), within)
    }
  }
}

fn Place.landmarks(self) -> List<Stop> {
  match self {
    :start | :end => []
    :after(stop) | :before(stop) => [stop]
    :between(before, after) => [before, after]
  }
}

fn gap_at(route: Route, place: Place) -> Gap {
  for landmark in place.landmarks() { edits.check_present(route, landmark) }

  match place {
    :start => Gap { before: none, after: route.next(none) }
    :end => Gap { before: route.previous(none), after: none }
    :after(stop) => Gap { before: stop, after: route.next(stop) }
    :before(stop) => Gap { before: route.previous(stop), after: stop }
    :between(before, after) => Gap { before, after }
  }
}

fn gap_around(route: Route, first: Stop, last: Stop) -> Gap {
  edits.check_present(route, first)
  edits.check_present(route, last)
  Gap { before: route.previous(first), after: route.next(last) }
}

fn stretch_of(route: Route, first: Stop, last: Stop) -> Stretch {
  route.stretch(first, last) else fail BadRequest.backward(first, last)
}
