import ./edits { Gap }
import ./route { Route, Stop }

pub fn stops(names: Str) -> List<Stop> { names.words().map(name => copy name) }

pub fn route_of(names: Str) -> Route {
  var route = Route.new()
  route.put(stops(names), after: none)
  route
}

pub fn gap(before: Stop?, after: Stop?) -> Gap { Gap { before, after } }
