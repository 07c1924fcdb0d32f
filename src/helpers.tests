import ./edits { Gap }
import ./route { Route, Stop }

pub fn stops(names: Str) -> List<Stop> { names.words().map(name => copy name) }

pub fn route_of(names: Str) -> Route {
  var route = Route.new()
  route.put(stops(names), after: none)
  route
}

pub fn gap(before: Stop?, after: Stop?) -> Gap { Gap { before, after } }

// One way to write a name in a script.
pub fn typed(name: Str) -> Text {
  if not name.has('\'') { return "'{name}'" }
  name.char_list().map(char => "\\{char}").join("")
}
