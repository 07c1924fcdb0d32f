import ./helpers { gap, route_of, stops }

fn planned(request: Request) -> Edit { plan(route_of("a b c d"), request) }

test "naming one neighbor relies on the other too" {
  expect planned(:insert("x", each(Place.after("b"), :before("c"), :between("b", "c"))))
    == :insert("x", gap("b", "c"))
  expect planned(:insert("x", :start)) == :insert("x", gap(none, "a"))
  expect planned(:insert("x", :end)) == :insert("x", gap("d", none))
}

test "a stretch is spelled out, with what lies on each side" {
  expect planned(:remove("a")) == :remove("a", gap(none, "b"))
  expect planned(:reverse("b", "d")) == :reverse(stops("b c d"), gap("a", none))
  expect planned(:move("b", "c", :start)) == :move(stops("b c"), gap("a", "d"), gap(none, "a"))
}

test "a stretch can be moved to where it is" {
  expect planned(:move("b", "c", each(Place.after("a"), :before("d"), :between("a", "d"))))
    == :move(stops("b c"), gap("a", "d"), gap("a", "d"))
}

test "a request that makes no sense is refused" {
  expect planned(:reverse("c", "a")) fails BadRequest.backward("c", "a")
  expect planned(:move("a", "c", :after("c"))) fails BadRequest.inside_stretch("c")
  expect planned(
    each(Request.insert("x", :after("z")), :remove("z"), :reverse("a", "z"))
  ) fails edits.Conflict.missing("z")
}
