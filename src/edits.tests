import ./helpers { gap, route_of, stops }

// Returns the edited route, having checked that the edit can be taken back, or changed nothing.
fn edited(names: Str, change: Edit) -> Text {
  var route = route_of(names)
  apply(edit route, change) catch conflict {
    expect route.stops() == stops(names)
    fail conflict
  }

  outcome = route.stops().join(" ")
  apply(edit route, change.inverse())
  expect route.stops() == stops(names)
  outcome
}

test "an insertion needs its two neighbors side by side, wherever they are" {
  change = Edit.insert("x", gap("a", "b"))
  expect edited("a b", change) == "a x b"
  expect edited("c d a b e", change) == "c d a x b e"
  expect edited("a c b", change) fails :parted(_, "c")
  expect edited("b a", change) fails :parted(_, none)
  expect edited("a c", change) fails :missing("b")
  expect edited("a b x", change) fails :duplicate("x")
}

test "the start and the end are neighbors too" {
  expect edited("", :insert("x", gap(none, none))) == "x"
  expect edited("a", :insert("x", gap(none, none))) fails :parted(_, "a")
  expect edited("a", :insert("x", gap(none, "a"))) == "x a"
  expect edited("b a", :insert("x", gap(none, "a"))) fails :parted(_, "b")
  expect edited("a b", :insert("x", gap("a", none))) fails :parted(_, "b")
}

test "a removal needs the stop's neighbors" {
  change = Edit.remove("b", gap("a", "c"))
  expect edited("a b c", change) == "a c"
  expect edited("a b x c", change) fails :parted(_, "x")
  expect edited("a c", change) fails :missing("b")
}

test "a move needs its stretch, where it was and where it goes" {
  change = Edit.move(stops("b c"), gap("a", "d"), gap("e", none))
  expect edited("a b c d e", change) == "a d e b c"
  expect edited("a b c d x e", change) == "a d x e b c"
  expect edited(
    each("a x b c d e", "a b x c d e", "a b c x d e", "a b c d e x"),
    change,
  ) fails :parted(_, "x")
}

test "a reversal needs its stretch and both ends" {
  change = Edit.reverse(stops("b c d"), gap("a", none))
  expect edited("x a b c d", change) == "x a d c b"
  expect edited("a b c x d", change) fails :parted(_, "x")
  expect edited("a d c b", change) fails :parted(_, "d")
}
