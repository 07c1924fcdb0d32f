type Action = put(at: u8, count: Few) | take_out(from: u8, count: Few) | relabel(u8) | relabel_all
type Few = Int where 1 <= it <= 4

fn expect_order(route: Route, stops: List<Stop>) {
  expect route.stops() == stops
  expect route.next(none) == stops.first() and route.previous(none) == stops.last()
  for at, stop in stops {
    expect route.next(stop) == stops.get(at + 1) and route.previous(stop) == stops.get(at - 1)
  }
}

// With `is_packed`, no label is free between the first stops, or at one end of the route.
test "a route acts as a list" (actions: List<Action>, is_packed: Bool, is_at_end: Bool) {
  var route = Route.new(), model = List<Stop>()
  if is_packed {
    model = ["a", "b", "c"]
    low = if is_at_end { labels.limit - 3 } else { 0 }
    route.lay(model, Span { low, high: low + 3 })
  }

  for turn, action in actions {
    match action {
      :put(position, count) => {
        at = Int(position) % (model.size + 1)
        stops = List.filled_by(count, index => "{turn}.{index}")
        route.put(stops, after: model.get(at - 1))
        model.replace_range(at, at, stops)
      }
      :take_out(position, count) => if not model.is_empty() {
        from = Int(position) % model.size
        to = min(from + count, model.size)
        expect route.stretch(model[from], model[to - 1]) == model[from..to].list()
        route.take_out(model[from], model[to - 1])
        model.remove_range(from, to)
      }
      :relabel(position) => if not model.is_empty() {
        stop = model[Int(position) % model.size]
        expect route.relabel_around(stop).has(stop)
        expect not route.is_crowded(stop)
      }
      :relabel_all => route.relabel_all()
    }

    expect_order(route, model)
  }
}

test "one gap never runs out of labels" {
  var route = Route.new(), model: List<Stop> = ["a", "z"]
  route.put(model, after: none)
  for number in 0..2000 {
    route.put(["{number}"], after: "a")
    model.insert(1, "{number}")
  }

  expect_order(route, model)
}

test "growing at either end crowds nothing" {
  var route = Route.new()
  for number in 0..500 {
    route.put(["first {number}"], after: none)
    route.put(["last {number}"], after: route.previous(none))
  }

  expect not route.stops().any(stop => route.is_crowded(stop))
}

test "relabeling a busy gap takes few labels for each insertion, and leaves far stops alone" {
  var route = Route.new(), relabeled = 0
  route.put(["far", "a", "z"], after: none)
  far_label = route.label("far")
  for number in 0..3000 {
    route.put(["{number}"], after: "a")
    if route.is_crowded("{number}") { relabeled += route.relabel_around("{number}").size }
  }

  expect 0 < relabeled < 3000 * 20
  expect route.label("far") == far_label
}
